// The forms' names, by the notes that are known and the choice of P0.
import ../rules/form { Form }
import ../rules/pitch { Pitch }
import ../rules/wording
import ./notebook
import ./saved

pub fn number(form: Form) -> Pitch? { saved.numbering.number(form, notebook.solution) }

pub fn of(form: Form) -> Text {
  known = number(form) else return wording.unnamed_form(form)
  "{form.kind.symbol}{known}"
}

pub fn in_order(forms: [Form]) -> List<Form> {
  saved.numbering.in_name_order(forms, notebook.solution)
}
