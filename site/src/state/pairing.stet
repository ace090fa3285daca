// The form that's being matched, and which of its partners is being looked at.
import ../rules/form { Form }
import ../rules/partners
import ./form_names
import ./notebook

pub var chosen = form.top_row
var preferred: Form? = none

pub live matches: List<Form> = match notebook.finished_row {
  some(row) => form_names.in_order(partners.partners_of(row, @chosen))
  none => []
}

// A new row or form has other partners, so the first stands in until one is picked.
pub live partner: Form? = @matches.first_where(it => it == @preferred) else @matches.first()

pub fn choose(form: Form) { @chosen = form }

pub fn prefer(form: Form) { @preferred = form }
