// The numbers in the forms' names. Textbooks differ about where they start.
import json { Json }
import ./form { Form, top_row }
import ./pitch { Pitch, wrap }
import ./solution { Solution }

pub table Numbering | label: Str {
  from_c            | "P0 starts on C"
  from_top_row      | "P0 is the top row"
}

pub Numbering is Json

// This is none until the notes that it depends on are known.
pub fn Numbering.number(self, form: Form, solution: Solution) -> Pitch? {
  note = try solution.note(form.naming_cell())
  match self {
    :from_c => note
    :from_top_row => wrap(note - try solution.note(top_row.naming_cell()))
  }
}

// P4 and I4 begin on the same note, and R4 and RI4 end on it. It's four semitones above C, or above
// the top row's first note.
pub proof fn a_number_gives_the_first_note(numbering: Numbering, form: Form, solution: Solution) {
  claim if solution.finished_row() is some(row) {
    zero = if numbering == :from_c { 0 } else { row.notes[0] }
    step = if form.kind is :prime | :inversion { 0 } else { 11 }
    numbering.number(form, solution) == wrap(form.notes(row)[step] - zero)
  }
}

// A name in the list of partners never stands for two forms.
pub proof fn no_two_forms_share_a_name(numbering: Numbering, a: Form, b: Form, solution: Solution) {
  require a != b and a.kind == b.kind
  claim numbering.number(a, solution) is none
    or numbering.number(a, solution) != numbering.number(b, solution)
}

pub fn Numbering.in_name_order(self, forms: [Form], solution: Solution) -> List<Form> {
  claim is_permutation(result, forms)

  forms.sorted_by(form => (Int(form.kind), @number(form, solution) else 0))
}
