// The numbers in the forms' names. Textbooks differ about where they start.
import json { Json }
import ./form { Form, top_row }
import ./pitch { Pitch, wrap }
import ./solution { Solution }

pub table Numbering | label: Str {
  from_c            | "P0 starts on C"
  from_top_row      | "P0 is the top row"
}

pub Numbering is Json

// This is none until the notes that it depends on are known.
pub fn Numbering.number(self, form: Form, solution: Solution) -> Pitch? {
  note = try solution.note(form.naming_cell())
  match self {
    :from_c => note
    :from_top_row => wrap(note - try solution.note(top_row.naming_cell()))
  }
}
