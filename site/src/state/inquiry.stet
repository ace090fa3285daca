// What the page is explaining just now: a clash if there is one, or else the cursor's cell.
import ../rules/pitch { Pitch }
import ../rules/reason
import ../rules/row { Entry }
import ../rules/solution { judge }
import ./editor
import ./notebook

pub live clashes = notebook.solution.verdict.clashes
live accepted = notebook.solution.verdict.accepted
live clash = @clashes.first_where(it => it.cell == editor.cursor) else @clashes.last()

pub live objection = @clash.map(entry => (entry, reason.for_clash(@accepted, entry)))

pub live deduction = if @clash is none and notebook.solution.mark(editor.cursor) is :deduced(_) {
  some(reason.for_note(@accepted, editor.cursor))
} else {
  none
}

// The typed notes that the explanation rests on.
pub live causes: List<Entry> = if editor.selection is not none {
  []
} else if @objection is some((_, why)) {
  why.causes
} else {
  @deduction?.causes else []
}

// The notes that could be typed at the cursor without a clash.
pub live choices = choices_at_cursor()

fn choices_at_cursor() -> List<Pitch> {
  cell = editor.cursor
  if notebook.solution.mark(cell) is :blank | :deduced(_) {
    return notebook.solution.verdict.candidates.choices(cell)
  }

  // A new note would replace the one that's there, so that one is left out.
  judge(notebook.sheet.without([cell]).entries).candidates.choices(cell)
}
