// What the page is explaining just now: a clash if there is one, or else the cursor's cell.
import ../rules/choices { notes_that_fit }
import ../rules/reason
import ../rules/row { Entry }
import ./editor
import ./notebook

live verdict = notebook.solution.verdict
pub live clashes = @verdict.clashes
live clash = @clashes.first_where(it => it.cell == editor.cursor) else @clashes.last()

pub live objection = @clash.map(entry => (entry, reason.for_clash(@verdict, entry)))

pub live deduction = if @clash is none and notebook.solution.mark(editor.cursor) is :deduced(_) {
  some(reason.for_note(@verdict, editor.cursor))
} else {
  none
}

// The typed notes that the explanation rests on.
pub live causes: List<Entry> = if editor.selection is not none {
  []
} else if @objection is some((_, why)) {
  why.causes
} else {
  @deduction?.causes else []
}

// The notes that could be typed at the cursor without a clash.
pub live choices = notes_that_fit(notebook.sheet, @verdict, editor.cursor)
