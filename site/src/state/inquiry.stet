// What the page is explaining just now. That's the cursor's cell, except that after an edit a clash
// comes first, so that a slip is seen at once.
import ../rules/choices { notes_that_fit }
import ../rules/reason
import ../rules/row { Entry }
import ./cursor
import ./notebook

live verdict = notebook.solution.verdict
pub live clashes = @verdict.clashes
live clash_here = @clashes.first_where(it => it.cell == cursor.cell)
live clash = if cursor.is_asking { @clash_here } else { @clash_here else @clashes.last() }

// The latest clash, unless the card is about it. A selection's card takes the explanation's place.
pub live unexplained_clash: Entry? = if cursor.selection is none and @clash == @clashes.last() {
  none
} else {
  @clashes.last()
}

pub live objection = @clash.map(entry => (entry, reason.for_clash(@verdict, entry)))

pub live deduction = if @clash is none and notebook.solution.mark(cursor.cell) is :deduced(_) {
  some(reason.for_note(@verdict, cursor.cell))
} else {
  none
}

// The typed notes that the explanation rests on.
pub live causes: List<Entry> = if cursor.selection is not none {
  []
} else if @objection is some((_, why)) {
  why.causes
} else {
  @deduction?.causes else []
}

// The notes that could be typed at the cursor without a clash.
pub live choices = notes_that_fit(notebook.sheet, @verdict, cursor.cell)
