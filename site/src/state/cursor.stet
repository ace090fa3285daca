// The cursor and the selection. Whatever moves the cursor finishes the note that's being typed.
import extra/data_table/cells
import ../rules/fragment { Span }
import ../rules/row { Cell }
import ./changes
import ./typing

pub var cell = Cell { row: 0, column: 0 }

// A selection runs from the cursor toward this cell.
var reach: Cell? = none
pub live selection: Span? = if @reach is some(end) { Span.between(@cell, end) } else { none }
live moving_end = if @selection is some(span) { span.form.cell(span.last) } else { @cell }

// The cells that have been filled since the cursor was last placed, for Backspace to retrace.
var trail: List<Cell> = []

// Moving the cursor without an edit asks about its cell, until the sheet next changes.
var asked_at_revision: Int? = none
pub live is_asking = @asked_at_revision == changes.revision

pub fn ask() { @asked_at_revision = changes.revision }

// Puts the cursor on a cell, and drops the selection and the trail.
pub fn place(target: Cell) {
  typing.interrupt(:cursor_move)
  @cell = target
  @trail = []
  @reach = none
}

// For a click on a cell, or a key that only moves the cursor. The cell is then explained.
pub fn place_and_ask(target: Cell) {
  place(target)
  ask()
}

// For a button that acts on the grid. The keys go back to the grid, so that typing can go on.
pub fn place_and_focus(target: Cell) {
  typing.interrupt(:grid_action)
  place(target)
  Window.focus("matrix")
  scroll_into_view()
}

// Goes on in reading order, from a cell that has just been filled.
pub fn move_on() {
  typing.interrupt(:cursor_move)
  @reach = none
  @trail.push(@cell)
  @cell = @cell.next()
}

// Goes back to the last cell that was filled. Returns false if the trail has none.
pub fn move_back() -> Bool {
  @cell = @trail.pop() else return false
  typing.interrupt(:cursor_move)
  true
}

// Goes below the note that was just typed, so that a column is as easy to type as a row.
pub fn move_below() { place_and_ask(moved(@trail.last() else @cell, :down)) }

pub fn move_by(move: cells.Move) { place_and_ask(moved(@cell, move)) }

fn moved(from: Cell, move: cells.Move) -> Cell {
  corner = cells.Cell { line: 11, column: 11 }
  to = cells.Cell { line: from.row, column: from.column }.after(move, corner, 6)
  Cell { row: to.line, column: to.column }
}

pub fn select_to(end: Cell) {
  place_and_ask(@cell)
  @reach = end
}

// For a button that selects some cells, as a drag along them would.
pub fn select(span: Span) {
  typing.interrupt(:grid_action)
  place(span.form.cell(span.first))
  select_to(span.form.cell(span.last))
}

// A move that would take the selection out of line starts it again in the new direction.
pub fn stretch(move: cells.Move) {
  end = moved(@moving_end, move)
  is_in_line = end.row == @cell.row or end.column == @cell.column
  select_to(if is_in_line { end } else { moved(@cell, move) })
}

// After a click on a button, the arrows and Delete go on working in the grid. Someone who reached
// the button by keyboard stays there.
pub fn return_focus(event: PointerEvent) {
  if event.click_count > 0 and not event.touch { Window.focus("matrix") }
}

pub fn element_id(of: Cell) -> HtmlName { "cell-{of.row}-{of.column}" }

// The grid keeps the focus as a whole, so the browser doesn't follow the cursor by itself. The
// pointer and the piano don't call this, since the page would move from under them.
pub fn scroll_into_view() { Window.scroll_into_view(element_id(@moving_end)) }
