// The cursor and the selection, and what the keys do to the sheet.
import extra/data_table/cells
import ../rules/form
import ../rules/fragment { Span }
import ../rules/pitch { Pitch }
import ../rules/row { Cell, Entry }
import ../rules/sheet { Sheet, Written }
import ../rules/work { Work }
import ./notebook
import ./pairing
import ./typing { Word }

pub var cursor = Cell { row: 0, column: 0 }

// A selection runs from the cursor toward this cell.
var reach: Cell? = none
pub live selection: Span? = if @reach is some(cell) { Span.between(@cursor, cell) } else { none }
live moving_end = if @selection is some(span) { span.form.cell(span.last) } else { @cursor }

// The cells that have been filled since the cursor was last placed, for Backspace to retrace.
var trail: List<Cell> = []

// Moving the cursor without an edit asks about its cell, until the sheet next changes.
var asked_at_revision: Int? = none
pub live is_asking = @asked_at_revision == notebook.revision

fn ask() { @asked_at_revision = notebook.revision }

pub fn go_to(cell: Cell) {
  typing.interrupt(:cursor_move)
  @cursor = cell
  @trail = []
  @reach = none
}

// For a click on a cell, or a key that only moves the cursor.
pub fn visit(cell: Cell) {
  go_to(cell)
  ask()
}

pub fn select_to(cell: Cell) {
  visit(@cursor)
  @reach = cell
}

// For a button that selects some cells, as a drag along them would.
pub fn select(span: Span) {
  go_to(span.form.cell(span.first))
  select_to(span.form.cell(span.last))
  typing.interrupt(:grid_action)
}

// After a click on a button, the arrows and Delete go on working in the grid. Someone who reached
// the button by keyboard stays there.
pub fn return_focus(event: PointerEvent) {
  if event.click_count > 0 and not event.touch { Window.focus("matrix") }
}

pub fn element_id(cell: Cell) -> HtmlName { "cell-{cell.row}-{cell.column}" }

// The grid keeps the focus as a whole, so the browser doesn't follow the cursor by itself. The
// pointer and the piano don't call this, since the page would move from under them.
pub fn scroll_to_cursor() { Window.scroll_into_view(element_id(@moving_end)) }

// For a button that acts on the grid, so that typing can go on afterward.
pub fn resume_at(cell: Cell) {
  go_to(cell)
  typing.interrupt(:grid_action)
  Window.focus("matrix")
  scroll_to_cursor()
}

// Starts afresh from another sheet. Undo or the shelf brings back the old one. Returns false if
// it's refused.
pub fn open(work: Work) -> ignorable Bool {
  if not notebook.open(work) { return false }
  pairing.choose(form.top_row)
  resume_at(Cell { row: 0, column: 0 })
  true
}

// Undoing a single note takes the cursor back to it, ready for the note that was meant.
pub fn undo() {
  before = copy notebook.sheet
  notebook.step_back()
  if before.differences(notebook.sheet) is [cell] { go_to(cell) }
}

// Redoing a single note moves on from it, as typing it did.
pub fn redo() {
  if not notebook.can_redo { return }
  typing.interrupt(:redo)
  before = copy notebook.sheet
  notebook.step_forward()
  [cell] = before.differences(notebook.sheet) else return
  if not notebook.sheet.entries.any(it => it.cell == cell) { return }
  if cell != @cursor { go_to(cell) }
  move_on()
}

// A note that was there already counts as a move of the cursor, even if it's renamed, and however
// many keys it took to spell.
fn put(note: Written, before: Sheet) {
  notebook.change(before.with_written([note]))
  if before.entries.has(note.entry) { ask() }
}

// For a key of the piano.
pub fn enter(pitch: Pitch) {
  typing.interrupt(:piano_key)
  put_and_move_on(pitch)
}

// A note's sign comes with a later key, if at all.
fn put_and_move_on(pitch: Pitch) {
  put(Written { entry: Entry { cell: @cursor, pitch } }, notebook.sheet)
  move_on()
}

fn move_on() {
  typing.interrupt(:cursor_move)
  @reach = none
  @trail.push(@cursor)
  @cursor = @cursor.next()
}

// Returns false if the key has nothing to do with writing a note.
pub fn write(key: Str) -> Bool {
  extend_word(key) or typing.refuse_double_sign(key) or begin_word(key)
}

fn begin_word(key: Str) -> Bool {
  note = typing.read(key) else return false
  (cell, before) = (@cursor, notebook.sheet)
  put_and_move_on(note.pitch)
  typing.leave_open(Word { text: key, cell, before, after: notebook.sheet }, note)
  true
}

fn extend_word(key: Str) -> Bool {
  last = typing.open_word else return false
  note = typing.read(last.text + key) else return false

  // The first key's step is taken back, so that the whole note is one step.
  if last.before != last.after { notebook.take_back() }
  put(note.at(last.cell), last.before)
  typing.leave_open(Word { ..last, text: last.text + key, after: notebook.sheet }, note)
  true
}

fn clear() {
  notebook.change(notebook.sheet.without(@selection?.cells() else [@cursor]))
  go_to(@cursor)
}

pub fn backspace() {
  @cursor = @trail.pop() else return clear()
  typing.interrupt(:cursor_move)
  notebook.change(notebook.sheet.without([@cursor]))
}

// A space ends the note that's being typed, or else skips a cell.
fn space() {
  if typing.is_finished { visit(@cursor.next()) } else { typing.interrupt(:space) }
}

fn moved(from: Cell, move: cells.Move) -> Cell {
  corner = cells.Cell { line: 11, column: 11 }
  to = cells.Cell { line: from.row, column: from.column }.after(move, corner, 6)
  Cell { row: to.line, column: to.column }
}

// A move that would take the selection out of line starts it again in the new direction.
fn stretch(move: cells.Move) {
  end = moved(@moving_end, move)
  is_in_line = end.row == @cursor.row or end.column == @cursor.column
  select_to(if is_in_line { end } else { moved(@cursor, move) })
}

// Returns false if the key isn't one of the grid's.
pub fn press(event: KeyEvent) -> Bool {
  has_command_key = event.ctrl or event.meta
  if cells.move_for(event.key, has_command_key, false) is some(move) and not event.alt {
    if event.shift { stretch(move) } else { visit(moved(@cursor, move)) }
    typing.interrupt(:arrow_key)
    return true
  }

  match event.key {
    // Enter goes below the note that was just typed, so that a column is as easy to type as a row.
    "Enter" => visit(moved(@trail.last() else @cursor, :down))
    " " => space()
    "," => typing.interrupt(:comma)
    "Backspace" => backspace()
    "Delete" => clear()
    else => return is_plain(event) and write(event.key)
  }

  true
}

// Some keyboards type # with AltGr, which is reported as Ctrl and Alt together.
pub fn is_plain(event: KeyEvent) -> Bool {
  event.key == "#" or not (event.ctrl or event.meta or event.alt)
}
