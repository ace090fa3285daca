// The cursor and the selection, and what the keys do to the sheet.
import extra/data_table/cells
import widgets/toasts
import ../rules/form
import ../rules/fragment { Span }
import ../rules/notation
import ../rules/pitch { Pitch }
import ../rules/row { Cell, Entry }
import ../rules/sheet { Sheet, Written }
import ../rules/work { Work }
import ./notebook
import ./pairing

// A note goes in at its first key. This lets the next key turn that E into E♭, or that 1 into 11.
// A word that's closed takes no more keys, and stays only so that a space won't skip a cell.
data Word {
  text: Text,
  cell: Cell,
  before: Sheet,
  after: Sheet,
  is_closed: Bool = false,
  has_warned: Bool = false,
}

fn Word.may_rename(self) -> Bool {
  notation.with_a_sign(@text).any(pitch => @before.entries.has(Entry { cell: @cell, pitch }))
}

pub var cursor = Cell { row: 0, column: 0 }
var word: Word? = none

// The note that's still being typed. After an Undo, or a change in another tab, it's no longer
// there.
live open_word: Word? = match @word {
  some(last) if not last.is_closed and last.after == notebook.sheet => last
  else => none
}

// The entries from before the letter that's being typed, if a sign could still turn it into the
// note that it replaced.
pub live entries_before_letter: List<Entry>? = match @open_word {
  some(last) if last.may_rename() => last.before.entries
  else => none
}

// Whether the last note was typed as a number, which makes a number of the next e, A or B. A click,
// an arrow or a paste ends the run.
var is_among_numbers = false

// A selection runs from the cursor toward this cell.
var reach: Cell? = none
pub live selection: Span? = if @reach is some(cell) { Span.between(@cursor, cell) } else { none }
live moving_end = if @selection is some(span) { span.form.cell(span.last) } else { @cursor }

// The cells that have been filled since the cursor was last placed, for Backspace to retrace.
var trail: List<Cell> = []

// Moving the cursor without an edit asks about its cell, until the sheet next changes.
var asked_at_revision: Int? = none
pub live is_asking = @asked_at_revision == notebook.revision

fn ask() { @asked_at_revision = notebook.revision }

pub fn go_to(cell: Cell) {
  @cursor = cell
  @word = none
  @trail = []
  @reach = none
}

// For a click on a cell, or a key that only moves the cursor.
pub fn visit(cell: Cell) {
  go_to(cell)
  ask()
}

pub fn select_to(cell: Cell) {
  visit(@cursor)
  @reach = cell
}

// For a button that selects some cells, as a drag along them would.
pub fn select(span: Span) {
  go_to(span.form.cell(span.first))
  select_to(span.form.cell(span.last))
  end_run()
}

// After a click on a button, the arrows and Delete go on working in the grid. Someone who reached
// the button by keyboard stays there.
pub fn return_focus(event: PointerEvent) {
  if event.click_count > 0 and not event.touch { Window.focus("matrix") }
}

pub fn end_run() { @is_among_numbers = false }

pub fn close_word() {
  if edit @word is some(last) { last.is_closed = true }
}

pub fn element_id(cell: Cell) -> HtmlName { "cell-{cell.row}-{cell.column}" }

// The grid keeps the focus as a whole, so the browser doesn't follow the cursor by itself. The
// pointer and the piano don't call this, since the page would move from under them.
pub fn scroll_to_cursor() { Window.scroll_into_view(element_id(@moving_end)) }

// For a button that acts on the grid, so that typing can go on afterward.
pub fn resume_at(cell: Cell) {
  go_to(cell)
  end_run()
  Window.focus("matrix")
  scroll_to_cursor()
}

// Starts afresh from another sheet. Undo or the shelf brings back the old one. Returns false if
// it's refused.
pub fn open(work: Work) -> ignorable Bool {
  if not notebook.open(work) { return false }
  pairing.choose(form.top_row)
  resume_at(Cell { row: 0, column: 0 })
  true
}

// Undoing a single note takes the cursor back to it, ready for the note that was meant.
pub fn undo() {
  before = copy notebook.sheet
  notebook.step_back()
  if before.differences(notebook.sheet) is [cell] { go_to(cell) }
}

// Redoing a single note moves on from it, as typing it did.
pub fn redo() {
  if not notebook.can_redo { return }
  close_word()
  before = copy notebook.sheet
  notebook.step_forward()
  [cell] = before.differences(notebook.sheet) else return
  if not notebook.sheet.entries.any(it => it.cell == cell) { return }
  if cell != @cursor { go_to(cell) }
  move_on()
}

// A note that was there already counts as a move of the cursor, even if it's renamed, and however
// many keys it took to spell.
fn put(note: Written, before: Sheet) {
  notebook.change(before.with_written([note]))
  if before.entries.has(note.entry) { ask() }
}

// Puts a note at the cursor, and moves on in reading order. Its sign comes with a later key, if at
// all.
pub fn enter(pitch: Pitch) {
  put(Written { entry: Entry { cell: @cursor, pitch } }, notebook.sheet)
  end_run()
  move_on()
}

fn move_on() {
  @word = none
  @reach = none
  @trail.push(@cursor)
  @cursor = @cursor.next()
}

// Returns false if the key has nothing to do with writing a note.
pub fn write(key: Str) -> Bool {
  if extend_word(key) or refuse_double_sign(key) { return true }
  note = notation.read_word(key, @is_among_numbers) else return false
  (cell, before) = (@cursor, notebook.sheet)
  enter(note.pitch)
  @is_among_numbers = note.is_number
  @word = Word { text: key, cell, before, after: notebook.sheet }
  true
}

fn extend_word(key: Str) -> Bool {
  last = @open_word else return false
  note = notation.read_word(last.text + key, @is_among_numbers) else return false

  // The first key's step is taken back, so that the whole note is one step.
  if last.before != last.after { notebook.take_back() }
  put(note.at(last.cell), last.before)
  @is_among_numbers = note.is_number
  @word = Word { ..last, text: last.text + key, after: notebook.sheet }
  true
}

// A key that's held down gets just the one warning.
fn refuse_double_sign(key: Str) -> Bool {
  last = @open_word else return false
  if not notation.doubles_sign(last.text, key) { return false }
  if not last.has_warned {
    toasts.show(
      "Double sharps and flats aren't read. Retype that note by a simpler name.",
      kind: :warning,
    )
  }

  @word = Word { ..last, has_warned: true }
  true
}

fn clear() {
  notebook.change(notebook.sheet.without(@selection?.cells() else [@cursor]))
  go_to(@cursor)
}

pub fn backspace() {
  @cursor = @trail.pop() else return clear()
  @word = none
  notebook.change(notebook.sheet.without([@cursor]))
}

// A space ends the note that's being typed, or else skips a cell.
fn space() {
  if @word is none { visit(@cursor.next()) } else { @word = none }
}

fn moved(from: Cell, move: cells.Move) -> Cell {
  corner = cells.Cell { line: 11, column: 11 }
  to = cells.Cell { line: from.row, column: from.column }.after(move, corner, 6)
  Cell { row: to.line, column: to.column }
}

// A move that would take the selection out of line starts it again in the new direction.
fn stretch(move: cells.Move) {
  end = moved(@moving_end, move)
  is_in_line = end.row == @cursor.row or end.column == @cursor.column
  select_to(if is_in_line { end } else { moved(@cursor, move) })
}

// Returns false if the key isn't one of the grid's.
pub fn press(event: KeyEvent) -> Bool {
  has_command_key = event.ctrl or event.meta
  if cells.move_for(event.key, has_command_key, false) is some(move) and not event.alt {
    if event.shift { stretch(move) } else { visit(moved(@cursor, move)) }
    end_run()
    return true
  }

  match event.key {
    // Enter goes below the note that was just typed, so that a column is as easy to type as a row.
    "Enter" => visit(moved(@trail.last() else @cursor, :down))
    " " => space()
    "," => close_word()
    "Backspace" => backspace()
    "Delete" => clear()
    else => return is_plain(event) and write(event.key)
  }

  true
}

// Some keyboards type # with AltGr, which is reported as Ctrl and Alt together.
pub fn is_plain(event: KeyEvent) -> Bool {
  event.key == "#" or not (event.ctrl or event.meta or event.alt)
}
