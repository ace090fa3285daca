// What the grid's keys and the piano do to the sheet.
import extra/data_table/cells
import ../rules/pitch { Pitch }
import ../rules/row { Entry }
import ../rules/sheet { Sheet, Written }
import ./cursor
import ./notebook
import ./typing { Word }

// A note that was there already counts as a move of the cursor, even if it's renamed, and however
// many keys it took to spell.
fn put(note: Written, before: Sheet) {
  notebook.change(before.with_written([note]))
  if before.entries.has(note.entry) { cursor.ask() }
}

// For a key of the piano.
pub fn enter(pitch: Pitch) {
  typing.interrupt(:piano_key)
  put_and_move_on(pitch)
}

// A note's sign comes with a later key, if at all.
fn put_and_move_on(pitch: Pitch) {
  put(Written { entry: Entry { cell: cursor.cell, pitch } }, notebook.sheet)
  cursor.move_on()
}

// Returns false if the key has nothing to do with writing a note.
pub fn write(key: Str) -> Bool {
  extend_word(key) or typing.refuse_double_sign(key) or begin_word(key)
}

fn begin_word(key: Str) -> Bool {
  note = typing.read(key) else return false
  (cell, before) = (cursor.cell, notebook.sheet)
  put_and_move_on(note.pitch)
  typing.leave_open(Word { text: key, cell, before, after: notebook.sheet }, note)
  true
}

fn extend_word(key: Str) -> Bool {
  last = typing.open_word else return false
  note = typing.read(last.text + key) else return false

  // The first key's step is taken back, so that the whole note is one step.
  if last.before != last.after { notebook.take_back() }
  put(note.at(last.cell), last.before)
  typing.leave_open(Word { ..last, text: last.text + key, after: notebook.sheet }, note)
  true
}

fn clear() {
  notebook.change(notebook.sheet.without(cursor.selection?.cells() else [cursor.cell]))
  cursor.place(cursor.cell)
}

pub fn backspace() {
  if cursor.move_back() { notebook.change(notebook.sheet.without([cursor.cell])) } else { clear() }
}

// A space finishes the note that's being typed, or else skips a cell.
fn space() {
  if typing.is_finished {
    cursor.place_and_ask(cursor.cell.next())
  } else {
    typing.interrupt(:space)
  }
}

// Returns false if the key isn't one of the grid's.
pub fn press(event: KeyEvent) -> Bool {
  has_command_key = event.ctrl or event.meta
  if cells.move_for(event.key, has_command_key, false) is some(move) and not event.alt {
    typing.interrupt(:arrow_key)
    if event.shift { cursor.stretch(move) } else { cursor.move_by(move) }
    return true
  }

  match event.key {
    "Enter" => cursor.move_below()
    " " => space()
    "," => typing.interrupt(:comma)
    "Backspace" => backspace()
    "Delete" => clear()
    else => return is_plain(event) and write(event.key)
  }

  true
}

// Some keyboards type # with AltGr, which is reported as Ctrl and Alt together.
pub fn is_plain(event: KeyEvent) -> Bool {
  event.key == "#" or not (event.ctrl or event.meta or event.alt)
}
