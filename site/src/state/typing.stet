// The note that's being typed, the run of numbers that it may be part of, and what ends each.
import widgets/toasts
import ../rules/notation { Reading }
import ../rules/row { Cell, Entry }
import ../rules/sheet { Sheet }
import ./notebook

// A note goes in at its first key, but stays open, so that the next key can turn that E into E♭, or
// that 1 into 11. Once it's closed it takes no more keys, but its own space may still follow. Once
// it's finished, a space skips a cell.
type Stage = open | closed | finished

// All that can come between two keys, the stage that it brings the note to, and whether it ends a
// run of numbers. One act may be several of these. So a mouse's click is a pointer press and a
// click, and on a cell it's a cursor move too.
pub table Interruption | stage: Stage | ends_run: Bool {
  pointer_press        | :closed      | true   // Anywhere, even in the page's margin.
  click                | :closed      | false  // That includes a button that's pressed by its key.
  passage_box          | :closed      | false  // The focus goes there.
  comma                | :closed      | false
  redo                 | :closed      | false
  space                | :finished    | false
  cursor_move          | :finished    | false  // Any move at all, even to the same cell.
  arrow_key            | :finished    | true   // Home, End, Page Up and Page Down count too.
  piano_key            | :finished    | true
  grid_action          | :finished    | true  // A button, a paste or a link acts on the grid.
  paste                | :open        | true  // Even one that's refused, which leaves the note be.
}

// The keys of one note, the cell that it's in, and the sheet before and after it.
pub data Word { text: Text, cell: Cell, before: Sheet, after: Sheet, has_warned: Bool = false }

// Whether the last note was typed as a number, which makes a number of the next e, A or B.
var is_among_numbers = false
var word: Word? = none
var stage = Stage.finished

pub live is_finished = @stage == :finished

// An Undo, or a change in another tab, ends the note too, since it's no longer there.
pub live open_word: Word? = match @word {
  some(last) if @stage == :open and last.after == notebook.sheet => last
  else => none
}

// The entries from before the letter that's being typed, if a sign could still turn it into the
// note that it replaced.
pub live entries_before_letter: List<Entry>? = match @open_word {
  some(last) if last.may_rename() => last.before.entries
  else => none
}

fn Word.may_rename(self) -> Bool {
  notation.with_a_sign(@text).any(pitch => @before.entries.has(Entry { cell: @cell, pitch }))
}

// A note never goes back to an earlier stage.
pub fn interrupt(by: Interruption) {
  if Int(by.stage) > Int(@stage) { @stage = by.stage }
  if by.ends_run { @is_among_numbers = false }
}

pub fn read(keys: Str) -> Reading? { notation.read_word(keys, @is_among_numbers) }

// For each key that has put a note in. `note` is what its word was read as.
pub fn leave_open(word: Word, note: Reading) {
  @word = word
  @stage = :open
  @is_among_numbers = note.is_number
}

// Returns false if the key isn't a second sign. One that's held down gets just the one warning.
pub fn refuse_double_sign(key: Str) -> Bool {
  last = @open_word else return false
  if not notation.doubles_sign(last.text, key) { return false }
  if not last.has_warned {
    toasts.show(
      "Double sharps and flats aren't read. Retype that note by a simpler name.",
      kind: :warning,
    )
  }

  @word = Word { ..last, has_warned: true }
  true
}
