// Notes as lines of text, for pasting and for the examples.
import ./pitch { Pitch }
import ./row { Cell, Entry }

pub type Unreadable = not_a_note(word: Text) | does_not_fit

// Lays lines of notes over the grid, from a corner. A dot leaves its cell alone, and so does an
// empty cell of a spreadsheet.
pub fn read(text: Str, corner: Cell) -> List<Entry> {
  var entries = List<Entry>()
  is_all_numeric = is_in_numbers(text.lines().flat_map(line => words_of(line)))
  for down, line in text.lines() {
    words = words_of(line)
    is_numeric = is_all_numeric or is_in_numbers(words)
    for across, word in words {
      if word is "" | "." { continue }
      note = read_word(word, is_numeric) else fail Unreadable.not_a_note(word.first_bytes(20))
      cell = Cell.of(corner.row + down, corner.column + across) else fail Unreadable.does_not_fit
      entries.push(Entry { cell, pitch: note })
    }
  }

  entries
}

fn words_of(line: Str) -> List<Text> {
  if line.has('\t') {
    return line.split('\t').list().map(word => Text(word.trim()))
  }

  line.replace(",", " ").words().list().map(word => Text(word))
}

fn is_in_numbers(words: [Text]) -> Bool {
  others = words.filter(word => word.to_int() is none)
  others.size < words.size and others.all(word => word is "" | "." | "t" | "T" | "e" | "E")
}

// Among numbers, theorists write 11 as "e".
fn read_word(word: Str, is_among_numbers: Bool) -> Pitch? {
  if is_among_numbers and word is "e" | "E" { 11 } else { pitch.read(word) }
}
