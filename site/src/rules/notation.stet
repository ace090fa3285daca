// Notes as text, for typing, for pasting and for the examples.
import ./pitch { Pitch, wrap }
import ./row { Cell, Entry }
import ./sheet { Written }
import ./signs { Sign }

pub type Unreadable = not_a_note(word: Text) | does_not_fit

// Lays lines of notes over the grid, from a corner. A dot leaves its cell alone, and so does an
// empty cell of a spreadsheet.
pub fn read(text: Str, corner: Cell) -> List<Written> {
  var notes = List<Written>()
  is_all_numeric = is_in_numbers(text.lines().flat_map(line => words_of(line)))
  for down, line in text.lines() {
    words = words_of(line)
    is_numeric = is_all_numeric or is_in_numbers(words)
    for across, word in words {
      if word is "" | "." { continue }
      note = read_word(word, is_numeric) else fail Unreadable.not_a_note(word.first_bytes(20))
      cell = Cell.of(corner.row + down, corner.column + across) else fail Unreadable.does_not_fit
      notes.push(note.at(cell))
    }
  }

  notes
}

fn words_of(line: Str) -> List<Text> {
  if line.has('\t') {
    return line.split('\t').list().map(word => Text(word.trim()))
  }

  line.replace(",", " ").words().list().map(word => Text(word))
}

pub fn is_in_numbers(words: [Text]) -> Bool {
  others = words.filter(word => word.to_int() is none)
  others.size < words.size
    and others.all(word => word is "" | "." or number_among_numbers(word) is not none)
}

// The notes' letters that theorists also write as numbers.
table letter_number(word: Str) -> Pitch? {
  "a" or "A"               => 10
  "e" or "E" or "b" or "B" => 11
  else                     => none
}

fn number_among_numbers(word: Str) -> Pitch? { letter_number(word) else pitch.read_number(word) }

pub data Reading { pitch: Pitch, is_number: Bool, sign: Sign? = none }

pub fn Reading.at(self, cell: Cell) -> Written {
  Written { entry: Entry { cell, pitch: @pitch }, sign: @sign }
}

// Reads one note, whether it's typed or pasted.
pub fn read_word(word: Str, is_among_numbers: Bool) -> Reading? {
  claim is_among_numbers or result?.pitch == pitch.read(word)
  claim if result is some(note) and note.is_number { note.sign is none }

  number = if is_among_numbers { number_among_numbers(word) } else { pitch.read_number(word) }
  if number is some(it) { return Reading { pitch: it, is_number: true } }
  Reading { pitch: try pitch.read_name(word), is_number: false, sign: pitch.sign_in(word) }
}

// The pitches that one more sign could make of a word. Only a note's letter by itself has any.
pub fn with_a_sign(word: Str) -> List<Pitch> {
  if word.size > 1 { return [] }
  natural = pitch.natural_of(word) else return []
  [wrap(natural - 1), natural, wrap(natural + 1)]
}

// Whether a key would give a note's name a second sign. An x is a double sharp by itself.
pub fn doubles_sign(word: Str, key: Str) -> Bool {
  has_sign = word.size > 1
  pitch.natural_of(word) is not none and (key is "x" | "X" or has_sign and pitch.is_sign(key))
}

// A letter with a sharp, a flat or a natural is a note's name, even among numbers, and is read
// with the sharp or the flat that it has.
const signs_make_names: Bool = "ABCDEFGabcdefg".chars.list().all(letter => {
  marks: [(Str, Sign?); 5] = [("#", :sharp), ("♯", :sharp), ("b", :flat), ("♭", :flat), ("♮", none)]
  marks.all(((mark, sign)) => {
    name = "{letter}{mark}"
    note = pitch.read(name) else return false
    [true, false].all(it => read_word(name, it) == Reading { pitch: note, is_number: false, sign })
  })
})

claim signs_make_names
