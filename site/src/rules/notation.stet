// Notes as text, for typing, for pasting, for passages and for the examples.
import ./pitch { Pitch, wrap }
import ./row { Cell, Entry }
import ./sheet { Written }
import ./signs { Sign }

pub type Unreadable = not_a_note(word: Text) | does_not_fit

// In a paste, a dot leaves its cell alone, and so does an empty cell of a spreadsheet.
const gaps: [Str; 2] = [".", ""]

// Lays lines of notes over the grid, from a corner.
pub fn read(text: Str, corner: Cell) -> List<Written> {
  var notes = List<Written>()
  for down, line in lines_of(text, split_into_cells, gaps) {
    for across, word in line.words {
      if gaps.has(word) { continue }
      note = line.read(word) catch bad { fail Unreadable.not_a_note(bad.word) }
      cell = Cell.of(corner.row + down, corner.column + across) else fail Unreadable.does_not_fit
      notes.push(note.at(cell))
    }
  }

  notes
}

fn split_into_cells(line: Str) -> List<Text> {
  if line.has('\t') {
    return line.split('\t').list().map(word => Text(word.trim()))
  }

  line.replace(",", " ").words().list().map(word => Text(word))
}

// A line of a paste or a passage.
pub type Line { pub readonly words: List<Text>, is_among_numbers: Bool }

// A line's letters are among numbers if the line is in numbers, or the whole text is. `marks` are
// the words that aren't meant as notes, which have no say in that.
pub fn lines_of(text: Str, split: fn(Str) -> List<Text>, marks: [Str]) -> List<Line> {
  lines = text.lines().map(line => split(line))
  is_all_in_numbers = is_in_numbers(lines.flatten(), marks)
  lines.map(words => Line {
    words,
    is_among_numbers: is_all_in_numbers or is_in_numbers(words, marks),
  })
}

// There has to be a number in digits, and no note that can't be read as a number.
fn is_in_numbers(words: [Text], marks: [Str]) -> Bool {
  others = words.filter(word => word.to_int() is none)
  others.size < words.size
    and others.all(word => marks.has(word) or number_among_numbers(word) is not none)
}

// It has just enough of the word to quote in a message.
pub data NotANote { word: Text }

const max_quoted_bytes = 20

pub fn Line.read(self, word: Str) -> Reading {
  read_word(word, @is_among_numbers) else fail NotANote { word: word.first_bytes(max_quoted_bytes) }
}

// The notes' letters that theorists also write as numbers.
table letter_number(word: Str) -> Pitch? {
  "a" or "A"               => 10
  "e" or "E" or "b" or "B" => 11
  else                     => none
}

fn number_among_numbers(word: Str) -> Pitch? { letter_number(word) else pitch.read_number(word) }

pub data Reading { pitch: Pitch, is_number: Bool, sign: Sign? = none }

pub fn Reading.at(self, cell: Cell) -> Written {
  Written { entry: Entry { cell, pitch: @pitch }, sign: @sign }
}

// Reads one note, whether it's typed or pasted.
pub fn read_word(word: Str, is_among_numbers: Bool) -> Reading? {
  claim is_among_numbers or result?.pitch == pitch.read(word)
  claim if result is some(note) and note.is_number { note.sign is none }

  number = if is_among_numbers { number_among_numbers(word) } else { pitch.read_number(word) }
  if number is some(it) { return Reading { pitch: it, is_number: true } }
  Reading { pitch: try pitch.read_name(word), is_number: false, sign: pitch.sign_in(word) }
}

// The pitches that one more sign could make of a word. Only a note's letter by itself has any.
pub fn with_a_sign(word: Str) -> List<Pitch> {
  if word.size > 1 { return [] }
  natural = pitch.natural_of(word) else return []
  [wrap(natural - 1), natural, wrap(natural + 1)]
}

// Whether a key would give a note's name a second sign. An x is a double sharp by itself.
pub fn doubles_sign(word: Str, key: Str) -> Bool {
  has_sign = word.size > 1
  pitch.natural_of(word) is not none and (key is "x" | "X" or has_sign and pitch.is_sign(key))
}

// A letter with a sharp, a flat or a natural is a note's name, even among numbers, and is read
// with the sharp or the flat that it has.
const signs_make_names: Bool = "ABCDEFGabcdefg".chars.list().all(letter => {
  marks: [(Str, Sign?); 5] = [("#", :sharp), ("♯", :sharp), ("b", :flat), ("♭", :flat), ("♮", none)]
  marks.all(((mark, sign)) => {
    name = "{letter}{mark}"
    note = pitch.read(name) else return false
    [true, false].all(it => read_word(name, it) == Reading { pitch: note, is_number: false, sign })
  })
})

claim signs_make_names
