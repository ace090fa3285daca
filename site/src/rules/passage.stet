// A stretch of music to trace, and how it's read from text.
import ./notation
import ./pitch { Pitch, all_pitches }

pub const max_notes = 240
pub const max_chord_size = 6

// Chords are numbered from 0, and a note by itself is a chord of one.
pub data Note { chord: Size, pitch: Pitch }

// `written` has each chord as it was written. `notes` has those that count, without the repeats and
// doublings, and with each chord's pitches from C up.
pub type Passage { pub readonly written: List<List<Note>>, pub readonly notes: List<Note> }
  claim @notes.size <= max_notes and @notes.all_distinct(note => note)
  claim every note in @notes { note.chord <= @notes[@notes.size - 1].chord }

pub fn Passage.new() -> Passage { Passage { written: [], notes: [] } }

// What's heard: each chord that's written, with each of its pitches once.
pub fn Passage.chords(self) -> List<List<Pitch>> {
  @written.map(notes => from_c_up(notes.map(note => note.pitch)))
}

fn from_c_up(pitches: [Pitch]) -> List<Pitch> {
  claim result.all_distinct(pitch => pitch)
  claim every pitch: Pitch { result.has(pitch) == pitches.has(pitch) }

  all_pitches().filter(pitch => pitches.has(pitch))
}

pub type Refusal =
  | not_a_note(word: Text)
  | unclosed_bracket
  | unopened_bracket
  | nested_bracket
  | empty_bracket
  | large_chord(size: Size)
  | too_long

fn Passage.add(edit self, pitches: [Pitch]) {
  counted = from_c_up(pitches)
  if counted.is_empty() { fail Refusal.empty_bracket }
  if counted.size > max_chord_size { fail Refusal.large_chord(counted.size) }

  var chord = @notes.last()?.chord else 0
  if @notes.filter(note => note.chord == chord).map(note => note.pitch) != counted {
    if @notes.size + counted.size > max_notes { fail Refusal.too_long }
    if not @notes.is_empty() { chord += 1 }
    for pitch in counted { @notes.push(Note { chord, pitch }) }
  }

  @written.push(pitches.map(pitch => Note { chord, pitch }))
}

// Notes are read as in a paste, and round brackets hold a chord.
pub fn read(text: Str) -> Passage {
  var passage = Passage(), open: List<Pitch>? = none
  for line in notation.lines_of(text, split_into_notes_and_brackets, ["(", ")"]) {
    for word in line.words {
      match word {
        "(" if open is not none => fail Refusal.nested_bracket
        "(" => open = some([])
        ")" => passage.add(open.take() else fail Refusal.unopened_bracket)
        else => {
          note = line.read(word) catch bad { fail Refusal.not_a_note(bad.word) }
          if edit open is some(chord) { chord.push(note.pitch) } else { passage.add([note.pitch]) }
        }
      }
    }
  }

  if open is not none { fail Refusal.unclosed_bracket }
  passage
}

fn split_into_notes_and_brackets(line: Str) -> List<Text> {
  var spaced = line.replace("(", " ( ").replace(")", " ) ")
  for separator in ["|", ",", "."] { spaced = spaced.replace(separator, " ") }
  spaced.words().list().map(word => Text(word))
}
