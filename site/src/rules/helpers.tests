import random
import ./pitch { Pitch, all_pitches }
import ./row { Cell, Entry, Row }
import ./sheet { Sheet }
import ./signs { Sign, black_keys }

// Schoenberg's row for the piano piece Op. 33a.
pub fn opus_33a() -> Row { row_of([10, 5, 0, 11, 9, 6, 1, 3, 7, 8, 2, 4]) }

pub fn row_of(notes: [Pitch]) -> Row {
  var row = Row.chromatic()
  for position, pitch in notes { row = row.swapped(position, row.position_of(pitch)) }
  row
}

pub fn shuffled_row(seed: u32) -> Row {
  var notes = all_pitches(), generator = random.new(seed)
  generator.shuffle(edit notes)
  row_of(notes)
}

pub fn cell(row: Int, column: Int) -> Cell { Cell { row, column } }

pub fn entry(row: Int, column: Int, pitch: Pitch) -> Entry {
  Entry { cell: cell(row, column), pitch }
}

// The black keys that a sheet names as sharps.
pub fn sharps_of(sheet: Sheet) -> List<Pitch> {
  black_keys.filter(key => sheet.signs.of(key) == Sign.sharp)
}

pub fn top_row_entries(row: Row) -> List<Entry> {
  List.filled_by(12, column => entry(0, column, row.notes[column]))
}

// A sheet like those that people type: notes from one matrix, with some wrong ones among them. They
// keep to a few lines, so that they bear on each other. Some sheets start with most of a line.
pub fn drawn_sheet(seed: u32) -> Sheet {
  var generator = random.new(seed), sheet = Sheet()
  (tones, order) = (shuffled_row(seed), shuffled_row(seed ^ 1).notes)
  lines = order[..3 + generator.below(4)].map(line => Int(line))
  if generator.below(3) == 0 {
    (is_across, open) = (generator.below(2) == 0, 1 + generator.below(4))
    for at in order[open..] {
      spot = if is_across { cell(order[11], at) } else { cell(at, order[11]) }
      sheet = sheet.with_entry(Entry { cell: spot, pitch: tones.at(spot) })
    }
  }

  for _ in 0..2 + generator.below(8) {
    spot = cell(lines[generator.below(lines.size)], lines[generator.below(lines.size)])
    pitch = if generator.below(2) == 0 { Pitch(generator.below(12)) } else { tones.at(spot) }
    sheet = sheet.with_entry(Entry { cell: spot, pitch })
  }

  sheet
}

// Passages in Op. 33a's row, except that `overlapping` is in that of Webern's Op. 28.
pub const in_chords = "(B C F Bb) (A C# D# F#) (Ab D E G) | (F F# A B♮) (C E G Bb) (C# D D# G#)"

pub const with_slips =
  "Bb F C B A F# C# D G Ab D E | Eb Ab Db D G C Bb Gb F B A | E D Ab G Db Eb Gb A B C F Bb"

pub const with_extra = "Bb F F C B A G# F# C# D# G Ab D E"
pub const with_strays = "C B A F# C# | C E Eb Ab Db D E G"
pub const overlapping = "Bb A C B Eb E Db D Gb F Ab G B C A Bb D Db E Eb"

// P10 and then I3, and P10 and then R10, which meet on a whole chord.
pub const sharing_six = "Bb F C B A F# (C# D# G Ab D E) | (Eb Ab Db D E G) C Bb Gb F B A"
pub const sharing_five = "Bb F C B A F# C# (D# G Ab D E) C# F# A B C F Bb"

pub fn opus_28() -> Row { row_of([10, 9, 0, 11, 3, 4, 1, 2, 6, 5, 8, 7]) }
