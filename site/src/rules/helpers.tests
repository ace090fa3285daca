import random
import ./pitch { Pitch }
import ./row { Cell, Entry, Row }

// Schoenberg's row for the piano piece Op. 33a.
pub fn opus_33a() -> Row { row_of([10, 5, 0, 11, 9, 6, 1, 3, 7, 8, 2, 4]) }

pub fn row_of(notes: [Pitch]) -> Row {
  var row = Row.chromatic()
  for position, pitch in notes { row = row.swapped(position, row.position_of(pitch)) }
  row
}

pub fn shuffled_row(seed: u32) -> Row {
  var notes = Row.chromatic().notes, generator = random.new(seed)
  generator.shuffle(edit notes)
  row_of(notes)
}

pub fn cell(row: Int, column: Int) -> Cell { Cell { row, column } }

pub fn entry(row: Int, column: Int, pitch: Pitch) -> Entry {
  Entry { cell: cell(row, column), pitch }
}

pub fn top_row_entries(row: Row) -> List<Entry> {
  List.filled_by(12, column => entry(0, column, row.notes[column]))
}
