// The set of rows whose matrices agree with some entries. It starts with all 479,001,600 rows, so
// it can't be a list of them.
//
// A cell's note depends on only three positions of the row: the first, and those of the cell's row
// and column. Positions that some entry depends on are called pinned. The others can be shuffled
// freely, so one sample row stands for all those that match it at the pinned positions.
import ./pitch { Pitch, all_pitches }
import ./row { Cell, Entry, Position, Row, all_cells }

part proofs/candidates

pub type Candidates { pinned: [Bool; 12], samples: List<Row> }
  claim @pinned[0]

spec fn matches(sample: Row, row: Row, pinned: [Bool; 12]) -> Bool {
  every at: Position { not pinned[at] or sample.notes[at] == row.notes[at] }
}

pub spec fn Candidates.has(self, row: Row) -> Bool {
  any sample in @samples { matches(sample, row, @pinned) }
}

pub fn Candidates.all() -> Candidates {
  claim every row: Row { result.has(row) }

  var pinned = [false; 12]
  pinned[0] = true
  Candidates { pinned, samples: List.filled_by(12, first => Row.chromatic(first: first)) }
}

// Keeps just the rows whose matrices have this entry.
pub fn Candidates.narrowed(self, entry: Entry) -> Candidates {
  claim every row: Row {
    result.has(row) == (@has(row) and row.at(entry.cell) == entry.pitch)
  }

  cell = simplest(entry.cell)
  samples = @samples_with(cell, entry.pitch)
  proof narrowing_is_exact(self, cell, entry.pitch, samples)
  Candidates { pinned: @pinned_with(cell), samples }
}

// Whether any of the rows has this entry in its matrix.
pub fn Candidates.allows(self, entry: Entry) -> Bool {
  claim result == any row: Row { @has(row) and row.at(entry.cell) == entry.pitch }

  twins = @twins_of(simplest(entry.cell))
  proof twins_have_every_note(self, simplest(entry.cell), twins)
  @samples.any(sample => twins.any(twin => sample.at(twin) == entry.pitch))
}

// The notes that the rows have in this cell, from C up.
pub fn Candidates.choices(self, cell: Cell) -> List<Pitch> {
  claim every pitch: Pitch { result.has(pitch) == @allows(Entry { cell, pitch }) }
  claim result.all_distinct(pitch => pitch)

  all_pitches().filter(pitch => @allows(Entry { cell, pitch }))
}

// The note that all of the rows have in this cell, if they agree.
pub fn Candidates.forced(self, cell: Cell) -> Pitch? {
  claim if result is some(pitch) {
    every row: Row { not @has(row) or row.at(cell) == pitch }
  }

  claim if result is none {
    every row: Row {
      not @has(row) or any other: Row { @has(other) and other.at(cell) != row.at(cell) }
    }
  }

  pitch = (try @samples.first()).at(cell)
  twins = @twins_of(simplest(cell))
  proof twins_have_every_note(self, simplest(cell), twins)
  prove @has(@samples[0])
  if @samples.all(sample => twins.all(twin => sample.at(twin) == pitch)) { pitch } else { none }
}

pub fn Candidates.example(self) -> Row? {
  claim if result is some(row) {
    @has(row)
  } else {
    every row: Row { not @has(row) }
  }

  @samples.first()
}

pub fn Candidates.count(self) -> Int {
  var rows: Int = @samples.size
  for free in 1..=@pinned.count(is_pinned => not is_pinned) { rows *= free }
  rows
}

// The diagonal is one note throughout, so it's read from the corner. Otherwise each entry on it
// would pin a position that it says nothing about, and the samples would multiply.
fn simplest(cell: Cell) -> Cell {
  claim every row: Row { row.at(result) == row.at(cell) }

  if cell.is_diagonal() { Cell { row: 0, column: 0 } } else { cell }
}

fn Candidates.can_trade(self, a: Position, b: Position) -> Bool {
  a == b or not (@pinned[a] or @pinned[b])
}

// Whether shuffling the free positions can bring the note in `twin` to `cell`.
fn Candidates.is_twin(self, twin: Cell, cell: Cell) -> Bool {
  twin.is_diagonal() == cell.is_diagonal()
    and @can_trade(twin.row, cell.row)
    and @can_trade(twin.column, cell.column)
}

fn Candidates.twins_of(self, cell: Cell) -> List<Cell> {
  claim every twin: Cell { result.has(twin) == @is_twin(twin, cell) }

  all_cells().filter(twin => @is_twin(twin, cell))
}

// Shuffles a sample so that the note in `twin` comes to `cell`.
fn moved(sample: Row, twin: Cell, cell: Cell) -> Row {
  halfway = sample.swapped(cell.row, twin.row)
  halfway.swapped(cell.column, halfway.position_of(sample.notes[twin.column]))
}

fn Candidates.pinned_with(self, cell: Cell) -> [Bool; 12] {
  claim every at: Position {
    result[at] == (@pinned[at] or at == cell.row or at == cell.column)
  }

  var pinned = @pinned
  pinned[cell.row] = true
  pinned[cell.column] = true
  pinned
}

// Each way to shuffle a sample so that it has this pitch in this cell.
fn Candidates.samples_with(self, cell: Cell, pitch: Pitch) -> List<Row> {
  claim every sample in @samples {
    every twin: Cell {
      if @is_twin(twin, cell) and sample.at(twin) == pitch { result.has(moved(sample, twin, cell)) }
    }
  }

  claim every found in result { @has(found) and found.at(cell) == pitch }

  twins = @twins_of(cell)
  var found = List<Row>()
  for done, sample in @samples {
    // Every shuffle of the samples so far has been found.
    invariant every earlier in @samples[..done] {
      every twin in twins {
        earlier.at(twin) != pitch or found.has(moved(earlier, twin, cell))
      }
    }

    spec before = found
    for tried, twin in twins {
      invariant every row in found { @has(row) and row.at(cell) == pitch }
      invariant every row in before { found.has(row) }
      invariant every earlier in twins[..tried] {
        sample.at(earlier) != pitch or found.has(moved(sample, earlier, cell))
      }

      proof moving_keeps_pins(self, sample, twin, cell)
      if sample.at(twin) == pitch { found.push(moved(sample, twin, cell)) }
    }
  }

  found
}
