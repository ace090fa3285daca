import ./helpers { cell, entry, shuffled_row }

fn with_entries(entries: [Entry]) -> Candidates {
  var set = Candidates.all()
  for each_entry in entries { set = set.narrowed(each_entry) }
  set
}

test "each note of the top row divides the count" {
  expect with_entries([]).count() == 479_001_600
  expect with_entries([entry(0, 0, 4)]).count() == 39_916_800
  expect with_entries([entry(0, 0, 4), entry(0, 5, 7)]).count() == 3_628_800
  expect with_entries([entry(0, 0, 4), entry(0, 5, 4)]).count() == 0
}

test "a whole diagonal says no more than one cell of it" {
  set = with_entries(List.filled_by(12, line => entry(line, line, 4)))
  expect set.count() == 39_916_800 and set.samples.size == 1
}

test "three corners of a rectangle force the fourth, before the diagonal is known" {
  set = with_entries([entry(2, 5, 0), entry(2, 8, 3), entry(6, 5, 7)])
  expect set.forced(cell(6, 8)) == 10
  expect set.forced(cell(0, 0)) is none
}

test "two mirrored cells leave the diagonal two notes, a tritone apart" {
  set = with_entries([entry(1, 2, 2), entry(2, 1, 10)])
  expect List.filled_by(12, n => n).filter(pitch => set.allows(entry(0, 0, pitch))) == [0, 6]
}

test "the last two notes force a cell if they're a tritone apart" {
  ten = [0, 1, 2, 3, 4, 6, 7, 8, 9, 10]
  set = with_entries(List.filled_by(10, column => entry(0, column, ten[column])))
  expect set.forced(cell(10, 11)) == 6
  expect set.forced(cell(0, 11)) is none
}

// Every order of the row that leaves the positions outside `open` as they are.
fn orderings(row: Row, open: [Position]) -> List<Row> {
  first = open.first() else return [row]
  open.flat_map(other => orderings(row.swapped(first, other), open[1..]))
}

test "the set matches a search of every row" (seed: u32, cells: [Cell; 3], probe: Cell) {
  // Seven notes of the top row are given, which leaves few enough rows to list.
  row = shuffled_row(seed)
  positions = shuffled_row(seed ^ 1).notes.map(n => Position(n))
  given = positions[5..].map(column => entry(0, column, row.notes[column]))
  entries = cells.map(cell => Entry { cell, pitch: row.at(cell) }) + given
  rows = orderings(row, positions[..5]).filter(it => entries.all(e => it.at(e.cell) == e.pitch))

  set = with_entries(entries)
  notes = Set.of(rows.map(it => it.at(probe)))
  expect set.count() == rows.size
  expect set.forced(probe) == if notes.size == 1 { some(row.at(probe)) } else { none }
  for pitch in 0..12 {
    expect set.allows(Entry { cell: probe, pitch }) == notes.has(pitch)
  }
}
