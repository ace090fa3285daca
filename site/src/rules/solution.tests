import ./helpers { cell, entry, opus_33a, shuffled_row }

fn copied(row: Row, cells: [Cell]) -> List<Entry> {
  cells.map(cell => Entry { cell, pitch: row.at(cell) })
}

test "one note on the diagonal fills the diagonal, and nothing else" {
  solution = solve([entry(4, 4, 7)])
  expect solution.mark(cell(4, 4)) == :typed(7) and solution.mark(cell(9, 9)) == :deduced(7)
  expect all_cells().count(cell => solution.note(cell) is not none) == 12
}

test "any eleven notes of a column or row finish the matrix" (seed: u32, line: row.Position) {
  tones = shuffled_row(seed)
  across = List.filled_by(11, at => cell(line, at + 1))
  down = List.filled_by(11, at => cell(at, line))
  expect solve(copied(tones, across)).finished_row() == tones
  expect solve(copied(tones, down)).finished_row() == tones
  expect solve(copied(tones, across[..10])).finished_row() is none
}

test "the later of two notes gives way, and counts once the earlier is cleared" {
  (early, late) = (entry(2, 3, 5), entry(2, 9, 5))
  expect solve([early, late]).mark(late.cell) == :clashing(5)
  expect solve([late, early]).mark(late.cell) == :typed(5)
  expect solve([late]).mark(late.cell) == :typed(5)
}

test "a full matrix with a clash in it isn't finished" {
  entries = copied(opus_33a(), all_cells()[..12])
  expect solve(entries).finished_row() == opus_33a()
  expect solve(entries + [entry(3, 5, 0)]).finished_row() is none
}

test "a pair that could only fit one gap is put in it" {
  // C to G take the first eight places, and A♯ the ninth. That leaves G♯, A and B, of which only
  // G♯ and A are a semitone apart.
  top = List.filled_by(8, column => entry(0, column, column)) + [entry(0, 8, 10)]
  solution = solve(top + [entry(9, 10, 1)])
  expect solution.finished_row()?.notes == [0, 1, 2, 3, 4, 5, 6, 7, 10, 8, 9, 11]
}

test "whatever is typed, the accepted notes fit a real matrix" (entries: List<Entry>) {
  verdict = judge(entries)
  tones = verdict.candidates.example() else panic("no row fits")
  expect verdict.accepted.all(entry => tones.at(entry.cell) == entry.pitch)
}
