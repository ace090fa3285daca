import ./helpers { sharps_of }
import ./solution { solve }

test "each composer's row is a whole row" {
  for example in Example.all.filter(it => it != :puzzle) {
    expect solve(example.sheet().entries).finished_row() is not none
  }
}

test "the puzzle is finished by any note that fits any of its blank cells" {
  entries = Example.puzzle.sheet().entries
  solution = solve(entries)
  expect solution.verdict.clashes.is_empty() and solution.verdict.candidates.count() == 2
}

test "an example keeps the names that it was written down with" {
  expect sharps_of(Example.piano_piece.sheet()) == [1, 3, 6]
  expect sharps_of(Example.suite.sheet()).is_empty() and sharps_of(Example.notebook.sheet()) == [10]
}
