import ./helpers { cell, entry, opus_33a, row_of, top_row_entries }
import ./solution { solve }

fn span(kind: Kind, line: Position, first: Position, last: Position) -> Span {
  Span { form: Form { kind, line }, first, last }
}

test "a span runs the way that it's dragged, along the longer direction" {
  expect Span.between(cell(2, 3), cell(3, 6)) == span(:prime, 2, 3, 6)
  expect Span.between(cell(2, 3), cell(2, 1))?.cells() == [cell(2, 3), cell(2, 2), cell(2, 1)]
  expect Span.between(cell(5, 3), cell(1, 4)) == span(:retrograde_inversion, 3, 6, 10)
}

test "Webern's Concerto has its first three notes in all four directions" {
  solution = solve(top_row_entries(row_of([11, 10, 2, 3, 7, 6, 8, 4, 5, 0, 1, 9])))
  found = occurrences(solution, [11, 10, 2])
  expect found.map(it => (it.form.kind, it.first))
    == [(:prime, 0), (:inversion, 9), (:retrograde, 3), (:retrograde_inversion, 6)]
}

test "a blank or a clash breaks a fragment" {
  solution = solve([entry(0, 1, 0), entry(0, 2, 1), entry(0, 3, 1)])
  expect span(:prime, 0, 1, 2).notes(solution) == [0, 1]
  expect span(:prime, 0, 0, 2).notes(solution) is none
  expect span(:prime, 0, 1, 3).notes(solution) is none
  expect occurrences(solution, [0, 1]) == [span(:prime, 0, 1, 2)]
}

test "in any order, a first half also turns up as its partner's second half" {
  solution = solve(top_row_entries(opus_33a()))
  found = gatherings(solution, opus_33a().notes[..6])
  expect found == [span(:prime, 0, 0, 5), span(:inversion, 7, 6, 11)]
}
