import ./helpers { cell, opus_33a }

test "the four kinds read the matrix in four directions" {
  row = opus_33a()
  expect Form { kind: :prime, line: 1 }.notes(row) == [3, 10, 5, 4, 2, 11, 6, 8, 0, 1, 7, 9]
  expect Form { kind: :retrograde, line: 1 }.notes(row) == [9, 7, 1, 0, 8, 6, 11, 2, 4, 5, 10, 3]
  expect Form { kind: :inversion, line: 7 }.notes(row) == [3, 8, 1, 2, 4, 7, 0, 10, 6, 5, 11, 9]
  expect Form { kind: :retrograde_inversion, line: 7 }.notes(row)[..3] == [9, 11, 5]
}

test "a form and its reverse are named by the same cell" {
  expect Form { kind: each(Kind.prime, :retrograde), line: 3 }.naming_cell() == cell(3, 0)
  expect Form { kind: :retrograde_inversion, line: 3 }.naming_cell() == cell(0, 3)
}
