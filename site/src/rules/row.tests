import ./helpers { cell, opus_33a }

test "the matrix of Op. 33a matches one that was worked out by hand" {
  row = opus_33a()
  second_row = List.filled_by(12, column => row.at(cell(1, column)))
  first_column = List.filled_by(12, line => row.at(cell(line, 0)))
  expect second_row == [3, 10, 5, 4, 2, 11, 6, 8, 0, 1, 7, 9]
  expect first_column == [10, 3, 8, 9, 11, 2, 7, 5, 1, 0, 6, 4]
}
