import ./helpers { opus_33a, row_of, shuffled_row }

fn names(row: Row) -> Text {
  partners = partners_of(row, form.top_row)
  partners.map(it => "{it.kind.symbol}{row.at(it.naming_cell())}").join(" ")
}

test "Op. 33a fits its inversion a fifth below, as Schoenberg used it" {
  expect names(opus_33a()) == "I3 R10"
  expect special_kinds(opus_33a()) == [Kind.inversion]
}

test "the chromatic scale is all-combinatorial" {
  expect names(Row.chromatic()) == "P6 I11 R0 RI5"
  expect special_kinds(Row.chromatic()).size == 3
}

test "a row whose halves have no symmetry fits only its own retrograde" {
  row = row_of([0, 1, 2, 3, 5, 6, 4, 7, 8, 9, 10, 11])
  expect names(row) == "R0" and special_kinds(row).is_empty()
}

test "partners share no note in either half, and fit each other" (seed: u32, chosen: Form) {
  row = shuffled_row(seed)
  for partner in partners_of(row, chosen) {
    (ours, theirs) = (chosen.notes(row), partner.notes(row))
    expect ours[..6].sorted() == theirs[6..].sorted()
    expect partners_of(row, partner).has(chosen)
  }
}
