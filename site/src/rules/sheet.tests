import ./helpers { cell, entry }

test "a new note replaces the one in its cell, and becomes the newest" {
  sheet = Sheet().with_entries([entry(0, 0, 1), entry(0, 1, 2), entry(0, 0, 3)])
  expect sheet.entries == [entry(0, 1, 2), entry(0, 0, 3)]
  expect sheet.with_entry(entry(0, 1, 2)) == sheet
  expect sheet.without([cell(0, 1), cell(5, 5)]).entries == [entry(0, 0, 3)]
}

test "a saved sheet with two notes in one cell isn't read" {
  one = `{"cell":{"row":0,"column":0},"pitch":1}`
  expect json.try_decode<Sheet>("\{\"entries\":[{one}]}")?.entries == [entry(0, 0, 1)]
  expect json.try_decode<Sheet>("\{\"entries\":[{one},{one}]}") is none
}
