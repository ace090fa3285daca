import ./helpers { cell, entry, sharps_of }
import ./notation

test "a new note replaces the one in its cell, and becomes the newest" {
  sheet = Sheet().with_entries([entry(0, 0, 1), entry(0, 1, 2), entry(0, 0, 3)])
  expect sheet.entries == [entry(0, 1, 2), entry(0, 0, 3)]
  expect sheet.with_entry(entry(0, 1, 2)) == sheet
  expect sheet.without([cell(0, 1), cell(5, 5)]).entries == [entry(0, 0, 3)]
}

test "a saved sheet with two notes in one cell isn't read" {
  one = `{"cell":{"row":0,"column":0},"pitch":1}`
  expect json.try_decode<Sheet>("\{\"entries\":[{one}]}")?.entries == [entry(0, 0, 1)]
  expect json.try_decode<Sheet>("\{\"entries\":[{one},{one}]}") is none
}

fn pasted(sheet: Sheet, text: Str) -> Sheet { sheet.with_written(notation.read(text, cell(0, 0))) }

test "a black key is named by the last sign that it was written with" {
  sheet = pasted(Sheet(), "F# Db C# D# Eb 6 8 E# B#")
  expect sharps_of(sheet) == [1, 6] and sharps_of(pasted(sheet, "Gb")) == [1]
  expect pasted(sheet, "Gb").entries == sheet.entries
}

test "a saved sheet keeps its names, and one from before there were any has flats" (signs: Signs) {
  sheet = Sheet(signs: signs).with_entry(entry(0, 0, 1))
  expect json.try_decode<Sheet>(json.encode(sheet)) == sheet
  expect json.try_decode<Sheet>(`{"entries":[]}`).map(it => sharps_of(it).size) == 0
}
