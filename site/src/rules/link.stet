// A sheet as a short code for a link. Each entry is three digits in base twelve, for its row, its
// column and its pitch. They stay in order, so the same notes clash for whoever opens the link.
import ./row { Cell, Entry }
import ./sheet { Sheet }

const digits: Str = "0123456789ab"

fn digit(number: Int) -> Text { digits[number..number + 1] }

pub fn encode(sheet: Sheet) -> Text {
  sheet.entries.map(it => digit(it.cell.row) + digit(it.cell.column) + digit(it.pitch)).join("")
}

pub fn decode(code: Str) -> Sheet? {
  var sheet = Sheet()
  for triple in code.bytes.chunks(3) {
    [row, column, note] = triple else return none
    cell = try Cell.of(try digits.find(row), try digits.find(column))
    sheet = sheet.with_entry(Entry { cell, pitch: try digits.find(note) })
  }

  sheet
}
