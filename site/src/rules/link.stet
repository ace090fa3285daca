// A sheet as a short code for a link. Each entry is three digits in base twelve, for its row, its
// column and its pitch. They stay in order, so the same notes clash for whoever opens the link.
// If any black keys are named as sharps, a dash and a digit for each of them follow.
import ./row { Cell, Entry }
import ./sheet { Sheet }
import ./signs { Sign, Signs, all_flat, black_keys }

const digits: Str = "0123456789ab"

fn digit(number: Int) -> Text { digits[number..number + 1] }

pub fn encode(sheet: Sheet) -> Text {
  notes = sheet.entries.map(it => digit(it.cell.row) + digit(it.cell.column) + digit(it.pitch))
  sharps = black_keys.filter(key => sheet.signs.of(key) == Sign.sharp).map(key => digit(key))
  notes.join("") + if sharps.is_empty() { "" } else { "-{sharps.join("")}" }
}

pub fn decode(code: Str) -> Sheet? {
  (notes, sharps) = code.cut('-')
  var sheet = Sheet(signs: if sharps is some(keys) { try decode_signs(keys) } else { all_flat })
  for triple in notes.bytes.chunks(3) {
    [row, column, note] = triple else return none
    cell = try Cell.of(try digits.find(row), try digits.find(column))
    sheet = sheet.with_entry(Entry { cell, pitch: try digits.find(note) })
  }

  sheet
}

fn decode_signs(sharps: Str) -> Signs? {
  if sharps.is_empty() { return none }
  var signs = all_flat
  for sharp in sharps.bytes {
    key = try black_keys.first_where(it => digits[it] == sharp)
    signs = signs.with_sign(key, :sharp)
  }

  signs
}
