import ./helpers { cell, entry, shuffled_row }
import ./pitch { Spelling }
import ./row { all_cells }
import ./sheet { Sheet }

fn entries_in(text: Str, corner: Cell) -> List<Entry> { read(text, corner).map(it => it.entry) }

test "notes are laid out from the corner, and a dot skips a cell" {
  expect entries_in("C, eb . F♯\n\n10", cell(2, 3))
    == [entry(2, 3, 0), entry(2, 4, 3), entry(2, 6, 6), entry(4, 3, 10)]
}

test "a spreadsheet's empty cells keep their places" {
  expect entries_in("\tC\t\tD\r\nE\r\n", cell(0, 0))
    == [entry(0, 1, 0), entry(0, 3, 2), entry(1, 0, 4)]
}

test "e is eleven among numbers, and the note E otherwise" {
  expect entries_in("0 t e", cell(0, 0)).map(it => it.pitch) == [0, 10, 11]
  expect entries_in("c d e", cell(0, 0)).map(it => it.pitch) == [0, 2, 4]
  expect entries_in("C 2 E", cell(0, 0)).map(it => it.pitch) == [0, 2, 4]
}

test "nothing is read from text that's wrong or too long" {
  expect read("C H", cell(0, 0)) fails :not_a_note("H")
  expect read("H".repeat(21), cell(0, 0)) fails :not_a_note("HHHHHHHHHHHHHHHHHHHH")
  expect read(each("C D", "C\nD"), cell(11, 11)) fails :does_not_fit
}

test "e is eleven in a column of numbers too" {
  expect entries_in("0\nt\ne", cell(0, 0)).map(it => it.pitch) == [0, 10, 11]
  expect entries_in("c\n2\ne", cell(0, 0)).map(it => it.pitch) == [0, 2, 4]
}

test "a table reads back the same in each spelling" (entries: List<Entry>, spelling: Spelling) {
  sheet = Sheet().with_entries(entries)
  cells = all_cells().map(spot => {
    sheet.entries.first_where(it => it.cell == spot).map(it => spelling.write(it.pitch)) else ""
  })

  table = List.filled_by(12, line => cells[line * 12..line * 12 + 12].join("\t")).join("\n")
  expect entries_in(table, cell(0, 0)) == sheet.entries.sorted_by(it => it.cell.index())
}

test "A and B are ten and eleven among numbers, and notes otherwise" {
  expect entries_in("e 0 A", cell(0, 0)).map(it => it.pitch) == [11, 0, 10]
  expect entries_in("A B E", cell(0, 0)).map(it => it.pitch) == [9, 11, 4]
  expect entries_in("C 2 A", cell(0, 0)).map(it => it.pitch) == [0, 2, 9]
}

test "any row in numbers reads back, however it's laid out and writes 10 and 11" (seed: u32) {
  (notes, gap) = (shuffled_row(seed).notes, each(" ", ", ", "\t", "\n"))
  for ten in ["10", "t", "T", "a", "A"] {
    for eleven in ["11", "e", "E", "b", "B"] {
      words = List.filled_by(10, digit => "{digit}") + [Text(ten), Text(eleven)]
      text = notes.map(note => words[note]).join(gap)
      expect entries_in(text, cell(0, 0)).map(it => it.pitch) == notes[..]
    }
  }
}

test "any row in names reads back, even with a number in it" (seed: u32, spelling: Spelling) {
  (notes, gap) = (shuffled_row(seed).notes, each(" ", ", ", "\t", "\n"))
  text = notes.map(note => if note == 2 { "2" } else { spelling.write(note) }).join(gap)
  expect entries_in(text, cell(0, 0)).map(it => it.pitch) == notes[..]
}

test "a note is read with its sharp or flat, and a number with none" {
  expect read("F# g♭ bb C♯ b B♮ 6 t", cell(0, 0)).map(it => it.sign?.name else "none").join(" ")
    == "sharp flat flat sharp none none none none"
  expect read("0 A b 10", cell(0, 0)).all(it => it.sign is none)
}

test with_a_sign {
  "A"  => [8, 9, 10]
  "c"  => [11, 0, 1]
  "Ab" => []
  "t"  => []
  "1"  => []
}

test doubles_sign {
  "Ab", "b" => true
  "A♮", "♯" => true
  "A", "X"  => true
  "A", "b"  => false
  "Ab", "B" => false
  "10", "#" => false
  "t", "x"  => false
}
