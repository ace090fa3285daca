import test_tabs { css }
import ../page_helpers {
  are_just, cursor, explanation, labels, line, open_blank, open_sheet, opus_33a_keys, square,
  square_at, type_at, type_keys,
}
import ../rules/helpers { drawn_sheet }
import ../rules/reason
import ../rules/solution { judge }

with test_tabs

test "a deduced note is explained, and its causes are ringed" {
  tab = open_blank()
  type_keys(tab, opus_33a_keys)
  tab.click(square(4, 6))
  expect explanation(tab) == [
    "F is deduced in row 4, column 6",
    "From column 4 to column 6, row 1 goes B to G♭, down 5 semitones. "
      + "Row 4 must do the same, from B♭ to F.",
  ]
  expect labels(tab, ".cause")
    == ["row 1, column 1: B♭, typed", "row 1, column 4: B, typed", "row 1, column 6: G♭, typed"]
}

test "an open cell lists the notes that would fit" {
  tab = open_blank()
  expect explanation(tab)[1].starts_with("Any note fits here.")
  type_keys(tab, "C C# D D# E F F# G G#")
  expect explanation(tab) == ["Still open in row 1, column 10", "It could be A, B♭ or B."]
}

test "a repeat is explained, and clearing it ends the clash" {
  tab = open_blank()
  type_at(tab, 3, 5, "F# G Gb")
  expect explanation(tab) == [
    "G♭ clashes in row 3, column 7",
    "Row 3 already has G♭, in column 5. A line uses each pitch only once.",
  ]
  expect labels(tab, ".cause") == ["row 3, column 5: G♭, typed"]
  tab.click("Clear this G♭")
  type_keys(tab, "A")
  expect line(tab, 3) == ". . . . G♭ G A . . . . ." and tab.count(css(".clashing")) == 0
}

test "a clash in another row's notes is traced there" {
  tab = open_blank()
  type_at(tab, 3, 5, "C D")
  type_at(tab, 8, 5, "G")
  type_at(tab, 8, 10, "G#")
  type_at(tab, 3, 11, "C#")
  expect explanation(tab)[1]
    == "Row 3 already has D♭, in column 10. That one is forced by the ringed notes."
  type_at(tab, 12, 12, "G")
  expect explanation(tab)[1]
    == "Its intervals would force G in row 5, column 5. Column 5 already has G, in row 8."
}

test "the diagonal and its mirror images are explained" {
  tab = open_blank()
  type_at(tab, 2, 3, "C")
  type_at(tab, 3, 2, "Eb")
  expect explanation(tab)[1].starts_with("It faces the C in row 2, column 3 across the diagonal.")
  type_at(tab, 6, 6, "A")
  type_at(tab, 9, 9, "G")
  expect explanation(tab)[1]
    == "This cell has to be A. The diagonal is the same note all the way down."
  type_at(tab, 9, 1, "A")
  expect explanation(tab)[1].starts_with("Column 1 already has A, on the diagonal.")
}

test "keeping a clashing note clears just the notes that disagree" {
  tab = open_blank()
  type_keys(tab, opus_33a_keys)
  type_at(tab, 4, 6, "C#")
  tab.click("Keep it, and clear 2 other notes")
  expect cursor(tab) == "row 4, column 6: D♭, typed"
  expect line(tab, 1) == "B♭ F C B A D D♭ E♭ G A♭ G♭ E"
  tab.click("Undo")
  expect cursor(tab) == "row 4, column 6: D♭, clashes"
}

test "a clashing note counts once its opponent is cleared" {
  tab = open_blank()
  type_at(tab, 1, 2, "C C")
  tab.click(square(1, 2))
  tab.press("delete")
  expect labels(tab, ".typed") == ["row 1, column 3: C, typed"]
}

test "several clashes are visited in turn" {
  tab = open_blank()
  type_at(tab, 1, 2, "C C D D")
  tab.click("Next of 2 clashes")
  expect explanation(tab)[0] == "C clashes in row 1, column 3"
  tab.click("Next of 2 clashes")
  expect explanation(tab)[0] == "D clashes in row 1, column 5"
}

test "a rising interval, a line's last note and a longer argument each get their words" {
  tab = open_blank()
  type_keys(tab, "C C# D D# E F F# G G# A A#")
  expect explanation(tab)[1] == "It's the only pitch that this row hasn't used."
  tab.click(square(2, 3))
  expect explanation(tab)[1].contains("row 1 goes D♭ to D, up 1 semitone. Row 2 must")
  tab.click(square(5, 12))
  expect explanation(tab)[1].starts_with("Taken together, the intervals")
  tab.click("New matrix")
  tab.paste("Matrix", "0 1 2 3 4 5 6 7 8 9 10".replace(" ", "\n"))
  tab.click(square(12, 1))
  expect explanation(tab)[1] == "It's the only pitch that this column hasn't used."
}

// rules/wording.tests holds the sentences against the grid. This checks that the page shows those.
test "on a drawn sheet, the clash at the cursor is the one that's explained and ringed" {
  sheets = List.filled_by(40, seed => drawn_sheet(u32(seed)))
  entries = each(sheets.filter(it => judge(it.entries).clashes.size >= 2)[..3]).entries
  verdict = judge(entries)
  tab = open_sheet(entries)
  expect are_just(tab, ".clashing", verdict.clashes.map(it => it.cell))
  for clash in verdict.clashes {
    tab.click(square_at(clash.cell))
    why = reason.for_clash(verdict, clash)
    expect explanation(tab)[0].ends_with("clashes in {wording.place(clash.cell)}")
    expect explanation(tab)[1] == wording.objection(clash, why, :flats)
    expect are_just(tab, ".cause", why.causes.map(it => it.cell))
  }
}

test "an objection that rests on the diagonal says so when another clash covers it" {
  tab = open_blank()
  for (row, column, note) in [(1, 1, "C"), (3, 3, "D"), (3, 6, "C")] {
    type_at(tab, row, column, note)
  }

  expect line(tab, 3) == ". . D . . C . . . . . ."
  expect explanation(tab)[1]
    == "Row 3 already has C, on the diagonal. A line uses each pitch only once. "
      + "The diagonal's C belongs in row 3, column 3, where another clash covers it."
}

test "an objection doesn't blame a note that was typed after the clash" {
  tab = open_blank()
  type_keys(tab, "C D")
  type_at(tab, 2, 1, "E")
  type_at(tab, 2, 5, "E")
  tab.click(square(2, 1))
  expect explanation(tab) == [
    "E clashes in row 2, column 1",
    "This cell has to be B♭. From column 2 to column 1, row 1 goes D to C, down 2 semitones. "
      + "Row 2 must do the same, from C to B♭.",
  ]
  expect labels(tab, ".cause") == ["row 1, column 1: C, typed", "row 1, column 2: D, typed"]
}
