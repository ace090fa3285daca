import test_tabs { BrowserTab, css }
import ../page_helpers { cursor, explanation, labels, open_blank, square, type_at, type_keys }

with test_tabs

fn notice(tab: BrowserTab) -> List<Text> { tab.texts(css(".clash-notice p")) }

test "while a clash stands, a deduced note and an open cell are explained beside a notice" {
  tab = open_blank()
  type_keys(tab, "C D E C")
  expect explanation(tab)[0] == "C clashes in row 1, column 4"

  tab.click(square(2, 1))
  expect explanation(tab) == [
    "B♭ is deduced in row 2, column 1",
    "From column 2 to column 1, row 1 goes D to C, down 2 semitones. "
      + "Row 2 must do the same, from C to B♭.",
  ]
  expect labels(tab, ".cause") == ["row 1, column 1: C, typed", "row 1, column 2: D, typed"]
  expect notice(tab) == ["A clash stands in row 1, column 4."]

  tab.click(square(1, 8))
  expect explanation(tab)[1] == "It could be D♭, E♭, F, G♭, G, A♭, A, B♭ or B."
  expect notice(tab) == ["A clash stands in row 1, column 4."]
}

test "the notice's button and a new note each bring the clash back, and clearing it ends both" {
  tab = open_blank()
  type_keys(tab, "C D E C")
  tab.click(square(1, 8))
  tab.click("Go to the clash")
  expect cursor(tab) == "row 1, column 4: C, clashes"
  expect explanation(tab)[0] == "C clashes in row 1, column 4"
  expect tab.texts(css(".inspector button")) == ["Clear this C", "Keep it, and clear 1 other note"]

  type_at(tab, 1, 6, "F")
  expect explanation(tab)[0] == "C clashes in row 1, column 4"
  tab.click("Clear this C")
  expect tab.count(css(".clashing")) == 0 and notice(tab).is_empty()
}
