// What the keys write.
import test_tabs { css }
import ../page_helpers {
  cursor, line, open_blank, open_in_numbers, opus_33a_in_flats, opus_33a_keys, saved_sheet, square,
  type_at, type_keys,
}

with test_tabs

// Names and separators.

test "typing the top row fills the matrix" {
  tab = open_blank()
  type_keys(tab, opus_33a_keys)
  expect line(tab, 1) == opus_33a_in_flats
  expect line(tab, 2) == "E♭ B♭ F E D B G♭ A♭ C D♭ G A"
  expect line(tab, 12) == "E B G♭ F E♭ C G A D♭ D A♭ B♭"
  expect tab.count(css(".cell.typed")) == 12 and tab.count(css(".cell.deduced")) == 132
}

test "a deduced note goes when an entry that forced it is cleared" {
  tab = open_blank()
  type_at(tab, 3, 6, "C Eb")
  type_at(tab, 9, 6, "G")
  expect line(tab, 9) == ". . . . . G B♭ . . . . ."
  tab.click(square(3, 7))
  tab.press("delete")
  expect line(tab, 9) == ". . . . . G . . . . . ."
}

test "a small b flattens the note before it, unless a space comes between" {
  tab = open_blank()
  type_at(tab, 1, 2, "abBba bf#1")
  expect line(tab, 1) == ". A♭ B♭ A B G♭ D♭ . . . . ."
}

test "other keys write nothing, and a spare space skips a cell" {
  tab = open_blank()
  type_at(tab, 1, 2, "#xC  D")
  tab.press("ctrl+f")
  expect line(tab, 1) == ". C . D . . . . . . . ."
}

test "commas separate notes, with or without a space" {
  tab = open_blank()
  type_at(tab, 1, 2, "c, a,b, d")
  expect line(tab, 1) == ". C A B D . . . . . . ."
}

// Numbers.

test "numbers of one or two digits are notes too" {
  tab = open_blank()
  type_at(tab, 1, 2, "0 1 11 1023")
  expect line(tab, 1) == ". C D♭ B B♭ D E♭ . . . . ."
}

test "a row is typed as textbooks print it, whichever spelling is chosen" {
  set_time_limit(120s)
  keys = each("0 e 7 8 3 1 2 t 6 5 4 9", "0e78312t6549", "0 B 7 8 3 1 2 A 6 5 4 9")
  tab = open_blank()
  tab.click(each("Sharps", "Flats", "Numbers"))
  type_keys(tab, keys)
  tab.click("Numbers")
  expect line(tab, 1) == "0 11 7 8 3 1 2 10 6 5 4 9" and tab.count(css(".clashing")) == 0
  expect tab.texts(css(".partners li b")) == ["I5", "R0"]
}

test "a letter is a number only after a number" {
  (keys, start) = each(("C D e A", "0 2 4 9 ."), ("0 t e", "0 10 11 ."), ("0 C# e", "0 1 4 ."))
  tab = open_in_numbers()
  type_keys(tab, keys)
  expect line(tab, 1).starts_with(start)
}

test "a letter with a sign is a note's name even among numbers, and is one step for Undo" {
  tab = open_in_numbers()
  type_keys(tab, "0 eb 2 Ab")
  expect line(tab, 1) == "0 3 2 8 . . . . . . . ."
  tab.click("Undo")
  expect line(tab, 1) == "0 3 2 . . . . . . . . ."
}

// Double signs.

const double_sign_warning =
  "Double sharps and flats aren't read. Retype that note by a simpler name."

test "a double sign enters nothing, and the page says so" {
  set_time_limit(120s)
  (keys, start, is_double) = each(
    ("C F##", "C G♭ .", true),
    ("C Fx", "C F .", true),
    ("C Ebb", "C E♭ .", true),
    ("C EbB", "C E♭ B .", false),
    ("C Eb b", "C E♭ B .", false),
  )
  tab = open_blank()
  type_keys(tab, keys)
  expect line(tab, 1).starts_with(start) and tab.is_visible(double_sign_warning) == is_double
}

test "a note stays open after a refused x, and is still one step for Undo" {
  tab = open_blank()
  type_keys(tab, "C Bxb")
  expect line(tab, 1).starts_with("C B♭ .") and tab.is_visible(double_sign_warning)
  tab.press("ctrl+z")
  expect line(tab, 1) == "C . . . . . . . . . . ."
}

test "after a letter and a sign, no further sign enters anything, and there's one warning" {
  set_time_limit(120s)
  (opening, first) = each(("E", "b"), ("f", "#"), ("b", "b"), ("0 a", "♭"), ("B", "♮"), ("G", "♯"))
  tab = open_blank()
  for row, second in ["#", "b", "♯", "♭", "♮", "x"] {
    type_at(tab, row + 1, 1, opening + first)
    before = (saved_sheet(tab), cursor(tab))
    expect tab.count(css(".toast")) == 0

    // The key is held down, and a space after it still skips no cell.
    type_keys(tab, "{second}{second}{second} ")
    expect (saved_sheet(tab), cursor(tab)) == before
    expect tab.count(css(".toast")) == 1 and tab.is_visible(double_sign_warning)
    tab.click("Dismiss")
  }
}

test "an x is warned of just if it's straight after a note's letter, and never enters anything" {
  tab = open_blank()
  (others, letters) = (["", "5", "t", "C ", "C,"], ["c", "0 e", "F"])
  for row, keys in others[..] + letters {
    type_at(tab, row + 1, 1, keys)
    before = saved_sheet(tab)
    tab.press(if keys == "F" { "X" } else { "x" })
    expect saved_sheet(tab) == before and tab.is_visible(double_sign_warning) == letters.has(keys)
    if letters.has(keys) { tab.click("Dismiss") }
  }
}
