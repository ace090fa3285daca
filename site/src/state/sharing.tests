import test_tabs { css, open_tab }
import ../page_helpers {
  copied, copied_link, labels, line, open_blank, open_in_numbers, open_passage, opus_33a_in_flats,
  opus_33a_keys, square, type_at, type_keys,
}
import ../rules/helpers { in_chords }

with test_tabs

test "a pasted row goes in at the cursor, as one step" {
  tab = open_blank()
  tab.click(square(3, 1))
  tab.paste("Matrix", opus_33a_keys)
  expect line(tab, 3) == opus_33a_in_flats
  expect line(tab, 1) == "C G D D♭ B A♭ E♭ F A B♭ E G♭"
  tab.click("Undo")
  expect labels(tab, ".typed").is_empty()
}

test "a paste that's wrong or too long changes nothing, and says why" {
  tab = open_blank()
  tab.paste("Matrix", "C D H")
  expect tab.is_visible("Nothing was pasted. “H” isn't a note.")
  tab.click(square(1, 2))
  tab.paste("Matrix", opus_33a_keys)
  expect tab.is_visible("Nothing was pasted. It would run off the grid from this cell.")
  expect labels(tab, ".typed").is_empty()
}

test "a copied matrix is a table that can be pasted back" {
  tab = open_tab("/")
  table = copied(tab, "Copy as a table")
  expect table.lines()[1] == "E♭\tB♭\tF\tE\tD\tB\tG♭\tA♭\tC\tD♭\tG\tA"
  tab.click("New matrix")
  tab.paste("Matrix", table)
  expect labels(tab, ".typed").size == 144 and tab.is_visible("2 forms fit with")
}

test "a matrix is copied in the spelling that's shown" {
  (spelling, start) = each(("Sharps", "A♯\tF\tC\t"), ("Numbers", "10\t5\t0\t"))
  tab = open_tab("/")
  tab.click(spelling)
  expect copied(tab, "Copy as a table").starts_with(start)
  expect tab.is_visible("The matrix is copied, ready for a spreadsheet.")
}

test "a link carries the typed notes, clashes and all, to another browser" {
  tab = open_blank()
  type_at(tab, 2, 11, "B B")
  expect copied_link(tab) == "/?notes=1ab1bb"

  friend = open_tab("/?notes=1ab1bb", browser: "friend")
  expect labels(friend, ".clashing") == ["row 2, column 12: B, clashes"]
  friend.click("Undo")
  friend.reload()
  expect line(friend, 1) == opus_33a_in_flats
}

test "a damaged link leaves the sheet alone" {
  tab = open_tab("/?notes=1a")
  expect tab.is_visible("That link is damaged, so your own matrix is shown.")
  expect line(tab, 1).starts_with("B♭ F C")
}

test "a pasted row or column may have A and B for 10 and 11" {
  tab = open_in_numbers()
  tab.paste("Matrix", "0 B 7 8 3 1 2 A 6 5 4 9")
  expect line(tab, 1) == "0 11 7 8 3 1 2 10 6 5 4 9" and labels(tab, ".clashing").is_empty()
  tab.click("New matrix")
  tab.paste("Matrix", "0 B 7 8 3 1 2 A 6 5 4 9".replace(" ", "\n"))
  expect tab.texts(css(".cell[id$='-0']")).join(" ") == "0 11 7 8 3 1 2 10 6 5 4 9"
}

test "a pasted note may have a natural sign, which makes it a name even among numbers" {
  tab = open_blank()
  tab.paste("Matrix", "0 B♮ a♮ E♮")
  expect line(tab, 1) == "C B A E . . . . . . . ."
}

test "a link carries the passage as it was typed, even to someone who has the same matrix" {
  text = each(in_chords, "H & 100% + #passage=?%41\n\t(")
  tab = open_passage(text)
  friend = open_tab(copied_link(tab), browser: "friend")
  expect friend.value("Passage") == text and line(friend, 1) == line(tab, 1)
  expect not friend.address().contains("passage")

  // A link from before there were passages has none.
  friend.visit("/?notes=1ab")
  expect friend.value("Passage") == "" and line(friend, 2) == ". . . . . . . . . . B ."
}

test "keys and pastes in the passage's box change no note, and run no command" {
  tab = open_tab("/")
  tab.paste("Passage", "C D")
  for key in ["space", "e", "p", "?", "backspace", "backspace"] { tab.press_in("Passage", key) }
  expect tab.value("Passage") == "C D e" and tab.is_focused("Passage")
  expect line(tab, 1) == opus_33a_in_flats and tab.is_disabled("Undo")
  expect tab.count(css("dialog, .sounding, .toast")) == 0
}

test "a double sign is refused in a paste and in a passage" {
  tab = open_passage("Bb F C Bbb")
  expect tab.is_visible("Nothing is traced. “Bbb” isn't a note.")
  tab.click("New matrix")
  tab.paste("Matrix", "C F##")
  expect tab.is_visible("Nothing was pasted. “F##” isn't a note.")
  expect labels(tab, ".typed").is_empty()
}

test "a link to the sheet that's shown says nothing, and lists nothing" {
  tab = open_blank()
  type_keys(tab, "C D E")
  tab.visit("/?notes=000012024")
  expect line(tab, 1).starts_with("C D E .") and tab.count(css(".toast")) == 0
  tab.click("Examples")
  expect tab.is_visible("Berg, Lyric Suite") and not tab.is_visible("Your earlier matrices")
}
