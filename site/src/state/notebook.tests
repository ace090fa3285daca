// How the page's Undo and the passage's own keep out of each other's way.
import test_tabs
import ../page_helpers {
  Arrival, arrive, line, list_earlier, open_blank, open_example, open_passage, open_sheet,
  opus_33a_in_flats, type_at, type_keys,
}
import ../rules/helpers { drawn_sheet }

with test_tabs

// The page's Undo.

test "undoing or redoing a note leaves the passage alone, and so does a note's second key" {
  tab = open_blank()
  type_at(tab, 1, 1, "C")
  tab.type("Passage", "F G")
  type_at(tab, 1, 2, "Eb")
  expect line(tab, 1).starts_with("C E♭ .") and tab.value("Passage") == "F G"
  tab.click("Undo")
  expect line(tab, 1).starts_with("C . .") and tab.value("Passage") == "F G"
  tab.type("Passage", "F G A")
  tab.click("Redo")
  expect line(tab, 1).starts_with("C E♭ .") and tab.value("Passage") == "F G A"
}

test "undoing a new matrix brings back the old passage, and loses neither" {
  tab = open_passage("C D")
  tab.click("New matrix")
  tab.type("Passage", "F G")
  tab.click("Undo")
  expect line(tab, 1) == opus_33a_in_flats and tab.value("Passage") == "C D"
  tab.click("Redo")
  expect line(tab, 1).starts_with(". .") and tab.value("Passage") == "F G"
  tab.click("Undo")
  tab.press_in("Matrix", "delete")
  list_earlier(tab)
  tab.click("0 notes and a passage")
  expect tab.value("Passage") == "F G"
}

test "Ctrl+Y in the grid is the page's Redo, and not the box's" {
  tab = open_passage("C D E F")
  tab.press("ctrl+z")
  tab.click("New matrix")
  for key in ["G", "ctrl+z", "ctrl+y"] { tab.press(key) }
  expect line(tab, 1).starts_with("G .") and tab.value("Passage") == ""
}

// The box's Undo, which starts afresh with each sheet.

test "the box's Undo outlasts an edit in the grid, and its Undo and Redo" {
  tab = open_passage("C")
  for key in ["G", "ctrl+z", "ctrl+y"] { tab.press_in("Matrix", key) }
  tab.press_in("Passage", "ctrl+z")
  expect line(tab, 1).starts_with("G F") and tab.value("Passage") == ""
}

test "Undo in the passage's box doesn't bring in another sheet's passage" {
  tab = open_passage("Bb F C B A F#")
  open_example(tab, "Schoenberg, Suite Op. 25")
  tab.type("Passage", "E F G Db")
  for key in ["ctrl+a", "backspace"] { tab.press(key) }
  list_earlier(tab)
  tab.click("12 notes and a passage: {opus_33a_in_flats}")
  tab.click("Passage")
  tab.press("ctrl+z")
  expect tab.value("Passage") == "Bb F C B A F#"

  // Fresh typing can still be undone and redone.
  for redo in ["ctrl+shift+z", "ctrl+y"] {
    for key in ["end", "x", "ctrl+z"] { tab.press(key) }
    expect tab.value("Passage") == "Bb F C B A F#"
    tab.press(redo)
    expect tab.value("Passage") == "Bb F C B A F#x"
    tab.press("ctrl+z")
  }

  tab.reload()
  expect tab.value("Passage") == "Bb F C B A F#"
}

test "however a sheet arrives, no Undo or Redo in the box reaches the typing from before it" {
  set_time_limit(120s)
  arrival = each(Arrival.all)
  tab = open_sheet(drawn_sheet(0).entries)
  tab.click("New matrix")
  if arrival == :redo { tab.click("Undo") }

  // This leaves the box empty, with a step to undo or one to redo.
  tab.click("Passage")
  for key in each("C ctrl+a backspace", "C ctrl+z").words() { tab.press(key) }
  expect tab.value("Passage") == ""
  arrive(tab, arrival)
  for key in ["ctrl+y", "ctrl+z", "ctrl+z", "ctrl+z", "ctrl+shift+z", "ctrl+y"] {
    tab.press_in("Passage", key)
    expect tab.value("Passage") == ""
  }
}

test "typing goes on at the end of the box after another tab has changed the sheet" {
  tab = open_passage("C D")
  tab.store(:unsent, "sheet", `{"entries":[],"passage":"F G"}`)
  type_keys(tab, " A")
  expect tab.value("Passage") == "F G A" and line(tab, 1).starts_with(". .")

  // This tab hears of this one only as it saves the first key.
  tab.store(:unsent, "sheet", `{"entries":[],"passage":"F G A "}`, is_heard: false)
  type_keys(tab, " B")
  expect tab.value("Passage") == "F G A B" and line(tab, 1).starts_with(". .")
}
