// What makes a step for Undo and Redo.
import test_tabs
import ../page_helpers { labels, line, open_blank, type_at, type_keys }

with test_tabs

test "a note and its accidental are one step for Undo" {
  tab = open_blank()
  type_at(tab, 1, 2, "C Eb")
  tab.click("Undo")
  expect line(tab, 1) == ". C . . . . . . . . . ."
  tab.click("Redo")
  expect line(tab, 1) == ". C E♭ . . . . . . . . ." and tab.is_disabled("Redo")
}

test "a note that's typed again, by its name or its number, leaves Undo and Redo as they were" {
  tab = open_blank()
  type_at(tab, 1, 2, "Eb G")
  tab.click("Undo")
  type_at(tab, 1, 2, each("Eb", "3"))
  tab.click("Redo")
  expect line(tab, 1) == ". E♭ G . . . . . . . . ." and tab.is_disabled("Redo")
  for _ in 0..2 { tab.click("Undo") }
  expect line(tab, 1) == ". . . . . . . . . . . ."
}

test "a note that's typed again with the other sign is one step, and keeps its age" {
  tab = open_blank()
  type_at(tab, 1, 2, "Eb Eb")
  type_at(tab, 1, 2, "D#")
  expect labels(tab, ".clashing") == ["row 1, column 3: E♭, clashes"]
  tab.click("Undo")
  expect line(tab, 1) == ". E♭ E♭ . . . . . . . . ."
  tab.click("Undo")
  expect line(tab, 1) == ". E♭ . . . . . . . . . ."
}

test "Redo's key, with nothing to redo, doesn't split a note from its sign" {
  tab = open_blank()
  type_at(tab, 1, 2, "E")
  tab.press("ctrl+shift+z")
  type_keys(tab, "b")
  tab.click("Undo")
  expect line(tab, 1) == ". . . . . . . . . . . ."
}

test "a key that edits nothing leaves no trace in the history, even in the middle of a note" {
  set_time_limit(120s)
  (note, key) = (each("Bb", "A#", "10"), each("ctrl+shift+z", "x", "ctrl+c", "p"))
  tab = open_blank()
  type_at(tab, 1, 2, "{note} G")
  tab.click("Undo")
  type_at(tab, 1, 2, note[..1])
  tab.press(key)
  type_keys(tab, note[1..])
  expect not tab.is_disabled("Redo")
  tab.click("Undo")
  expect line(tab, 1) == ". . . . . . . . . . . ."
}

test "an accidental doesn't bring back a note that was undone" {
  tab = open_blank()
  type_at(tab, 1, 2, "C D")
  tab.click("Undo")
  tab.press_in("Matrix", "#")
  expect line(tab, 1) == ". C . . . . . . . . . ."
}

test "a new note ends the steps for Redo, by its key too" {
  tab = open_blank()
  type_at(tab, 1, 2, "C D")
  tab.click("Undo")
  type_keys(tab, "F#")
  tab.press("ctrl+shift+z")
  expect line(tab, 1) == ". C G♭ . . . . . . . . ." and tab.is_disabled("Redo")
}
