// What's saved, and how tabs share it.
import json
import test_tabs { css, open_tab }
import ../page_helpers {
  line, list_earlier, open_blank, open_example, open_passage, type_at, type_keys,
}
import ../rules/sheet { Sheet }
import ../rules/work { Work }

with test_tabs

// Reloads and crashes.

test "the sheet and the spelling outlast a reload" {
  tab = open_blank()
  type_at(tab, 1, 2, "C Eb")
  tab.click("Sharps")
  tab.reload()
  expect line(tab, 1) == ". C D♯ . . . . . . . . ."
}

test "the choice of P0 outlasts a reload, and goes for the next sheet too" {
  tab = open_tab("/")
  tab.type("Numbering", "P0 is the top row")
  tab.reload()
  expect tab.texts(css(".name.prime"))[..2] == ["P0", "P5"]
  open_example(tab, "Berg, Lyric Suite")
  expect tab.texts(css(".name.prime"))[..2] == ["P0", "P1"]
}

test "the sheet and the shelf outlast a browser that's killed" {
  tab = open_blank()
  type_keys(tab, "C D E")
  tab.click("New matrix")
  type_keys(tab, "F G")

  // A test can't kill the browser, so this takes away all that a crash may lose.
  for key in tab.stored_keys(:local) { tab.store(:local, key, none, is_heard: false) }
  tab.reload()
  expect line(tab, 1) == "F G . . . . . . . . . ."
  list_earlier(tab)
  expect tab.texts(css(".earlier")) == ["3 notes: C D E"]
}

// What earlier versions saved.

test "the work, the shelf and the choice of P0 are stored in the words that they've always had" {
  tab = open_blank()
  type_keys(tab, "F#")
  tab.type("Passage", "C D")
  tab.type("Numbering", "P0 is the top row")
  text = `{"entries":[{"cell":{"row":0,"column":0},"pitch":6}],`
    + `"signs":{"signs":["flat","flat","sharp","flat","flat"]},"passage":"C D"}`
  expect tab.stored(:unsent, "sheet") == text
  tab.click("New matrix")
  expect tab.stored(:unsent, "shelf") == "\{\"sheets\":[{text}]}"
  expect tab.stored(:local, "numbering") == `"from_top_row"`
}

test "a sheet that an earlier version saved is opened, and doesn't come back over later work" {
  tab = open_tab("/")
  tab.store(:local, "sheet", `{"entries":[{"cell":{"row":0,"column":1},"pitch":2}]}`)
  tab.reload()
  type_keys(tab, "C")
  tab.reload()
  expect line(tab, 1) == "C D . . . . . . . . . ."
  tab.click("New matrix")
  tab.reload()
  expect line(tab, 1) == ". . . . . . . . . . . ."
}

test "a sheet and a shelf from before there were passages still open" {
  tab = open_tab("/")
  tab.store(:unsent, "sheet", `{"entries":[{"cell":{"row":0,"column":1},"pitch":2}]}`)
  tab.store(:unsent, "shelf", `{"sheets":[{"entries":[{"cell":{"row":0,"column":0},"pitch":5}]}]}`)
  tab.reload()
  expect line(tab, 1).starts_with(". D .") and tab.value("Passage") == ""
  list_earlier(tab)
  tab.click("1 note: F")
  expect line(tab, 1).starts_with("F . .")
}

// Other tabs.

test "two tabs share one sheet, and neither undoes the other's work" {
  first = open_blank()
  type_at(first, 1, 2, "C")
  second = open_tab("/")
  type_at(second, 1, 3, "D")
  expect first.is_disabled("Undo")
  type_keys(first, "#")
  type_at(first, 1, 4, "E")
  expect line(second, 1) == ". C D E . . . . . . . ."
}

test "a passage and a note from two tabs both stay, though neither tab has heard of the other" {
  tab = open_blank()
  noted = `{"entries":[{"cell":{"row":0,"column":1},"pitch":2}]`
  tab.store(:unsent, "sheet", noted + "}", is_heard: false)
  tab.type("Passage", "F G")
  expect line(tab, 1).starts_with(". D .")
  tab.store(:unsent, "sheet", noted + `,"passage":"F G A"}`, is_heard: false)
  type_at(tab, 1, 1, "C")
  expect line(tab, 1).starts_with("C D .") and tab.value("Passage") == "F G A"
}

test "a key in the box doesn't carry its passage into a sheet that this tab hasn't heard of" {
  theirs = each("", "F G")
  tab = open_passage("C D")
  tab.store(:unsent, "sheet", json.encode(Work(Sheet(), passage: theirs)), is_heard: false)
  tab.press("E")
  expect tab.value("Passage") == theirs
  tab.reload()
  expect tab.value("Passage") == theirs
}

// Saves that fail.

test "typing goes on when the browser's storage is full" {
  tab = open_blank()
  tab.set_storage_full(true)
  type_at(tab, 1, 2, "C Eb")
  expect line(tab, 1) == ". C E♭ . . . . . . . . ."
}

test "work goes on when the storage is full" {
  tab = open_blank()
  tab.set_storage_full(true)
  type_keys(tab, "C D")
  tab.type("Passage", "F G")
  type_at(tab, 1, 3, "E")
  expect line(tab, 1).starts_with("C D E .") and tab.value("Passage") == "F G"
}
