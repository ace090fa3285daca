import test_tabs { BrowserTab, css, open_blank_tab, open_tab, wait }
import ../page_helpers {
  are_just, copied_link, enter_passage, line, list_earlier, open_example, open_passage,
  opus_33a_in_flats, opus_33a_keys, square,
}
import ../rules/helpers {
  cell, in_chords, overlapping, sharing_five, sharing_six, with_extra, with_slips, with_strays,
}

with test_tabs

fn status(tab: BrowserTab) -> Text { tab.texts(css("#passage-status p")).join(" ") }

fn headings(tab: BrowserTab) -> List<Text> { tab.texts(css(".stretch h3")) }

fn slips(tab: BrowserTab) -> List<Text> { tab.texts(css(".slip")) }

// The names, order numbers or remarks in one stretch, which is counted from 1.
fn in_stretch(tab: BrowserTab, number: Int, selector: Str) -> Text {
  tab.texts(css(".stretch:nth-child({number}) .label {selector}")).join(" ")
}

fn click_stretch(tab: BrowserTab, number: Int) {
  tab.click(css(".stretch:nth-child({number}) button"))
}

test "chords are numbered, and the forms' names follow the choice of P0" {
  tab = open_passage(in_chords)
  expect status(tab) == "2 statements, no fault." and headings(tab) == ["P10, whole", "RI3, whole"]
  expect in_stretch(tab, 1, "b").starts_with("B C F B♭ ") and tab.count(css(".chord")) == 6
  expect in_stretch(tab, 1, "span").starts_with("4 3 2 1 ")
  tab.type("Numbering", "P0 is the top row")
  expect headings(tab) == ["P0, whole", "RI5, whole"]
}

test "a click on a statement selects its cells, and lists its form's partners" {
  tab = open_passage(in_chords)
  click_stretch(tab, 2)
  expect are_just(tab, "[aria-selected=true]", List.filled_by(12, row => cell(row, 7)))
  expect tab.attribute(css(".loop.selected"), "transform") == "translate(7 11) rotate(270 0.5 0.5)"
  expect tab.texts(css(".chosen b")) == ["RI3"]
    and tab.texts(css(".partners li b")) == ["I3", "R10"]
  expect tab.texts(css(".stretch.selected h3")) == ["RI3, whole"] and tab.is_focused("Matrix")
}

test "each slip says what it should have been, in the chosen spelling" {
  tab = open_passage(with_slips)
  expect slips(tab) == [
    "Note 8 is D, and should be E♭.",
    "Note 5, E, is missing.",
    "Notes 5 and 6 are swapped, and should be E♭ and then D♭.",
  ]

  for (spelling, wrong, notes) in [
    ("Flats", "Note 8 is D, and should be E♭.", "B♭ F C B A G♭ D♭ D G A♭ D E"),
    ("Sharps", "Note 8 is D, and should be D♯.", "A♯ F C B A F♯ C♯ D G G♯ D E"),
    ("Numbers", "Note 8 is 2, and should be 3.", "10 5 0 11 9 6 1 2 7 8 2 4"),
  ] {
    tab.click(spelling)
    expect status(tab) == "3 statements, 3 faults: 3 slips."
    expect headings(tab) == ["P10, whole", "I3, whole", "R10, whole"]
    expect tab.texts(css(".label small")) == ["wrong", "missing", "swapped", "swapped"]
    expect slips(tab)[0] == wrong and in_stretch(tab, 1, "b") == notes
  }
}

test "a repeat has its note's number, and a chord may span two forms" {
  tab = open_passage(with_extra)
  expect status(tab) == "1 statement, 1 fault: 1 slip." and headings(tab) == ["P10, whole"]
  expect slips(tab) == ["There's an extra A♭ after note 5."]
  expect in_stretch(tab, 1, "span") == "1 2 2 3 4 5 6 7 8 9 10 11 12"
  enter_passage(tab, "(t 5 0 e) 9 6 1 3 | 7 8 2 4")
  expect status(tab) == "1 statement, no fault." and headings(tab) == ["P10, whole"]
  enter_passage(tab, "Bb F C B A F# C# D# G Ab D (E Eb Ab) Db D E G C Bb Gb F B A")
  expect status(tab) == "2 statements, no fault." and headings(tab) == ["P10, whole", "I3, whole"]
}

test "strays and incomplete statements are faults" {
  tab = open_passage(with_strays)
  expect status(tab) == "2 statements, 4 faults: 2 strays and 2 incomplete statements."
  expect headings(tab)
    == ["P10, notes 3–7, incomplete", "In no statement", "I3, notes 1–6, incomplete"]
  expect in_stretch(tab, 2, "b") == "C E" and in_stretch(tab, 2, "small") == "stray stray"
  click_stretch(tab, 1)
  expect are_just(tab, "[aria-selected=true]", List.filled_by(5, at => cell(0, 2 + at)))
  enter_passage(tab, "C D E F G A B")
  expect status(tab) == "0 statements, 7 faults: 7 strays."
}

test "Webern's forms share their ends, and each has two names" {
  tab = open_tab("/")
  open_example(tab, "Webern, String Quartet Op. 28")
  enter_passage(tab, overlapping)
  expect status(tab) == "2 statements, no fault."
  expect headings(tab) == ["P10, whole RI7 fits just as well.", "P6, whole RI3 fits just as well."]
  expect tab.texts(css("[data-remark=shared] b")).join(" ") == "G♭ F A♭ G G♭ F A♭ G"
  expect tab.texts(css("[data-remark=shared] span")).join(" ") == "9 10 11 12 1 2 3 4"
  expect tab.is_visible("Its notes 1–4 are also notes 9–12 of the form before.")
}

test "two forms share a whole chord of five or six, which is numbered in both" {
  tab = open_passage(sharing_six)
  expect status(tab) == "2 statements, no fault." and headings(tab) == ["P10, whole", "I3, whole"]
  expect in_stretch(tab, 1, "span") == "1 2 3 4 5 6 7 8 9 10 11 12 8 10 7 11 12 9"
  expect in_stretch(tab, 2, "span") == "3 1 6 2 4 5 1 2 3 4 5 6 7 8 9 10 11 12"
  expect tab.is_visible("Its notes 1–6 are also notes 7–12 of the form before.")
  enter_passage(tab, sharing_five)
  expect status(tab) == "2 statements, no fault." and headings(tab) == ["P10, whole", "R10, whole"]
  expect tab.texts(css("[data-remark=shared] span")).join(" ") == "8 9 10 11 12 5 4 3 2 1"
  expect tab.is_visible("Its notes 1–5 are also notes 8–12 of the form before.")
}

test "a passage that's refused says why, keeps its text, and leaves the matrix alone" {
  set_time_limit(5m)
  tab = open_passage(opus_33a_keys)
  expect headings(tab) == ["P10, whole"]
  for (text, reason) in [
    (Text("Bb F H"), "“H” isn't a note."),
    (Text("Bb (F C"), "A bracket is opened and never closed."),
    (Text("(C D E F G A B)"), "A chord has 7 pitches, and may have only 6."),
    ("{opus_33a_keys} ".repeat(20) + "Bb", "The passage has more than 240 notes."),
  ] {
    enter_passage(tab, text)
    expect status(tab) == "Nothing is traced. {reason}" and headings(tab).is_empty()
    expect tab.value("Passage") == text and line(tab, 1) == opus_33a_in_flats
  }

  enter_passage(tab, " | ")
  expect status(tab) == "" and headings(tab).is_empty() and tab.is_disabled("Undo")
}

test "a passage of 240 notes is traced" {
  set_time_limit(5m)
  tab = open_passage("{opus_33a_keys} ".repeat(20))
  expect status(tab) == "20 statements, no fault."
  expect headings(tab) == List.filled(20, Text("P10, whole"))
}

test "the trace goes while the row is unfinished, and comes back with Undo" {
  tab = open_passage(with_slips)
  for column in [11, 12] {
    tab.click(square(1, column))
    tab.press("delete")
  }

  expect status(tab) == "Tracing a passage needs a finished row." and headings(tab).is_empty()
  expect tab.value("Passage") == with_slips
  enter_passage(tab, "{with_slips} Bb")
  tab.click("Undo")
  wait(50ms)
  expect headings(tab) == ["P10, whole", "I3, whole", "R10, whole"]
  expect tab.value("Passage") == "{with_slips} Bb"
}

test "the trace follows a change to the row, and is never that of the row before" {
  tab = open_passage(opus_33a_keys)
  tab.click(square(1, 11))
  tab.paste("Matrix", "E D")
  expect status(tab) != "1 statement, no fault."
  wait(50ms)
  expect slips(tab) == ["Notes 11 and 12 are swapped, and should be E and then D."]
}

test "a trace comes back after a reload, from a link and from the earlier matrices" {
  tab = open_passage(in_chords)
  tab.reload()
  friend = open_tab(copied_link(tab), browser: "friend")
  wait(50ms)
  expect [tab, friend].all(it => headings(it) == ["P10, whole", "RI3, whole"])
  open_example(tab, "Schoenberg, Suite Op. 25")
  expect tab.value("Passage") == "" and headings(tab).is_empty()
  list_earlier(tab)
  tab.click(css(".earlier:first-child"))
  wait(50ms)
  expect tab.value("Passage") == in_chords and headings(tab) == ["P10, whole", "RI3, whole"]
}

test "a trace fits a phone, and is printed" {
  tab = open_blank_tab()
  tab.resize(320, 740)
  tab.visit("/")
  enter_passage(tab, "{with_slips} (C D E F G A C D E F G A) {in_chords} {sharing_six}")
  expect not tab.overflows_horizontally(css("html")) and headings(tab).size > 5
  expect tab.bounding_boxes(css(".label b")).all(box => box.width >= 24.0)
  tab.set_printing(true)
  expect tab.is_visible("Note 5, E, is missing.") and tab.is_visible("I3, whole")
  expect not tab.is_visible("Play the passage")
}

test "dots only separate notes, though in a paste into the grid they skip a cell" {
  tab = open_tab("/")
  for text in [
    Text("{opus_33a_keys}."),
    "(Bb.F) C B ... A F#.C# D# G Ab D E",
    "t.5.0.e.9.6.1.3.7.8.2.4",
  ] {
    enter_passage(tab, text)
    expect status(tab) == "1 statement, no fault." and headings(tab) == ["P10, whole"]
  }

  tab.click("New matrix")
  tab.paste("Matrix", "C . D")
  expect line(tab, 1).starts_with("C . D .")
}
