// Tests of the page as a whole.
import test_tabs { BrowserTab, css, open_blank_tab, open_tab, wait }
import ./page_helpers { explanation, labels, line, open_blank, square, type_at, type_keys }

with test_tabs

// All that the page has worked out, with each flat turned into its sharp.
fn results(tab: BrowserTab) -> Text {
  var text = tab.texts(css(".cell, .name, .panel h2, .panel p, .panel li")).join("|")
  for (flat, sharp) in [("D♭", "C♯"), ("E♭", "D♯"), ("G♭", "F♯"), ("A♭", "G♯"), ("B♭", "A♯")] {
    text = text.replace(flat, sharp)
  }

  text
}

test "a row gives the same results whichever way it's typed and shown" {
  set_time_limit(120s)
  (flats, sharps) = (open_blank(), open_tab("/", browser: "other"))
  sharps.click("Sharps")
  sharps.click("New matrix")
  type_keys(flats, "Cb Bb D Eb G Gb Ab Fb F C Db")
  type_keys(sharps, "B A# D D# G F# G# E E# B# C#")
  expect line(flats, 1) != line(sharps, 1) and results(flats) == results(sharps)

  for tab in [flats, sharps] { tab.press("shift+down") }
  expect results(flats).contains("occurs in") and results(flats) == results(sharps)

  type_at(flats, 7, 2, "Eb")
  type_at(sharps, 7, 2, "D#")
  expect results(flats).contains("clashes") and results(flats) == results(sharps)
}

test "changing the spelling changes nothing that's saved, selected or found" {
  tab = open_tab("/")
  type_at(tab, 3, 3, "Bb")
  tab.press("shift+right")
  (saved, found) = (tab.stored(:local, "sheet"), results(tab))
  tab.click("Numbers")
  expect line(tab, 1) == "10 5 0 11 9 6 1 3 7 8 2 4"
  tab.click("Sharps")
  expect saved is not none and tab.stored(:local, "sheet") == saved and results(tab) == found
}

test "scattered notes, which leave the most rows to track, are solved and explained" {
  tab = open_blank()
  for (row, note) in [(2, "C"), (4, "C"), (6, "C"), (8, "C"), (10, "C")] {
    type_at(tab, row, row + 1, note)
  }

  type_at(tab, 3, 2, "D")
  tab.click(square(5, 4))
  expect explanation(tab)[0] == "D is deduced in row 5, column 4"
}

test "a grid that's full of clashes still answers" {
  tab = open_blank()
  tab.paste("Matrix", "C C D D E E F F G G A A\n".repeat(12))
  expect labels(tab, ".typed").size + labels(tab, ".clashing").size == 144
  expect explanation(tab)[0] == "A clashes in row 12, column 12"
}

test "a damaged save gives the first example" {
  tab = open_tab("/")
  tab.store(:local, "sheet", `{"entries":[{"cell":{"row":12,"column":0},"pitch":1}]}`)
  tab.reload()
  expect line(tab, 1).starts_with("B♭ F C")
}

test "the page fits a phone, where notes go in by touch" {
  tab = open_blank_tab()
  tab.add_touch_screen()
  tab.resize(360, 740)
  tab.visit("/")
  expect not tab.overflows_horizontally(css("html"))
  tab.tap("New matrix")
  tab.tap(square(2, 3))
  tab.tap("Enter E♭")
  expect line(tab, 2) == ". . E♭ . . . . . . . . ."
}

test "the real synthesizer plays a pair through without a complaint" {
  tab = open_tab("/")

  // Measuring moves the test to Chromium, which has Web Audio.
  expect tab.bounding_box("Play P10 with I3").width > 0.0
  tab.click("Play P10 with I3")
  wait(3s)
  expect tab.count(css(".cell.sounding")) == 2 and tab.browser_messages().is_empty()
}

test "random use never breaks the page" {
  set_time_limit(120s)
  open_tab("/").run_random_steps(120)
}
