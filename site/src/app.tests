// Tests of the page as a whole.
import json
import random
import test_tabs { BrowserTab, css, open_blank_tab, open_tab, wait }
import ./page_helpers {
  Act, enter_passage, explanation, labels, line, open_blank, open_sheet, perform, piano_key,
  saved_sheet, square, square_at, type_at, type_keys,
}
import ./rules/helpers { cell, drawn_sheet, shuffled_row, top_row_entries }
import ./rules/pitch { Pitch }
import ./rules/sheet { Sheet }
import ./rules/signs { all_flat, black_keys }

with test_tabs

test "the example in README.md runs as shown" {
  tab = open_blank()
  type_keys(tab, "E F G Db Gb Eb Ab D B C A")
  expect line(tab, 1).ends_with(" A B♭") and line(tab, 2).starts_with("E♭ E G♭ ")
  tab.click(square(2, 1))
  expect explanation(tab)[1]
    == "From column 2 to column 1, row 1 goes F to E, down 1 semitone. "
      + "Row 2 must do the same, from E to E♭."

  expect tab.is_visible("2 forms fit with") and tab.texts(css(".chosen b")) == ["P4"]
  expect tab.texts(css(".partners li b")) == ["I11", "R4"]
  expect tab.texts("Play P4 with I11") == ["Both"]

  enter_passage(tab, "E F G Db Gb Eb Ab D B C A Bb | (B Bb Ab D) A C G Db E Eb G F")
  expect tab.is_visible("2 statements, 1 fault: 1 slip.")
  expect tab.texts(css(".stretch h3")) == ["P4, whole", "I11, whole"]
  expect tab.texts(css(".slip")) == ["Note 11 is G, and should be G♭."]
}

// All that the page has worked out, with each flat turned into its sharp.
fn results(tab: BrowserTab) -> Text {
  in_sharps(tab.texts(css(".cell, .name, .panel h2, .panel p, .panel li, .panel button")))
}

fn in_sharps(texts: [Text]) -> Text {
  var text = texts.join("|")
  for (flat, sharp) in [("D♭", "C♯"), ("E♭", "D♯"), ("G♭", "F♯"), ("A♭", "G♯"), ("B♭", "A♯")] {
    text = text.replace(flat, sharp)
  }

  text
}

test "a row gives the same results whichever way it's typed and shown" {
  set_time_limit(120s)
  (flats, sharps) = (open_blank(), open_tab("/", browser: "other"))
  sharps.click("Sharps")
  sharps.click("New matrix")
  type_keys(flats, "Cb Bb D Eb G Gb Ab Fb F C Db")
  type_keys(sharps, "B A# D D# G F# G# E E# B# C#")
  expect line(flats, 1) != line(sharps, 1) and results(flats) == results(sharps)

  for tab in [flats, sharps] { tab.press("shift+down") }
  expect results(flats).contains("occurs in") and results(flats) == results(sharps)

  type_at(flats, 7, 2, "Eb")
  type_at(sharps, 7, 2, "D#")
  expect results(flats).contains("clashes") and results(flats) == results(sharps)
}

const sharp_keys = ["B#", "C#", "D", "D#", "E", "E#", "F#", "G", "G#", "A", "A#", "B"]
const flat_keys = ["C", "Db", "D", "Eb", "Fb", "F", "Gb", "G", "Ab", "A", "Bb", "Cb"]

// The acts keep to a corner of the grid, where they bear on each other. Some type a note again.
// `names` has the name to type for each pitch, and has no say in what's drawn.
fn drawn_acts(seed: u32, sheet: Sheet, names: [Str]) -> List<Act> {
  var generator = random.new(seed), acts = List<Act>()
  keys = ["shift+right", "shift+down", "delete", "backspace", "ctrl+z", "ctrl+shift+z", "p"]
  buttons = [
    ".inspector button:nth-child(1)",
    ".inspector button:nth-child(2)",
    ".fragment input",
    "li:last-child .show",
  ]
  for _ in 0..14 {
    (spot, pitch) = (cell(generator.below(3), generator.below(4)), Pitch(generator.below(12)))
    again = sheet.entries[generator.below(sheet.entries.size)]
    acts.push(match generator.below(10) {
      0 => :type_at(spot, "{names[pitch]} ")
      1 | 2 => :type_at(again.cell, "{names[again.pitch]} ")
      3 => :paste_at(spot, "{names[pitch]} {names[(pitch + 1) % 12]}")
      4 => :keys_in(piano_key(pitch), "enter")
      5 => :click(square_at(spot))
      6 => :click_if_shown(css(buttons[generator.below(buttons.size)]))
      else => :keys_in("Matrix", keys[generator.below(keys.size)])
    })
  }

  acts
}

// All that's saved and shown, but for the names, and what the marks, the keys and the buttons say.
fn everything(tab: BrowserTab) -> List<Text> {
  marks = [".typed", ".deduced", ".clashing", ".cause", ".matched", ".cursor", ".would-clash"]
  [
    json.encode(saved_sheet(tab).entries),
    results(tab),
    "undo {not tab.is_disabled("Undo")}, redo {not tab.is_disabled("Redo")}",
  ] + marks.map(mark => "{mark} {in_sharps(tab.texts(css(mark)))}")
}

test "a drawn session goes the same way in flats as in sharps and numbers" {
  set_time_limit(120s)
  seed = u32(each(0..6))
  sheet = if seed % 2 == 0 {
    drawn_sheet(seed)
  } else {
    Sheet().with_entries(top_row_entries(shuffled_row(seed)))
  }

  // Each sheet starts with the names that are typed into it, since renaming is a step for Undo.
  var signs = all_flat
  for key in black_keys { signs = signs.with_sign(key, :sharp) }
  flats = open_sheet(sheet.entries)
  sharps = open_sheet(sheet.entries, browser: "other", signs: signs)
  sharp_acts = drawn_acts(seed, sheet, sharp_keys)
  for turn, flat_act in drawn_acts(seed, sheet, flat_keys) {
    if turn % 3 == 2 { sharps.click("Numbers") }
    perform(flats, flat_act)
    perform(sharps, sharp_acts[turn])
    sharps.click("Sharps")
    expect everything(flats) == everything(sharps)
  }
}

fn piano_names(tab: BrowserTab) -> List<Text> { tab.texts(css(".key")) }

test "a drawn session in mixed signs goes the same way as typed, where just its notes rename" {
  set_time_limit(120s)
  seed = u32(each(6..9))
  sheet = drawn_sheet(seed)
  (flats, typed) = (open_sheet(sheet.entries), open_sheet(sheet.entries, browser: "other"))
  typed.click("As typed")
  sharp_acts = drawn_acts(seed, sheet, sharp_keys)
  for turn, flat_act in drawn_acts(seed, sheet, flat_keys) {
    (act, keys) = if turn % 3 == 2 { (flat_act, flat_keys) } else { (sharp_acts[turn], sharp_keys) }
    var names = piano_names(typed)
    if act is :type_at(_, text) | :paste_at(_, text) {
      for key in black_keys.filter(it => text.words().list().has(keys[it])) {
        names[key] = keys[key].replace("#", "♯").replace("b", "♭")
      }
    }

    for tab in [flats, typed] { perform(tab, act) }
    expect everything(flats) == everything(typed) and saved_sheet(flats) == saved_sheet(typed)
    expect act is :keys_in(_, "ctrl+z" | "ctrl+shift+z") or piano_names(typed) == names
  }
}

test "changing the spelling changes nothing that's saved, selected or found" {
  tab = open_tab("/")
  type_at(tab, 3, 3, "Bb")
  tab.press("shift+right")
  (saved, found) = (tab.stored(:unsent, "sheet"), results(tab))
  tab.click("Numbers")
  expect line(tab, 1) == "10 5 0 11 9 6 1 3 7 8 2 4"
  tab.click(each("Sharps", "As typed"))
  expect saved is not none and tab.stored(:unsent, "sheet") == saved and results(tab) == found
}

test "scattered notes, which leave the most rows to track, are solved and explained" {
  tab = open_blank()
  for (row, note) in [(2, "C"), (4, "C"), (6, "C"), (8, "C"), (10, "C")] {
    type_at(tab, row, row + 1, note)
  }

  type_at(tab, 3, 2, "D")
  tab.click(square(5, 4))
  expect explanation(tab)[0] == "D is deduced in row 5, column 4"
}

test "a grid that's full of clashes still answers" {
  tab = open_blank()
  tab.paste("Matrix", "C C D D E E F F G G A A\n".repeat(12))
  expect labels(tab, ".typed").size + labels(tab, ".clashing").size == 144
  expect explanation(tab)[0] == "A clashes in row 12, column 12"
}

test "a damaged save gives the first example" {
  tab = open_tab("/")
  tab.store(
    each(:local, :unsent),
    "sheet",
    `{"entries":[{"cell":{"row":12,"column":0},"pitch":1}]}`,
  )
  tab.reload()
  expect line(tab, 1).starts_with("B♭ F C")
}

test "the page fits a phone, where notes go in by touch" {
  tab = open_blank_tab()
  tab.add_touch_screen()
  tab.resize(360, 740)
  tab.visit("/")
  expect not tab.overflows_horizontally(css("html"))
  tab.tap("New matrix")
  tab.tap(square(2, 3))
  tab.tap("Enter E♭")
  expect line(tab, 2) == ". . E♭ . . . . . . . . ."
}

test "the real synthesizer plays a pair through without a complaint" {
  tab = open_tab("/")

  // Measuring moves the test to Chromium, which has Web Audio.
  expect tab.bounding_box("Play P10 with I3").width > 0.0
  tab.click("Play P10 with I3")
  wait(3s)
  expect tab.count(css(".cell.sounding")) == 2 and tab.browser_messages().is_empty()
}

test "random use never breaks the page" {
  set_time_limit(120s)
  open_tab("/").run_random_steps(120)
}
