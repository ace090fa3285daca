// Tests of the choice "As typed", through the whole page.
import test_tabs { BrowserTab, css, open_blank_tab, open_tab }
import ./page_helpers {
  copied, copied_link, enter_passage, explanation, line, list_earlier, open_blank, open_example,
  opus_33a_in_flats, square, type_at, type_keys,
}

with test_tabs

const mixed_row = "B♭ F C B A F♯ C♯ D♯ G A♭ D E"

fn as_typed(take tab: BrowserTab) -> BrowserTab {
  tab.click("As typed")
  tab
}

// The sheet has C, F♯ and E♭, which were typed while Flats was showing.
fn open_three_notes() -> BrowserTab {
  tab = open_blank()
  type_at(tab, 1, 1, "C F# Eb")
  expect corner(tab)[0] == "C G♭ E♭"
  as_typed(tab)
}

// How the first three rows begin.
fn corner(tab: BrowserTab) -> List<Text> {
  [1, 2, 3].map(row => line(tab, row).words().list()[..3].join(" "))
}

fn black_keys(tab: BrowserTab) -> Text { tab.texts(css(".key.black")).join(" ") }

// The letter that each note of the treble staff sits on, with its sign.
fn staff(tab: BrowserTab) -> Text {
  notes = List.filled_by(12, step => {
    note = ".score .upper .note:nth-of-type({step + 2})"
    place = tab.attribute(css(note), "transform") else panic("no such note")
    height = place.words().list()[1].replace(")", "").to_int() else panic("no height")
    ["C", "D", "E", "F", "G", "A", "B"][(40 - height) / 4] + tab.texts(css("{note} text")).join("")
  })

  notes.join(" ")
}

test "Op. 33a is named, engraved and copied as its score has it" {
  tab = open_tab("/")
  expect tab.texts(css(".segmented button")) == ["Sharps", "Flats", "Numbers", "As typed"]
  expect tab.texts(css(".segmented [aria-pressed=true]")) == ["Flats"]
  tab.click("As typed")
  rows = [mixed_row, "D♯ B♭ F E D B F♯ A♭ C C♯ G A"]
  expect [line(tab, 1), line(tab, 2)] == rows
  expect copied(tab, "Copy as a table").replace("\t", " ").lines()[..2] == rows
  expect black_keys(tab) == "C♯ D♯ F♯ A♭ B♭" and tab.is_visible("Enter F♯")
  expect staff(tab) == "B♭ F C B♮ A F♯ C♯ D♯ G A♭ D♮ E"
  tab.click("Flats")
  expect line(tab, 1) == opus_33a_in_flats
}

type Card = deduction | fragment | clash | open_cell

test "no card, label or picture has a black key's other name" {
  tab = as_typed(open_tab("/"))
  enter_passage(tab, "A# F C B A Gb Db D G G# D E")
  match each(Card.all) {
    :deduction => tab.click(square(2, 7))
    :fragment => for key in ["end", "shift+home"] { tab.press_in("Matrix", key) }
    :clash => type_at(tab, 2, 2, "6")
    :open_cell => {
      for column in 5..=10 {
        tab.click(square(1, column))
        tab.press("delete")
      }
    }
  }

  shown = tab.screen() + tab.texts(css("main")).join("") + tab.name_of(square(2, 1))
  expect ["D♭", "E♭", "G♭", "G♯", "A♯"].all(name => not shown.contains(name))
  expect tab.texts(css(".panel:first-child")).join("").contains("F♯")
}

test "notes are named as they were typed, whichever choice was showing" {
  expect corner(open_three_notes()) == ["C F♯ E♭", "F♯ C A", "A E♭ C"]
}

test "a note is renamed by typing it again, as one step for Undo" {
  tab = open_three_notes()
  type_at(tab, 1, 2, "Gb")
  expect corner(tab)[..2] == ["C G♭ E♭", "G♭ C A"]
  tab.click("Undo")
  expect corner(tab)[..2] == ["C F♯ E♭", "F♯ C A"]
  tab.click("Redo")
  expect corner(tab)[..2] == ["C G♭ E♭", "G♭ C A"]
}

test "clearing, a number, the piano and finishing at random rename nothing" {
  tab = open_three_notes()
  for way in ["number", "piano"] {
    tab.click(square(1, 2))
    tab.press("delete")
    expect corner(tab)[0] == "C . E♭"
    if way == "number" { type_keys(tab, "6") } else { tab.click("Enter F♯") }
    expect corner(tab)[0] == "C F♯ E♭"
  }

  tab.click("Finish it at random")
  expect black_keys(tab) == "D♭ E♭ F♯ A♭ B♭"
}

test "a paste names the black keys, and not the white ones" {
  tab = as_typed(open_blank())
  tab.paste("Matrix", "C Cb G#")
  expect corner(tab) == ["C B G♯", "D♭ C A", "E E♭ C"]
  tab.paste("Matrix", "C# Ab H")
  expect black_keys(tab) == "D♭ E♭ G♭ G♯ B♭"
  tab.click("Undo")
  expect black_keys(tab) == "D♭ E♭ G♭ A♭ B♭"
}

test "a note that clashes names its key, and settling the clash renames nothing" {
  tab = open_three_notes()
  type_keys(tab, " D#")
  expect explanation(tab)[..2] == [
    "D♯ clashes in row 1, column 4",
    "Row 1 already has D♯, in column 3. A line uses each pitch only once.",
  ]

  tab.click(each("Clear this D♯", "Keep it, and clear 1 other note"))
  expect black_keys(tab) == "D♭ D♯ F♯ A♭ B♭"
}

test "a passage is shown in the sheet's names, and renames nothing" {
  tab = as_typed(open_tab("/"))
  enter_passage(tab, "Bb F C B A Gb Db D G Ab D E")
  expect tab.texts(css(".stretch h3")) == ["P10, whole"]
  expect tab.texts(css(".label b")).join(" ") == "B♭ F C B A F♯ C♯ D G A♭ D E"
  expect tab.texts(css(".slip")) == ["Note 8 is D, and should be D♯."] and line(tab, 1) == mixed_row
}

test "the names go with their sheet through a reload, a link and the earlier matrices" {
  tab = open_three_notes()
  tab.reload()
  expect corner(tab)[0] == "C F♯ E♭"
  friend = open_tab(copied_link(tab), browser: "friend")
  expect corner(friend)[0] == "C G♭ E♭" and corner(as_typed(friend))[0] == "C F♯ E♭"

  open_example(tab, "Schoenberg, Suite Op. 25")
  expect line(tab, 1) == "E F G D♭ G♭ E♭ A♭ D B C A B♭"
  list_earlier(tab)
  tab.click("3 notes: C F♯ E♭")
  expect corner(tab)[0] == "C F♯ E♭"
}

test "a new matrix, an old link and an old saved sheet start with flats" {
  tab = open_three_notes()
  tab.click("New matrix")
  expect black_keys(tab) == "D♭ E♭ G♭ A♭ B♭"
  tab.click("Undo")
  expect corner(tab)[0] == "C F♯ E♭"
  tab.visit("/?notes=000016")
  expect corner(tab)[0] == "C G♭ ."

  old_sheet = `{"entries":[{"cell":{"row":0,"column":1},"pitch":1}],"passage":"C#"}`
  tab.store(:unsent, "sheet", old_sheet)
  tab.store(:unsent, "shelf", "\{\"sheets\":[{old_sheet}]}")
  tab.reload()
  expect corner(tab)[0] == ". D♭ ."
  type_at(tab, 1, 2, "C#")
  list_earlier(tab)
  expect tab.texts(css(".earlier")) == ["1 note and a passage: D♭"]
}

test "an example that's only been renamed is kept among the earlier matrices" {
  tab = as_typed(open_tab("/"))
  type_keys(tab, "A#")
  tab.click("New matrix")
  list_earlier(tab)
  expect tab.texts(css(".earlier")) == ["12 notes: {mixed_row.replace("B♭", "A♯")}"]
}

test "a name from another tab shows at once, and outlasts a note that was half typed" {
  first = open_three_notes()
  type_keys(first, " A")
  type_at(open_tab("/"), 1, 3, "D#")
  first.press("#")
  expect line(first, 1).starts_with("C F♯ D♯ A .") and first.is_disabled("Undo")
}

test "a choice that an earlier version saved is still the one that's shown" {
  tab = open_tab("/")
  tab.store(:local, "spelling", `"sharps"`)
  tab.reload()
  expect line(tab, 1).starts_with("A♯ F C")
}

test "the four choices fit a phone, on one line" {
  tab = open_blank_tab()
  tab.add_touch_screen()
  tab.resize(320, 740)
  tab.visit("/")
  tab.tap("As typed")
  boxes = tab.bounding_boxes(css(".segmented button"))
  expect boxes.size == 4 and boxes.all(it => it.y == boxes[0].y and it.x + it.width <= 320.0)
  expect not tab.overflows_horizontally(css("html")) and line(tab, 1) == mixed_row
}
