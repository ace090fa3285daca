import json
import test_tabs { BrowserTab, css, open_tab, wait }
import ./rules/pitch { Pitch }
import ./rules/row { Cell, Entry }
import ./rules/sheet { Sheet }
import ./rules/signs { Signs, all_flat }
import ./rules/work { Work }
import ./state/speaker { Speaker, Tone }

// The row that a first visit shows, as it's typed and as Flats shows it.
pub const opus_33a_keys = "Bb F C B A F# C# D# G Ab D E"
pub const opus_33a_in_flats = "B♭ F C B A G♭ D♭ E♭ G A♭ D E"

pub fn open_blank() -> BrowserTab {
  tab = open_tab("/")
  tab.click("New matrix")
  tab
}

pub fn open_in_numbers() -> BrowserTab {
  tab = open_blank()
  tab.click("Numbers")
  tab
}

// Opens the page on Op. 33a, and waits for this passage's trace.
pub fn open_passage(text: Str) -> BrowserTab {
  tab = open_tab("/")
  enter_passage(tab, text)
  tab
}

pub fn enter_passage(tab: BrowserTab, text: Str) {
  tab.type("Passage", text)
  wait(50ms)
}

pub fn open_example(tab: BrowserTab, title: Str) {
  tab.click("Examples")
  tab.click(title)
}

pub fn list_earlier(tab: BrowserTab) {
  tab.click("Examples")
  tab.click("Your earlier matrices")
}

// The ways that another sheet can take the place of the one that's shown.
pub type Arrival = new_matrix | example | earlier | undo | redo | other_tab

pub fn arrive(tab: BrowserTab, arrival: Arrival) {
  match arrival {
    :new_matrix => tab.click("New matrix")
    :example => open_example(tab, "Berg, Lyric Suite")
    :earlier => {
      list_earlier(tab)
      tab.click(css(".earlier"))
    }
    :undo => tab.click("Undo")
    :redo => tab.click("Redo")
    :other_tab => open_tab("/?notes=1ab").close()
  }
}

// What an item of the Share menu puts on the clipboard.
pub fn copied(tab: BrowserTab, item: Str) -> Text {
  tab.click("Share")
  tab.click(item)
  tab.copied() else panic("nothing was copied")
}

// The link to the sheet, as an address that a tab can open, such as "/?notes=1ab".
pub fn copied_link(tab: BrowserTab) -> Text {
  link = copied(tab, "Copy a link")
  "/?{link.cut_text("/?").1 else panic("that isn't a link to the page")}"
}

// Opens the page on a sheet that was saved earlier.
pub fn open_sheet(entries: [Entry], browser: Str = "tab", signs: Signs = all_flat) -> BrowserTab {
  tab = open_tab("/", browser: browser)
  tab.store(:unsent, "sheet", json.encode(Work(Sheet(signs: signs).with_entries(entries))))
  tab
}

pub fn saved_sheet(tab: BrowserTab) -> Sheet {
  json.try_decode<Sheet>(tab.stored(:unsent, "sheet") else "") else panic("no sheet is saved")
}

pub fn square_at(cell: Cell) -> Text { square(cell.row + 1, cell.column + 1) }

// Whether the selector fits these cells, and no others.
pub fn are_just(tab: BrowserTab, selector: Str, cells: [Cell]) -> Bool {
  tab.count(css(".cell{selector}")) == cells.size
    and cells.all(cell => tab.count(css("#cell-{cell.row}-{cell.column}{selector}")) == 1)
}

// Rows and columns are counted from 1 here, as they are on the page.
pub fn square(row: Int, column: Int) -> Text { css("#cell-{row - 1}-{column - 1}") }

pub fn piano_key(pitch: Pitch) -> Text { css(".key:nth-child({pitch + 1})") }

pub fn type_keys(tab: BrowserTab, keys: Str) {
  for key in keys.chars {
    tab.press(if key == ' ' { "space" } else { "{key}" })
  }
}

pub fn type_at(tab: BrowserTab, row: Int, column: Int, keys: Str) {
  tab.click(square(row, column))
  type_keys(tab, keys)
}

// Something that a user does, for a test that tries a list of them. Keys are named as in
// "ctrl+z space F".
pub type Act =
  | keys(Text)
  | keys_in(target: Text, keys: Text)
  | type_at(Cell, Text)
  | click(Text)
  | click_if_shown(Text)
  | click_margin
  | drag(from: Cell, to: Cell)
  | focus(Text)
  | paste(Text)
  | paste_at(Cell, Text)
  | save_in_other_tab(Sheet)
  | reload

pub fn perform(tab: BrowserTab, act: Act) {
  match act {
    :keys(keys) => for key in keys.words() { tab.press(key) }
    :keys_in(target, keys) => for key in keys.words() { tab.press_in(target, key) }
    :type_at(cell, text) => type_at(tab, cell.row + 1, cell.column + 1, text)
    :click(target) => tab.click(target)
    :click_if_shown(target) => if tab.count(target) == 1 { tab.click(target) }
    :click_margin => {
      tab.point_at(css("html"), 5.0, 300.0)
      tab.pointer_down()
      tab.pointer_up()
    }
    :drag(from, to) => tab.drag(square_at(from), square_at(to))
    :focus(target) => tab.focus(target)
    :paste(text) => tab.paste("Matrix", text)
    :paste_at(cell, text) => {
      tab.click(square_at(cell))
      tab.paste("Matrix", text)
    }
    :save_in_other_tab(sheet) => tab.store(:unsent, "sheet", json.encode(sheet))
    :reload => tab.reload()
  }
}

// A row of the grid as it reads, with a dot for each blank.
pub fn line(tab: BrowserTab, row: Int) -> Text {
  notes = tab.texts(css(".cell")).map(text => if text.is_empty() { "." } else { text })
  notes[(row - 1) * 12..row * 12].join(" ")
}

pub fn labels(tab: BrowserTab, selector: Str) -> List<Text> {
  var found = List<Text>()
  for row in 0..12 {
    for column in 0..12 {
      target = css("#cell-{row}-{column}{selector}")
      if tab.count(target) == 1 { found.push(tab.name_of(target)) }
    }
  }

  found
}

// The heading and the sentences of the card beside the matrix.
pub fn explanation(tab: BrowserTab) -> List<Text> { tab.texts(css(".inspector h2, .inspector p")) }

pub fn cursor(tab: BrowserTab) -> Text { tab.attribute(css(".cursor"), "aria-label") else "" }

pub data Listener {}

pub Listener is Speaker {
  fn sound(self, _tone: Tone) {}
}

// Each tone so far, to the nearest hertz.
pub fn heard() -> List<Int> {
  Speaker.sound.calls.map(call => call.args.tone.hertz.round().to_int_clamped(0, 20_000))
}
