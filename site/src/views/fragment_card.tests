import test_tabs { BrowserTab, css, open_tab }
import ../page_helpers { are_just, labels, line, open_blank, open_example, square, type_at }
import ../rules/helpers { cell }

with test_tabs

fn open_webern() -> BrowserTab {
  tab = open_tab("/")
  open_example(tab, "Webern, Concerto Op. 24")
  tab
}

fn heading(tab: BrowserTab) -> Text { tab.texts(css(".fragment h2")).join("") }

test "a fragment is listed and outlined in all four directions" {
  tab = open_webern()
  for _ in 0..2 { tab.press("shift+right") }
  expect heading(tab) == "B B♭ D occurs in 4 places"
  expect tab.texts(css(".places.forward li")) == ["P11 1–3", "I0 10–12"]
  expect tab.texts(css(".places.backward li")) == ["R5 4–6", "RI6 7–9"]

  // B is the diagonal's note, so each loop starts there: I0 in row 10, R5 in row 9, RI6 in row 6.
  expect tab.count(css(".loop")) == 5 and labels(tab, ".matched").size == 12
  four_places =
    [0, 1, 2].flat_map(n => [cell(0, n), cell(9 + n, 9), cell(8, 8 - n), cell(5 - n, 5)])
  expect are_just(tab, ".matched", four_places)
  for turn in [
    "translate(9 9) rotate(90",
    "translate(8 8) rotate(180",
    "translate(5 5) rotate(270",
  ] {
    expect tab.count(css(".loop[transform^='{turn} ']")) == 1
  }

  expect tab.attribute(css(".loop.selected rect"), "width") == "2.96"
  tab.press("escape")
  expect tab.count(css(".loop.forward, .loop.backward, .loop.selected, .matched, .fragment")) == 0
}

test "dragging selects backward too, and stops when the button is let go" {
  tab = open_webern()
  tab.drag(square(1, 3), square(1, 1))
  tab.hover(square(6, 3))
  expect heading(tab) == "D B♭ B occurs in 4 places"
  expect tab.attribute(css(".loop.selected"), "transform") == "translate(2 0) rotate(180 0.5 0.5)"
}

test "a finger selects, and a canceled touch ends the drag" {
  tab = open_webern()
  size = tab.bounding_box(square(1, 1)).width
  tab.finger_down(square(1, 1), size / 2.0, size / 2.0)
  tab.finger_move(square(1, 1), size, size * 2.5)
  tab.cancel_touch()
  tab.hover(square(1, 1))
  expect heading(tab) == "B C A♭ occurs in 4 places"
}

test "turning a corner with Shift starts the selection in the new direction" {
  tab = open_webern()
  for key in ["right", "right", "down"] { tab.press("shift+{key}") }
  expect heading(tab).starts_with("B C occurs")
}

test "any order finds a first half where it closes its partner" {
  tab = open_tab("/")
  for _ in 0..5 { tab.press("shift+right") }
  expect tab.texts(css(".places li")) == ["P10 1–6", "nowhere"]
  tab.click("In any order")
  expect tab.texts(css(".places li")) == ["P10 1–6", "I3 7–12"]
}

test "an unfinished matrix is searched too, but not across a gap" {
  tab = open_blank()
  type_at(tab, 3, 5, "C D")
  tab.press("left")
  tab.press("shift+left")
  expect tab.texts(css(".places li")) == ["nowhere", "R in row 3 7–8"]
  tab.press("shift+left")
  expect heading(tab) == "This fragment has a gap"
}

test "Delete clears the whole selection, as one step" {
  tab = open_webern()
  for _ in 0..2 { tab.press("shift+right") }
  tab.press("delete")
  expect line(tab, 1) == ". . . E♭ G G♭ A♭ E F C D♭ A"
  tab.click("Undo")
  expect line(tab, 1).starts_with("B B♭ D E♭")
}

test "each form's name is at the edge where it begins" {
  tab = open_tab("/")
  columns = tab.texts(css("[role=columnheader]"))
  expect columns[..3] == ["I10", "I5", "I0"] and columns[12..15] == ["RI10", "RI5", "RI0"]
  expect tab.texts(css("[role=rowheader]"))[..4] == ["P10", "R10", "P3", "R3"]
}

test "Shift and a click select too, and the rings give way to the loops" {
  tab = open_webern()
  tab.click(square(10, 10))
  expect tab.count(css(".cause")) == 1
  tab.key_down("shift")
  tab.click(square(12, 10))
  tab.key_up("shift")
  expect heading(tab) == "B B♭ D occurs in 4 places" and tab.count(css(".cause")) == 0
  expect tab.count(css(".loop.backward[transform*='rotate(180 ']")) == 1
  expect tab.count(css(".loop.forward[transform*='rotate(90 ']")) == 1
}

test "a click on a place selects it, in its own direction" {
  tab = open_webern()
  for _ in 0..2 { tab.press("shift+right") }
  tab.click("RI6 7–9")
  expect are_just(tab, "[aria-selected=true]", [cell(5, 5), cell(4, 5), cell(3, 5)])
  expect tab.attribute(css(".loop.selected"), "transform") == "translate(5 5) rotate(270 0.5 0.5)"
  expect heading(tab) == "B B♭ D occurs in 4 places"
  expect tab.texts(css(".places [aria-current=true]")) == ["RI6 7–9"]

  // The selection can be stretched from there, as after a drag.
  tab.press("shift+up")
  expect tab.count(css(".cell[aria-selected=true]")) == 4
}
