// Where the cursor and the selection go.
import test_tabs { BrowserTab, css, open_tab }
import ../page_helpers {
  Act, are_just, cursor, line, open_blank, open_sheet, perform, square, square_at, type_at,
  type_keys,
}
import ../rules/helpers { cell, entry }
import ../rules/row { Entry, Row, all_cells }

with test_tabs

// Moving and selecting.

test "Enter types down a column, and the arrows stop at the edge" {
  tab = open_blank()
  type_at(tab, 11, 1, "C")
  tab.press("enter")
  type_keys(tab, "D")
  for key in ["down", "left", "left"] { tab.press(key) }
  expect cursor(tab) == "row 12, column 1: D, typed"
}

test "Backspace retraces what was just typed, and no further" {
  tab = open_blank()
  type_at(tab, 1, 2, "A")
  type_at(tab, 1, 3, "C D# E")
  for _ in 0..2 { tab.press("backspace") }
  expect line(tab, 1) == ". A C . . . . . . . . ."
  for _ in 0..3 { tab.press("backspace") }
  expect line(tab, 1) == ". A . . . . . . . . . ."
}

test "a selection in any direction is marked and cleared from end to end, and no further" {
  (from, to) = each(
    (cell(2, 3), cell(2, 11)),
    (cell(7, 11), cell(7, 0)),
    (cell(0, 4), cell(1, 4)),
    (cell(9, 6), cell(5, 6)),
  )
  inside = all_cells().filter(it => {
    (it.row - from.row) * (it.row - to.row) <= 0
      and (it.column - from.column) * (it.column - to.column) <= 0
  })

  // Every cell is typed, so one that's cleared turns into a deduced one.
  tab = open_sheet(all_cells().map(it => Entry { cell: it, pitch: Row.chromatic().at(it) }))
  tab.drag(square_at(from), square_at(to))
  expect are_just(tab, "[aria-selected=true]", inside)
  tab.press("delete")
  expect are_just(tab, ".deduced", inside) and tab.count(css(".cell.typed")) == 144 - inside.size
}

// After Undo and Redo.

test "after Undo, the next note goes where the undone one was" {
  tab = open_blank()
  type_at(tab, 1, 2, "C D")
  tab.click("Undo")
  type_keys(tab, "E")
  expect line(tab, 1) == ". C E . . . . . . . . ."
}

test "after Redo, the next note goes after the one that came back" {
  set_time_limit(120s)
  (count, by_key) = (each(1, 2), each(true, false))
  tab = open_blank()
  type_keys(tab, "C D E")
  for (key, button) in [("ctrl+z", "Undo"), ("ctrl+shift+z", "Redo")] {
    for _ in 0..count {
      if by_key { tab.press(key) } else { tab.click(button) }
    }
  }

  type_keys(tab, "F")
  expect line(tab, 1).starts_with("C D E F .")
}

test "a space after Redo skips a cell" {
  tab = open_blank()
  type_keys(tab, "C D E")
  perform(tab, :keys("ctrl+z ctrl+y space F"))
  expect line(tab, 1).starts_with("C D E . F .")
}

test "Backspace and Enter go on from a note that Redo brought back, as from a typed one" {
  (keys, place) =
    each(("enter", "row 2, column 3:"), ("backspace backspace", "row 1, column 2: blank"))
  tab = open_blank()
  type_keys(tab, "C D E")
  for key in "ctrl+z ctrl+z ctrl+y ctrl+y {keys}".words() { tab.press(key) }
  expect cursor(tab).starts_with(place)
}

test "Redo moves the cursor on from a note that it puts in one cell, and otherwise leaves it" {
  set_time_limit(120s)

  // Each has an edit, the cell where it's made, and where its Redo leads from row 9, column 9.
  edits: List<(Act, Int, Int, Text)> = [
    (:keys("F #"), 3, 4, "row 3, column 5:"),
    (:keys("G"), 1, 2, "row 1, column 3:"),
    (:keys("D"), 4, 12, "row 5, column 1:"),
    (:keys("D"), 12, 12, "row 1, column 1:"),
    (:click("Enter A"), 6, 2, "row 6, column 3:"),
    (:paste(". B"), 7, 2, "row 7, column 4:"),
    (:paste("A B"), 7, 2, "row 9, column 9:"),
    (:keys("C #"), 1, 2, "row 9, column 9:"),
    (:keys("delete"), 1, 2, "row 9, column 9:"),
    (:click("New matrix"), 1, 2, "row 9, column 9:"),
  ]
  tab = open_sheet([entry(0, 1, 1)])
  for (change, row, column, place) in edits {
    tab.click(square(row, column))
    perform(tab, change)
    tab.press("ctrl+z")
    tab.click(square(9, 9))
    tab.press("ctrl+y")
    expect tab.is_disabled("Redo") and cursor(tab).starts_with(place)
    tab.press("ctrl+z")
  }
}

// Scrolling.

fn is_on_screen(tab: BrowserTab, target: Str, height: F64) -> Bool {
  box = tab.bounding_box(target)
  box.y > -1.0 and box.y + box.height < height + 1.0
}

test "the page scrolls to follow the cursor, on a laptop that's zoomed to 200%" {
  tab = open_tab("/")
  tab.resize(683, 340)
  for _ in 0..11 { tab.press("down") }
  expect is_on_screen(tab, square(12, 1), 340.0)
}

test "whatever key moves the cursor or the selection's end, it stays on the screen" {
  set_time_limit(120s)
  tab = open_blank()
  tab.resize(683, 200)

  // Each step has a control, its keys, and the row and the column where they lead.
  steps: List<(Text, Text, Int, Int)> = [
    ("Matrix", "C C", 1, 3),
    ("Matrix", "ctrl+end", 12, 12),
    ("Matrix", "D", 1, 1),
    ("Matrix", "backspace", 12, 12),
    ("Matrix", "space", 1, 1),
    ("Matrix", "ctrl+z", 12, 12),
    ("Matrix", "ctrl+z ctrl+y", 1, 1),
    ("Next of 2 clashes", "enter", 1, 2),
    ("Next of 2 clashes", "enter", 12, 12),
    ("Matrix", "shift+pageup", 6, 12),
    ("Matrix", "ctrl+home", 1, 1),
    ("Matrix", "pagedown enter enter", 9, 1),
    ("Sharps", "G", 9, 2),
  ]
  for (control, keys, row, column) in steps {
    if not tab.is_focused(control) { tab.focus(control) }
    for key in keys.words() { tab.press(key) }
    expect tab.attribute(square(row, column), "aria-selected") == "true"
    expect is_on_screen(tab, square(row, column), 200.0)
  }
}
