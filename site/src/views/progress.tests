import test_tabs { css, open_tab }
import ../page_helpers { line, open_blank, open_example, opus_33a_in_flats, type_at, type_keys }

with test_tabs

test "the first visit shows a row, and a new matrix can be undone" {
  tab = open_tab("/")
  expect line(tab, 1) == opus_33a_in_flats
  tab.click("New matrix")
  expect tab.texts(css(".progress h2")) == ["479,001,600 rows fit"]
  tab.click("Undo")
  expect line(tab, 1) == opus_33a_in_flats and tab.count(css(".progress")) == 0
}

test "the counts follow the notes, and leave out a clash" {
  tab = open_blank()
  type_keys(tab, "C E G")

  // Three notes fill the diagonal and a corner of nine cells, and leave nine notes to order.
  expect tab.texts(css(".progress h2")) == ["362,880 rows fit"]
  expect tab.is_visible("3 typed, 15 deduced, 126 to go.") and tab.is_visible("Finish it at random")
  type_keys(tab, "E")
  expect tab.is_visible("3 typed, 15 deduced, 126 to go.")
  expect not tab.is_visible("Finish it at random")
}

test "finishing at random keeps the typed notes" {
  tab = open_blank()
  type_at(tab, 5, 7, "C E G")
  tab.click("Finish it at random")
  expect tab.count(css(".cell.typed, .cell.deduced")) == 144
  expect line(tab, 5).words().list()[6..9].join(" ") == "C E G"
}

test "an example replaces the sheet, and the keys go back to the grid" {
  tab = open_blank()
  type_at(tab, 5, 7, "C")
  open_example(tab, "Berg, Violin Concerto")
  expect line(tab, 1) == "G B♭ D G♭ A C E A♭ B D♭ E♭ F" and tab.count(css(".cell.typed")) == 12
  expect tab.is_focused("Matrix")
}

test "the bar shows the typed and the deduced shares of the grid" {
  tab = open_blank()
  type_keys(tab, "C E G")
  tab.reload()  // The bar then starts at its full width, with no transition to wait for.
  cell_width = tab.bounding_box(css(".bar")).width / 144.0
  shares = tab.bounding_boxes(css(".bar div"))
  expect shares.map(box => (box.width / cell_width).round()) == [3.0, 15.0]
}

test "P0 can be chosen before the row is finished, even beside a clash" {
  tab = open_blank()
  type_keys(tab, each("D F", "D F F"))
  expect tab.texts(css("[role=rowheader]"))[..3] == ["P2", "R2", "P11"]
  tab.type("Numbering", "P0 is the top row")
  expect tab.texts(css("[role=rowheader]"))[..3] == ["P0", "R0", "P9"]
}
