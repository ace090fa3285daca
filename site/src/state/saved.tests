// What's saved, and how tabs share it.
import test_tabs { open_tab }
import ../page_helpers { line, open_blank, type_at, type_keys }

with test_tabs

test "the sheet and the spelling outlast a reload" {
  tab = open_blank()
  type_at(tab, 1, 2, "C Eb")
  tab.click("Sharps")
  tab.reload()
  expect line(tab, 1) == ". C D♯ . . . . . . . . ."
}

test "two tabs share one sheet, and neither undoes the other's work" {
  first = open_blank()
  type_at(first, 1, 2, "C")
  second = open_tab("/")
  type_at(second, 1, 3, "D")
  expect first.is_disabled("Undo")
  type_keys(first, "#")
  type_at(first, 1, 4, "E")
  expect line(second, 1) == ". C D E . . . . . . . ."
}

test "typing goes on when the browser's storage is full" {
  tab = open_blank()
  tab.set_storage_full(true)
  type_at(tab, 1, 2, "C Eb")
  expect line(tab, 1) == ". C E♭ . . . . . . . . ."
}
