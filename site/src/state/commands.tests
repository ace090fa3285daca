import test_tabs { css, open_tab, role, wait }
import ../page_helpers { Listener, heard, line, open_blank, type_at, type_keys }
import ./speaker { Speaker }

with test_tabs, Speaker = Listener {}

test "Undo and Redo have keys" {
  tab = open_blank()
  type_at(tab, 1, 2, "C D")
  tab.press("ctrl+z")
  expect line(tab, 1) == ". C . . . . . . . . . ."
  tab.press("ctrl+shift+z")
  expect line(tab, 1) == ". C D . . . . . . . . ."
}

test "P plays the pair, or the selection if there is one, and Escape stops it" {
  tab = open_tab("/")
  tab.press("p")
  tab.press("escape")
  tab.press("shift+right")
  tab.press("p")
  wait(5s)
  expect heard() == [466, 156, 466, 349]
}

test "typing goes on after a button has been pressed" {
  tab = open_blank()
  type_at(tab, 1, 2, "C ")
  tab.click("Sharps")
  type_keys(tab, "Eb G")
  expect line(tab, 1) == ". C D♯ G . . . . . . . ." and tab.is_focused("Matrix")
}

test "keys and pastes in the help, a menu or a list don't write notes" {
  tab = open_tab("/")
  tab.press("?")
  tab.press("c")
  tab.paste(role(:dialog), "D")
  tab.click("Close")
  tab.click("Examples")
  tab.press("d")
  tab.press("escape")
  tab.press_in("Form to match", "1")
  expect tab.count(css("dialog")) == 0 and tab.is_disabled("Undo")
}
