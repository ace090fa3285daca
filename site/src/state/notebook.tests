import test_tabs { BrowserTab, css, open_tab }
import ../page_helpers { line, open_blank, type_keys }

with test_tabs

fn list_earlier(tab: BrowserTab) {
  tab.click("Examples")
  tab.click("Your earlier matrices")
}

test "a matrix outlasts a link that's opened in another tab" {
  tab = open_blank()
  type_keys(tab, "C D E")
  open_tab("/?notes=1ab").close()
  expect line(tab, 1) == ". . . . . . . . . . . ." and tab.is_disabled("Undo")
  list_earlier(tab)
  tab.click("3 notes: C D E")
  expect line(tab, 1) == "C D E . . . . . . . . ."
}
