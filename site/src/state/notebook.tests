import test_tabs { BrowserTab, css, open_tab }
import ../page_helpers { line, open_blank, open_sheet, type_keys }
import ../rules/helpers { drawn_sheet }
import ../rules/link

with test_tabs

fn list_earlier(tab: BrowserTab) {
  tab.click("Examples")
  tab.click("Your earlier matrices")
}

test "a matrix outlasts a link that's opened in another tab" {
  tab = open_blank()
  type_keys(tab, "C D E")
  open_tab("/?notes=1ab").close()
  expect line(tab, 1) == ". . . . . . . . . . . ." and tab.is_disabled("Undo")
  list_earlier(tab)
  tab.click("3 notes: C D E")
  expect line(tab, 1) == "C D E . . . . . . . . ."
}

fn shown_code(tab: BrowserTab) -> Text {
  tab.click("Share")
  tab.click("Copy a link")
  (tab.copied() else "").cut('=').1 else panic("no link was copied")
}

type Replacement = by_link | by_link_elsewhere | by_new_matrix | by_example

test "whatever replaces a drawn sheet, it comes back whole after another link and a reload" {
  set_time_limit(120s)
  way = Replacement.all[each(0..4)]
  own = drawn_sheet(u32(Int(way)))
  tab = open_sheet(own.entries)
  match way {
    :by_link => tab.visit("/?notes=1ab")
    :by_link_elsewhere => open_tab("/?notes=1ab").close()
    :by_new_matrix => tab.click("New matrix")
    :by_example => for name in ["Examples", "Berg, Lyric Suite"] { tab.click(name) }
  }

  open_tab("/?notes=000").close()
  tab.reload()
  list_earlier(tab)
  tab.click(css(".earlier:last-child"))
  expect shown_code(tab) == link.encode(own)

  // Going back to it replaced the link's sheet, which is kept in its turn.
  list_earlier(tab)
  tab.click(css(".earlier:first-child"))
  expect shown_code(tab) == "000"
}

test "a sheet is listed once, and a blank one or an example isn't listed" {
  tab = open_blank()
  for notes in ["C D", "", "E", "C D"] {
    type_keys(tab, notes)
    tab.click("New matrix")
  }

  list_earlier(tab)
  expect tab.texts(css(".earlier")) == ["2 notes: C D", "1 note: E"]
}

test "the sheet and the shelf outlast a browser that's killed" {
  tab = open_blank()
  type_keys(tab, "C D E")
  tab.click("New matrix")
  type_keys(tab, "F G")

  // A test can't kill the browser, so this takes away all that a crash may lose.
  for key in tab.stored_keys(:local) { tab.store(:local, key, none, is_heard: false) }
  tab.reload()
  expect line(tab, 1) == "F G . . . . . . . . . ."
  list_earlier(tab)
  expect tab.texts(css(".earlier")) == ["3 notes: C D E"]
}

test "a sheet that an earlier version saved is opened, and doesn't come back over later work" {
  tab = open_tab("/")
  tab.store(:local, "sheet", `{"entries":[{"cell":{"row":0,"column":1},"pitch":2}]}`)
  tab.reload()
  type_keys(tab, "C")
  tab.reload()
  expect line(tab, 1) == "C D . . . . . . . . . ."
  tab.click("New matrix")
  tab.reload()
  expect line(tab, 1) == ". . . . . . . . . . . ."
}
