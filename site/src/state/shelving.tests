// Which sheets are kept among the earlier matrices, even when the storage is full.
import json
import test_tabs { BrowserTab, TabStorageArea, css, open_blank_tab, open_tab }
import ../page_helpers {
  Arrival, arrive, copied_link, line, list_earlier, open_blank, open_example, open_passage,
  open_sheet, opus_33a_in_flats, square, type_keys,
}
import ../rules/helpers { drawn_sheet, entry, in_chords }
import ../rules/link
import ../rules/sheet { Sheet }
import ../rules/work { Work }

with test_tabs

// What's kept.

test "a sheet is listed once, and a blank one or an example isn't listed" {
  tab = open_blank()
  for notes in ["C D", "", "E", "C D"] {
    type_keys(tab, notes)
    tab.click("New matrix")
  }

  list_earlier(tab)
  expect tab.texts(css(".earlier")) == ["2 notes: C D", "1 note: E"]
}

test "a passage is saved, and is shelved with its sheet, even if that's an example" {
  tab = open_passage(in_chords)
  tab.reload()
  expect tab.value("Passage") == in_chords
  example = each<Text?>("Schoenberg, Suite Op. 25", "Schoenberg, Piano Piece Op. 33a", none)
  if example is some(title) { open_example(tab, title) } else { tab.click("New matrix") }
  expect tab.value("Passage") == ""
  list_earlier(tab)
  tab.click("12 notes and a passage: {opus_33a_in_flats}")
  expect tab.value("Passage") == in_chords and line(tab, 1) == opus_33a_in_flats
}

test "a matrix outlasts a link that's opened in another tab" {
  tab = open_blank()
  type_keys(tab, "C D E")
  open_tab("/?notes=1ab").close()
  expect line(tab, 1) == ". . . . . . . . . . . ." and tab.is_disabled("Undo")
  list_earlier(tab)
  tab.click("3 notes: C D E")
  expect line(tab, 1) == "C D E . . . . . . . . ."
}

type Replacement = by_link | by_link_elsewhere | by_new_matrix | by_example

test "whatever replaces a drawn sheet, it comes back whole after another link and a reload" {
  set_time_limit(120s)
  way = each(Replacement.all)
  own = drawn_sheet(u32(Int(way)))
  tab = open_sheet(own.entries)
  match way {
    :by_link => tab.visit("/?notes=1ab")
    :by_link_elsewhere => open_tab("/?notes=1ab").close()
    :by_new_matrix => tab.click("New matrix")
    :by_example => open_example(tab, "Berg, Lyric Suite")
  }

  open_tab("/?notes=000").close()
  tab.reload()
  list_earlier(tab)
  tab.click(css(".earlier:last-child"))
  expect copied_link(tab) == "/?notes={link.encode(own)}"

  // Going back to it replaced the link's sheet, which is kept in its turn.
  list_earlier(tab)
  tab.click(css(".earlier:first-child"))
  expect copied_link(tab) == "/?notes=000"
}

// A storage that's full.

// Chromium holds 5 MB for a site. This leaves some for the keys, and for Stet's own notes, which a
// test can't see. What's over is too little for a sheet of six notes.
const storage_size = 5 * 1024 * 1024 - 300

// Unlike `set_storage_full`, this still lets a shorter value replace a longer one.
fn fill_storage(tab: BrowserTab) {
  // Measuring moves the test to Chromium.
  _ = tab.bounding_box("Matrix")
  var used = 0
  for area in [TabStorageArea.local, :unsent] {
    for key in ["sheet", "shelf"] { used += tab.stored(area, key)?.size else 0 }
  }

  tab.store(:local, "filler", "x".repeat(storage_size - used), is_heard: false)
}

test "with the storage full, a new matrix or a link doesn't lose the saved sheet" {
  set_time_limit(120s)
  tab = open_blank()
  type_keys(tab, "C D E F G A")
  fill_storage(tab)
  if each(true, false) { tab.click("New matrix") } else { tab.visit("/?notes=000016") }
  expect tab.texts(css(".toast")) is [words] and words.contains("storage is too full")
  tab.click("Examples")
  expect not tab.is_visible("Your earlier matrices")
  tab.reload()
  expect line(tab, 1) == "C D E F G A . . . . . ."
}

test "with the storage full, another sheet opens once the saved one's notes are cleared" {
  tab = open_blank()
  type_keys(tab, "C D E F G A")
  fill_storage(tab)
  tab.click("New matrix")
  expect tab.is_visible(no_room) and line(tab, 1).starts_with("C D E F G A .")
  tab.drag(square(1, 1), square(1, 6))
  tab.press("delete")
  open_example(tab, "Schoenberg, Suite Op. 25")
  expect line(tab, 1) == "E F G D♭ G♭ E♭ A♭ D B C A B♭"
}

test "an Undo or a Redo that's refused for want of room is still there once there's some" {
  (step, start) = each(("Undo", "G ."), ("Redo", ". ."))
  tab = open_sheet([entry(0, 0, 7)])
  tab.click("New matrix")
  if step == "Redo" { tab.click("Undo") }
  tab.paste("Passage", "C D")
  tab.set_storage_full(true)
  tab.click(step)
  expect tab.is_visible(no_room) and tab.value("Passage") == "C D"
  tab.set_storage_full(false)
  tab.click(step)
  expect line(tab, 1).starts_with(start) and tab.value("Passage") == "" and tab.is_disabled(step)
}

// It's too long for the room that `fill_storage` leaves.
const long_passage: Text = "C D E F ".repeat(40)

// How the sheet that's saved stands to the one that's shown.
type Saving = up_to_date | behind | ahead

test "whatever replaces a sheet, the one that was saved is in the grid or the list after a reload" {
  set_time_limit(120s)
  (arrival, saving) = (each(Arrival.all), each(Saving.all))
  tab = open_sheet([entry(0, 0, 7)])
  tab.click("New matrix")
  if arrival == :redo { tab.click("Undo") }
  if saving == :ahead {
    theirs = Work(Sheet(), passage: long_passage)
    tab.store(:unsent, "sheet", json.encode(theirs), is_heard: false)
  } else {
    tab.paste("Passage", long_passage)
    fill_storage(tab)
    if saving == :behind { tab.paste("Passage", long_passage) }
  }

  arrive(tab, arrival)
  tab.reload()
  if tab.value("Passage") != long_passage {
    list_earlier(tab)
    tab.click(css(".earlier", showing: "and a passage"))
  }

  expect tab.value("Passage") == long_passage
}

test "a sheet that an earlier version saved isn't lost to a full storage" {
  tab = open_tab("/")
  tab.store(:local, "sheet", json.encode(Work(Sheet(), passage: long_passage)))
  tab.reload()
  fill_storage(tab)
  tab.click("New matrix")
  tab.reload()
  expect tab.value("Passage") == long_passage
}

test "a sheet that's listed only in this tab, and is saved later, isn't lost to Redo" {
  tab = open_blank()
  tab.set_storage_full(true)
  type_keys(tab, "C D")
  tab.click("New matrix")
  tab.set_storage_full(false)
  for name in ["Undo", "Redo"] { tab.click(name) }
  tab.reload()
  list_earlier(tab)
  expect tab.texts(css(".earlier")) == ["2 notes: C D"]
}

test "where nothing can be saved, sheets are opened and listed all the same" {
  tab = open_blank_tab()
  tab.set_storage_full(true)
  tab.visit("/?notes=000016")
  tab.click("New matrix")
  type_keys(tab, "D")
  list_earlier(tab)
  tab.click("2 notes: C G♭")
  expect line(tab, 1).starts_with("C G♭ .")
  tab.click("Undo")
  list_earlier(tab)
  expect line(tab, 1).starts_with("D .")
    and tab.texts(css(".earlier")) == ["1 note: D", "2 notes: C G♭"]
}
