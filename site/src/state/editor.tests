import test_tabs { BrowserTab, css, open_tab, wait }
import ../page_helpers {
  Act, are_just, cursor, labels, line, open_blank, open_in_numbers, open_sheet, opus_33a_in_flats,
  opus_33a_keys, perform, piano_key, saved_sheet, square, square_at, type_at, type_keys,
}
import ../rules/helpers { cell, entry }
import ../rules/pitch { Choice, Pitch }
import ../rules/row { Entry, Row, all_cells }

with test_tabs

test "typing the top row fills the matrix" {
  tab = open_blank()
  type_keys(tab, opus_33a_keys)
  expect line(tab, 1) == opus_33a_in_flats
  expect line(tab, 2) == "E♭ B♭ F E D B G♭ A♭ C D♭ G A"
  expect line(tab, 12) == "E B G♭ F E♭ C G A D♭ D A♭ B♭"
  expect tab.count(css(".cell.typed")) == 12 and tab.count(css(".cell.deduced")) == 132
}

test "a deduced note goes when an entry that forced it is cleared" {
  tab = open_blank()
  type_at(tab, 3, 6, "C Eb")
  type_at(tab, 9, 6, "G")
  expect line(tab, 9) == ". . . . . G B♭ . . . . ."
  tab.click(square(3, 7))
  tab.press("delete")
  expect line(tab, 9) == ". . . . . G . . . . . ."
}

test "a small b flattens the note before it, unless a space comes between" {
  tab = open_blank()
  type_at(tab, 1, 2, "abBba bf#1")
  expect line(tab, 1) == ". A♭ B♭ A B G♭ D♭ . . . . ."
}

test "numbers of one or two digits are notes too" {
  tab = open_blank()
  type_at(tab, 1, 2, "0 1 11 1023")
  expect line(tab, 1) == ". C D♭ B B♭ D E♭ . . . . ."
}

test "other keys write nothing, and a spare space skips a cell" {
  tab = open_blank()
  type_at(tab, 1, 2, "#xC  D")
  tab.press("ctrl+f")
  expect line(tab, 1) == ". C . D . . . . . . . ."
}

test "commas separate notes, with or without a space" {
  tab = open_blank()
  type_at(tab, 1, 2, "c, a,b, d")
  expect line(tab, 1) == ". C A B D . . . . . . ."
}

test "Enter types down a column, and the arrows stop at the edge" {
  tab = open_blank()
  type_at(tab, 11, 1, "C")
  tab.press("enter")
  type_keys(tab, "D")
  for key in ["down", "left", "left"] { tab.press(key) }
  expect cursor(tab) == "row 12, column 1: D, typed"
}

test "Backspace retraces what was just typed, and no further" {
  tab = open_blank()
  type_at(tab, 1, 2, "A")
  type_at(tab, 1, 3, "C D# E")
  for _ in 0..2 { tab.press("backspace") }
  expect line(tab, 1) == ". A C . . . . . . . . ."
  for _ in 0..3 { tab.press("backspace") }
  expect line(tab, 1) == ". A . . . . . . . . . ."
}

test "a note and its accidental are one step for Undo" {
  tab = open_blank()
  type_at(tab, 1, 2, "C Eb")
  tab.click("Undo")
  expect line(tab, 1) == ". C . . . . . . . . . ."
  tab.click("Redo")
  expect line(tab, 1) == ". C E♭ . . . . . . . . ." and tab.is_disabled("Redo")
}

test "a note that's typed again, by its name or its number, leaves Undo and Redo as they were" {
  tab = open_blank()
  type_at(tab, 1, 2, "Eb G")
  tab.click("Undo")
  type_at(tab, 1, 2, each("Eb", "3"))
  tab.click("Redo")
  expect line(tab, 1) == ". E♭ G . . . . . . . . ." and tab.is_disabled("Redo")
  for _ in 0..2 { tab.click("Undo") }
  expect line(tab, 1) == ". . . . . . . . . . . ."
}

test "a note that's typed again with the other sign is one step, and keeps its age" {
  tab = open_blank()
  type_at(tab, 1, 2, "Eb Eb")
  type_at(tab, 1, 2, "D#")
  expect labels(tab, ".clashing") == ["row 1, column 3: E♭, clashes"]
  tab.click("Undo")
  expect line(tab, 1) == ". E♭ E♭ . . . . . . . . ."
  tab.click("Undo")
  expect line(tab, 1) == ". E♭ . . . . . . . . . ."
}

test "Redo's key, with nothing to redo, doesn't split a note from its sign" {
  tab = open_blank()
  type_at(tab, 1, 2, "E")
  tab.press("ctrl+shift+z")
  type_keys(tab, "b")
  tab.click("Undo")
  expect line(tab, 1) == ". . . . . . . . . . . ."
}

test "a key that edits nothing leaves no trace in the history, even in the middle of a note" {
  set_time_limit(120s)
  (note, key) = (each("Bb", "A#", "10"), each("ctrl+shift+z", "x", "ctrl+c", "p"))
  tab = open_blank()
  type_at(tab, 1, 2, "{note} G")
  tab.click("Undo")
  type_at(tab, 1, 2, note[..1])
  tab.press(key)
  type_keys(tab, note[1..])
  expect not tab.is_disabled("Redo")
  tab.click("Undo")
  expect line(tab, 1) == ". . . . . . . . . . . ."
}

test "a new note ends the steps for Redo, by its key too" {
  tab = open_blank()
  type_at(tab, 1, 2, "C D")
  tab.click("Undo")
  type_keys(tab, "F#")
  tab.press("ctrl+shift+z")
  expect line(tab, 1) == ". C G♭ . . . . . . . . ." and tab.is_disabled("Redo")
}

test "after Undo, the next note goes where the undone one was" {
  tab = open_blank()
  type_at(tab, 1, 2, "C D")
  tab.click("Undo")
  type_keys(tab, "E")
  expect line(tab, 1) == ". C E . . . . . . . . ."
}

test "an accidental doesn't bring back a note that was undone" {
  tab = open_blank()
  type_at(tab, 1, 2, "C D")
  tab.click("Undo")
  tab.press_in("Matrix", "#")
  expect line(tab, 1) == ". C . . . . . . . . . ."
}

test "the sheet and the spelling outlast a reload" {
  tab = open_blank()
  type_at(tab, 1, 2, "C Eb")
  tab.click("Sharps")
  tab.reload()
  expect line(tab, 1) == ". C D♯ . . . . . . . . ."
}

test "two tabs share one sheet, and neither undoes the other's work" {
  first = open_blank()
  type_at(first, 1, 2, "C")
  second = open_tab("/")
  type_at(second, 1, 3, "D")
  expect first.is_disabled("Undo")
  type_keys(first, "#")
  type_at(first, 1, 4, "E")
  expect line(second, 1) == ". C D E . . . . . . . ."
}

test "typing goes on when the browser's storage is full" {
  tab = open_blank()
  tab.set_storage_full(true)
  type_at(tab, 1, 2, "C Eb")
  expect line(tab, 1) == ". C E♭ . . . . . . . . ."
}

test "a selection in any direction is marked and cleared from end to end, and no further" {
  (from, to) = each(
    (cell(2, 3), cell(2, 11)),
    (cell(7, 11), cell(7, 0)),
    (cell(0, 4), cell(1, 4)),
    (cell(9, 6), cell(5, 6)),
  )
  inside = all_cells().filter(it => {
    (it.row - from.row) * (it.row - to.row) <= 0
      and (it.column - from.column) * (it.column - to.column) <= 0
  })

  // Every cell is typed, so one that's cleared turns into a deduced one.
  tab = open_sheet(all_cells().map(it => Entry { cell: it, pitch: Row.chromatic().at(it) }))
  tab.drag(square_at(from), square_at(to))
  expect are_just(tab, "[aria-selected=true]", inside)
  tab.press("delete")
  expect are_just(tab, ".deduced", inside) and tab.count(css(".cell.typed")) == 144 - inside.size
}

fn is_on_screen(tab: BrowserTab, target: Str, height: F64) -> Bool {
  box = tab.bounding_box(target)
  box.y > -1.0 and box.y + box.height < height + 1.0
}

test "the page scrolls to follow the cursor, on a laptop that's zoomed to 200%" {
  tab = open_tab("/")
  tab.resize(683, 340)
  for _ in 0..11 { tab.press("down") }
  expect is_on_screen(tab, square(12, 1), 340.0)
}

test "whatever key moves the cursor or the selection's end, it stays on the screen" {
  set_time_limit(120s)
  tab = open_blank()
  tab.resize(683, 200)

  // Each step has a control, its keys, and the row and the column where they lead.
  steps: List<(Text, Text, Int, Int)> = [
    ("Matrix", "C C", 1, 3),
    ("Matrix", "ctrl+end", 12, 12),
    ("Matrix", "D", 1, 1),
    ("Matrix", "backspace", 12, 12),
    ("Matrix", "space", 1, 1),
    ("Matrix", "ctrl+z", 12, 12),
    ("Matrix", "ctrl+z ctrl+y", 1, 1),
    ("Next of 2 clashes", "enter", 1, 2),
    ("Next of 2 clashes", "enter", 12, 12),
    ("Matrix", "shift+pageup", 6, 12),
    ("Matrix", "ctrl+home", 1, 1),
    ("Matrix", "pagedown enter enter", 9, 1),
    ("Sharps", "G", 9, 2),
  ]
  for (control, keys, row, column) in steps {
    if not tab.is_focused(control) { tab.focus(control) }
    for key in keys.words() { tab.press(key) }
    expect tab.attribute(square(row, column), "aria-selected") == "true"
    expect is_on_screen(tab, square(row, column), 200.0)
  }
}

test "a row is typed as textbooks print it, whichever spelling is chosen" {
  set_time_limit(120s)
  keys = each("0 e 7 8 3 1 2 t 6 5 4 9", "0e78312t6549", "0 B 7 8 3 1 2 A 6 5 4 9")
  tab = open_blank()
  tab.click(each("Sharps", "Flats", "Numbers"))
  type_keys(tab, keys)
  tab.click("Numbers")
  expect line(tab, 1) == "0 11 7 8 3 1 2 10 6 5 4 9" and tab.count(css(".clashing")) == 0
  expect tab.texts(css(".partners li b")) == ["I5", "R0"]
}

test "a letter with a sign is a note's name even among numbers, and is one step for Undo" {
  tab = open_in_numbers()
  type_keys(tab, "0 eb 2 Ab")
  expect line(tab, 1) == "0 3 2 8 . . . . . . . ."
  tab.click("Undo")
  expect line(tab, 1) == "0 3 2 . . . . . . . . ."
}

test "a letter is a number only after a number" {
  (keys, start) = each(("C D e A", "0 2 4 9 ."), ("0 t e", "0 10 11 ."), ("0 C# e", "0 1 4 ."))
  tab = open_in_numbers()
  type_keys(tab, keys)
  expect line(tab, 1).starts_with(start)
}

test "Enter carries a run of numbers on, and a click ends it" {
  tab = open_in_numbers()
  for key in ["0", "enter", "e"] { tab.press(key) }
  expect line(tab, 2).starts_with("11 ")
  tab.click("New matrix")
  type_keys(tab, "0 2")
  type_at(tab, 1, 5, "e")
  expect line(tab, 1) == "0 2 . . 4 . . . . . . ."
}

// Each thing that can come between two notes, and whether a run of numbers outlasts it.
fn interludes() -> List<(Act, Bool)> {
  [
    (:keys("space"), true),
    (:keys(", space space"), true),
    (:keys("enter"), true),
    (:keys("backspace"), true),
    (:keys("delete escape"), true),
    (:keys("ctrl+z"), true),
    (:keys("right"), false),
    (:keys("shift+down"), false),
    (:keys("end"), false),
    (:click(square(1, 6)), false),
    (:click("Help"), false),
    (:click(piano_key(7)), false),
    (:paste("5 6"), false),
    (:paste("H"), false),
  ]
}

test "a typed letter is read by the note before it and what came between, in any spelling" {
  set_time_limit(120s)
  turn = each(0..interludes().size)
  (interlude, keeps_run) = interludes()[turn]
  openings = [("7", true), ("11", true), ("t", true), ("0 A", true), ("B", false), ("0 eb", false)]

  // Each has the pitch that it stands for among numbers, and then elsewhere.
  letters = [("e", 11, 4), ("A", 10, 9), ("E", 11, 4), ("a", 10, 9)]
  tab = open_blank()
  for round, (opening, is_number) in openings {
    choice = Choice.all[(turn / letters.size + round) % Choice.all.size]
    tab.click(choice.label)
    type_at(tab, 1, 2, opening)
    perform(tab, interlude)
    if interlude == :click("Help") { tab.press("escape") }
    target = css("#{tab.attribute("Matrix", "aria-activedescendant") else ""}")
    (letter, as_number, as_name) = letters[(turn + round) % letters.size]
    tab.press(letter)
    meant = if is_number and keeps_run { as_number } else { as_name }
    expect tab.texts(target) == [choice.spelling(saved_sheet(tab).signs).write(meant)]
  }
}

test "a key after a click starts a note of its own" {
  (keys, name, later, start) = each(
    ("5 1", "P5", "0", "F D♭ C ."),
    ("5 1", "P5", " 0", "F D♭ C ."),
    ("C E", "P0", "b", "C E B ."),
  )
  tab = open_blank()
  type_keys(tab, keys)
  tab.click("Hear {name}")
  type_keys(tab, later)
  expect line(tab, 1).starts_with(start)
}

test "a pause doesn't end a note" {
  tab = open_blank()
  type_keys(tab, "5 1")
  wait(5s)
  type_keys(tab, "0")
  expect line(tab, 1).starts_with("F B♭ .")
}

// Ways to turn from a note that move no cursor and change no sheet.
fn detours() -> List<Act> {
  [
    :click("Hear P0"),
    :click("Sharps"),
    :click("Help"),
    :click("Examples"),
    :click("Passage"),
    :click(css("h1")),
    :click(css(".progress h2")),
    :keys_in("Numbers", "enter"),
    :focus("Passage"),
    :click_margin,
  ]
}

test "after any click, or a visit to the passage's box, a key changes only the cursor's cell" {
  set_time_limit(120s)
  detour = each(detours())

  // Each has a note, the keys that follow the detour, and the pitch that those put in.
  turns: List<(Text, Text, Pitch?)> = [
    ("1", "0", 0), ("E", "b", 11), ("F", "#", none), ("G", " D", 2), ("A ", " ", none),
  ]
  tab = open_sheet([entry(11, 0, 0)])
  tab.resize(1600, 1000)
  for row, (note, keys, pitch) in turns {
    type_at(tab, row + 1, row + 2, note)
    before = saved_sheet(tab)
    perform(tab, detour)
    if detour is :click("Help" | "Examples") { tab.press("escape") }
    tab.focus("Matrix")
    type_keys(tab, keys)
    expect saved_sheet(tab)
      == (pitch.map(it => before.with_entry(entry(row, row + 2, it))) else before)
  }

  // A space skips a cell only once the note has had its own.
  expect cursor(tab).starts_with("row 5, column 8:")
}

test "after Redo, the next note goes after the one that came back" {
  set_time_limit(120s)
  (count, by_key) = (each(1, 2), each(true, false))
  tab = open_blank()
  type_keys(tab, "C D E")
  for (key, button) in [("ctrl+z", "Undo"), ("ctrl+shift+z", "Redo")] {
    for _ in 0..count {
      if by_key { tab.press(key) } else { tab.click(button) }
    }
  }

  type_keys(tab, "F")
  expect line(tab, 1).starts_with("C D E F .")
}

test "Redo moves the cursor on from a note that it puts in one cell, and otherwise leaves it" {
  set_time_limit(120s)

  // Each has an edit, the cell where it's made, and where its Redo leads from row 9, column 9.
  edits: List<(Act, Int, Int, Text)> = [
    (:keys("F #"), 3, 4, "row 3, column 5:"),
    (:keys("G"), 1, 2, "row 1, column 3:"),
    (:keys("D"), 4, 12, "row 5, column 1:"),
    (:keys("D"), 12, 12, "row 1, column 1:"),
    (:click("Enter A"), 6, 2, "row 6, column 3:"),
    (:paste(". B"), 7, 2, "row 7, column 4:"),
    (:paste("A B"), 7, 2, "row 9, column 9:"),
    (:keys("C #"), 1, 2, "row 9, column 9:"),
    (:keys("delete"), 1, 2, "row 9, column 9:"),
    (:click("New matrix"), 1, 2, "row 9, column 9:"),
  ]
  tab = open_sheet([entry(0, 1, 1)])
  for (change, row, column, place) in edits {
    tab.click(square(row, column))
    perform(tab, change)
    tab.press("ctrl+z")
    tab.click(square(9, 9))
    tab.press("ctrl+y")
    expect tab.is_disabled("Redo") and cursor(tab).starts_with(place)
    tab.press("ctrl+z")
  }
}

test "Backspace and Enter go on from a note that Redo brought back, as from a typed one" {
  (keys, place) =
    each(("enter", "row 2, column 3:"), ("backspace backspace", "row 1, column 2: blank"))
  tab = open_blank()
  type_keys(tab, "C D E")
  for key in "ctrl+z ctrl+z ctrl+y ctrl+y {keys}".words() { tab.press(key) }
  expect cursor(tab).starts_with(place)
}

const double_sign_warning =
  "Double sharps and flats aren't read. Retype that note by a simpler name."

test "a double sign enters nothing, and the page says so" {
  set_time_limit(120s)
  (keys, start, is_double) = each(
    ("C F##", "C G♭ .", true),
    ("C Fx", "C F .", true),
    ("C Ebb", "C E♭ .", true),
    ("C EbB", "C E♭ B .", false),
    ("C Eb b", "C E♭ B .", false),
  )
  tab = open_blank()
  type_keys(tab, keys)
  expect line(tab, 1).starts_with(start) and tab.is_visible(double_sign_warning) == is_double
}

test "after a letter and a sign, no further sign enters anything, and there's one warning" {
  set_time_limit(120s)
  (opening, first) = each(("E", "b"), ("f", "#"), ("b", "b"), ("0 a", "♭"), ("B", "♮"), ("G", "♯"))
  tab = open_blank()
  for row, second in ["#", "b", "♯", "♭", "♮", "x"] {
    type_at(tab, row + 1, 1, opening + first)
    before = (saved_sheet(tab), cursor(tab))
    expect tab.count(css(".toast")) == 0

    // The key is held down, and a space after it still skips no cell.
    type_keys(tab, "{second}{second}{second} ")
    expect (saved_sheet(tab), cursor(tab)) == before
    expect tab.count(css(".toast")) == 1 and tab.is_visible(double_sign_warning)
    tab.click("Dismiss")
  }
}

test "an x is warned of just if it's straight after a note's letter, and never enters anything" {
  tab = open_blank()
  (others, letters) = (["", "5", "t", "C ", "C,"], ["c", "0 e", "F"])
  for row, keys in others[..] + letters {
    type_at(tab, row + 1, 1, keys)
    before = saved_sheet(tab)
    tab.press(if keys == "F" { "X" } else { "x" })
    expect saved_sheet(tab) == before and tab.is_visible(double_sign_warning) == letters.has(keys)
    if letters.has(keys) { tab.click("Dismiss") }
  }
}

test "a note stays open after a refused x, and is still one step for Undo" {
  tab = open_blank()
  type_keys(tab, "C Bxb")
  expect line(tab, 1).starts_with("C B♭ .") and tab.is_visible(double_sign_warning)
  tab.press("ctrl+z")
  expect line(tab, 1) == "C . . . . . . . . . . ."
}

test "a space after Redo skips a cell" {
  tab = open_blank()
  type_keys(tab, "C D E")
  perform(tab, :keys("ctrl+z ctrl+y space F"))
  expect line(tab, 1).starts_with("C D E . F .")
}

test "a click ends a run of numbers, but a button's key and a visit to the passage's box don't" {
  (act, start) = each<(Act, Text)>(
    (:click("Sharps"), "C D E ."),
    (:keys_in("Sharps", "enter"), "C D B ."),
    (:focus("Passage"), "C D B ."),
  )
  tab = open_blank()
  type_keys(tab, "0 2")
  perform(tab, act)
  if act is :focus(_) { tab.focus("Matrix") }
  type_keys(tab, "e")
  expect line(tab, 1).starts_with(start)
}

test "a note from the piano takes no sign, and a comma ends a number" {
  tab = open_blank()
  type_keys(tab, "C")
  tab.click("Enter E")
  type_keys(tab, "b")
  expect line(tab, 1).starts_with("C E B .")
  tab.click("New matrix")
  type_keys(tab, "0 1,0")
  expect line(tab, 1).starts_with("C D♭ C .")
}

test "a paste that's refused leaves the note open" {
  tab = open_blank()
  type_keys(tab, "C E")
  tab.paste("Matrix", "H")
  type_keys(tab, "b")
  expect line(tab, 1).starts_with("C E♭ .")
}
