// What may come between two keys.
import test_tabs { css, wait }
import ../page_helpers {
  Act, cursor, line, open_blank, open_in_numbers, open_sheet, perform, piano_key, saved_sheet,
  square, type_at, type_keys,
}
import ../rules/helpers { entry }
import ../rules/pitch { Choice, Pitch }

with test_tabs

// What ends a note.

test "a pause doesn't end a note" {
  tab = open_blank()
  type_keys(tab, "5 1")
  wait(5s)
  type_keys(tab, "0")
  expect line(tab, 1).starts_with("F B♭ .")
}

test "a paste that's refused leaves the note open" {
  tab = open_blank()
  type_keys(tab, "C E")
  tab.paste("Matrix", "H")
  type_keys(tab, "b")
  expect line(tab, 1).starts_with("C E♭ .")
}

test "a note from the piano takes no sign, and a comma ends a number" {
  tab = open_blank()
  type_keys(tab, "C")
  tab.click("Enter E")
  type_keys(tab, "b")
  expect line(tab, 1).starts_with("C E B .")
  tab.click("New matrix")
  type_keys(tab, "0 1,0")
  expect line(tab, 1).starts_with("C D♭ C .")
}

test "a key after a click starts a note of its own" {
  (keys, name, later, start) = each(
    ("5 1", "P5", "0", "F D♭ C ."),
    ("5 1", "P5", " 0", "F D♭ C ."),
    ("C E", "P0", "b", "C E B ."),
  )
  tab = open_blank()
  type_keys(tab, keys)
  tab.click("Hear {name}")
  type_keys(tab, later)
  expect line(tab, 1).starts_with(start)
}

// Ways to turn from a note that move no cursor and change no sheet.
fn detours() -> List<Act> {
  [
    :click("Hear P0"),
    :click("Sharps"),
    :click("Help"),
    :click("Examples"),
    :click("Passage"),
    :click(css("h1")),
    :click(css(".progress h2")),
    :keys_in("Numbers", "enter"),
    :focus("Passage"),
    :click_margin,
  ]
}

test "after any click, or a visit to the passage's box, a key changes only the cursor's cell" {
  set_time_limit(120s)
  detour = each(detours())

  // Each has a note, the keys that follow the detour, and the pitch that those put in.
  turns: List<(Text, Text, Pitch?)> = [
    ("1", "0", 0), ("E", "b", 11), ("F", "#", none), ("G", " D", 2), ("A ", " ", none),
  ]
  tab = open_sheet([entry(11, 0, 0)])
  tab.resize(1600, 1000)
  for row, (note, keys, pitch) in turns {
    type_at(tab, row + 1, row + 2, note)
    before = saved_sheet(tab)
    perform(tab, detour)
    if detour is :click("Help" | "Examples") { tab.press("escape") }
    tab.focus("Matrix")
    type_keys(tab, keys)
    expect saved_sheet(tab)
      == (pitch.map(it => before.with_entry(entry(row, row + 2, it))) else before)
  }

  // A space skips a cell only once the note has had its own.
  expect cursor(tab).starts_with("row 5, column 8:")
}

// What ends a run of numbers.

test "Enter carries a run of numbers on, and a click ends it" {
  tab = open_in_numbers()
  for key in ["0", "enter", "e"] { tab.press(key) }
  expect line(tab, 2).starts_with("11 ")
  tab.click("New matrix")
  type_keys(tab, "0 2")
  type_at(tab, 1, 5, "e")
  expect line(tab, 1) == "0 2 . . 4 . . . . . . ."
}

test "a click ends a run of numbers, but a button's key and a visit to the passage's box don't" {
  (act, start) = each<(Act, Text)>(
    (:click("Sharps"), "C D E ."),
    (:keys_in("Sharps", "enter"), "C D B ."),
    (:focus("Passage"), "C D B ."),
  )
  tab = open_blank()
  type_keys(tab, "0 2")
  perform(tab, act)
  if act is :focus(_) { tab.focus("Matrix") }
  type_keys(tab, "e")
  expect line(tab, 1).starts_with(start)
}

// Each thing that can come between two notes, and whether a run of numbers outlasts it.
fn interludes() -> List<(Act, Bool)> {
  [
    (:keys("space"), true),
    (:keys(", space space"), true),
    (:keys("enter"), true),
    (:keys("backspace"), true),
    (:keys("delete escape"), true),
    (:keys("ctrl+z"), true),
    (:keys("right"), false),
    (:keys("shift+down"), false),
    (:keys("end"), false),
    (:click(square(1, 6)), false),
    (:click("Help"), false),
    (:click(piano_key(7)), false),
    (:paste("5 6"), false),
    (:paste("H"), false),
  ]
}

test "a typed letter is read by the note before it and what came between, in any spelling" {
  set_time_limit(120s)
  turn = each(0..interludes().size)
  (interlude, keeps_run) = interludes()[turn]
  openings = [("7", true), ("11", true), ("t", true), ("0 A", true), ("B", false), ("0 eb", false)]

  // Each has the pitch that it stands for among numbers, and then elsewhere.
  letters = [("e", 11, 4), ("A", 10, 9), ("E", 11, 4), ("a", 10, 9)]
  tab = open_blank()
  for round, (opening, is_number) in openings {
    choice = Choice.all[(turn / letters.size + round) % Choice.all.size]
    tab.click(choice.label)
    type_at(tab, 1, 2, opening)
    perform(tab, interlude)
    if interlude == :click("Help") { tab.press("escape") }
    target = css("#{tab.attribute("Matrix", "aria-activedescendant") else ""}")
    (letter, as_number, as_name) = letters[(turn + round) % letters.size]
    tab.press(letter)
    meant = if is_number and keeps_run { as_number } else { as_name }
    expect tab.texts(target) == [choice.spelling(saved_sheet(tab).signs).write(meant)]
  }
}
