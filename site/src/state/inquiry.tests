import random
import test_tabs { BrowserTab, css }
import ../page_helpers {
  Act, are_just, cursor, explanation, labels, open_blank, open_sheet, perform, piano_key,
  saved_sheet, square, square_at, type_at, type_keys,
}
import ../rules/helpers { cell, drawn_sheet, entry }
import ../rules/pitch { Pitch }
import ../rules/row { all_cells }
import ../rules/sheet { Sheet }
import ../rules/solution { solve }
import ../rules/wording { place }

with test_tabs

fn notice(tab: BrowserTab) -> List<Text> { tab.texts(css(".clash-notice p")) }

test "while a clash stands, a deduced note and an open cell are explained beside a notice" {
  tab = open_blank()
  type_keys(tab, "C D E C")
  expect explanation(tab)[0] == "C clashes in row 1, column 4"

  tab.click(square(2, 1))
  expect explanation(tab) == [
    "B♭ is deduced in row 2, column 1",
    "From column 2 to column 1, row 1 goes D to C, down 2 semitones. "
      + "Row 2 must do the same, from C to B♭.",
  ]
  expect labels(tab, ".cause") == ["row 1, column 1: C, typed", "row 1, column 2: D, typed"]
  expect notice(tab) == ["A clash stands in row 1, column 4."]

  tab.click(square(1, 8))
  expect explanation(tab)[1] == "It could be D♭, E♭, F, G♭, G, A♭, A, B♭ or B."
  expect notice(tab) == ["A clash stands in row 1, column 4."]
}

test "the notice's button and a new note each bring the clash back, and clearing it ends both" {
  tab = open_blank()
  type_keys(tab, "C D E C")
  tab.click(square(1, 8))
  tab.click("Go to the clash")
  expect cursor(tab) == "row 1, column 4: C, clashes"
  expect explanation(tab)[0] == "C clashes in row 1, column 4"
  expect tab.texts(css(".inspector button")) == ["Clear this C", "Keep it, and clear 1 other note"]

  type_at(tab, 1, 6, "F")
  expect explanation(tab)[0] == "C clashes in row 1, column 4"
  tab.click("Clear this C")
  expect tab.count(css(".clashing")) == 0 and notice(tab).is_empty()
}

// Holds the card, the rings and the notice against the sheet that's saved.
fn check_card(tab: BrowserTab, is_asking: Bool) {
  grid = solve(saved_sheet(tab).entries)
  (standing, label) = (grid.verdict.clashes, cursor(tab))
  spot = all_cells().first_where(it => label.starts_with("{place(it)}:")) else panic("no cursor")
  here = standing.first_where(it => it.cell == spot)
  var explained: Entry? = none
  if tab.count(css(".fragment")) == 1 {
    expect are_just(tab, ".cause", [])
  } else if (if is_asking or here is not none { here } else { standing.last() }) is some(clash) {
    explained = clash
    expect explanation(tab)[0].ends_with("clashes in {place(clash.cell)}")
    expect are_just(tab, ".cause", reason.for_clash(grid.verdict, clash).causes.map(it => it.cell))
  } else {
    (heading, ringed) = match grid.mark(spot) {
      :deduced(_) => ("is deduced", reason.for_note(grid.verdict, spot).causes)
      :blank => ("Still open", List<Entry>())
      else => ("is typed", List<Entry>())
    }

    expect explanation(tab)[0].ends_with("{heading} in {place(spot)}")
    expect are_just(tab, ".cause", ringed.map(it => it.cell))
  }

  if standing.last() is some(latest) and explained != latest {
    expect notice(tab) is [words] and words.ends_with("in {place(latest.cell)}.")
  } else {
    expect notice(tab).is_empty()
  }
}

// What an act does to the explanation. A move changes no note, and asks about the cursor's cell. So
// does a note, if it was there already. The other acts never ask.
type Purpose = move | note | other

// One act of each kind, at a drawn place on this sheet. A click comes first, and then a typed note.
fn drawn_acts(sheet: Sheet, edit generator: random.Rng) -> List<(Act, Purpose)> {
  old_note = sheet.entries[generator.below(sheet.entries.size)]
  spot = if generator.below(3) == 0 {
    old_note.cell
  } else {
    cell(generator.below(11), generator.below(12))
  }

  pitch = Pitch(generator.below(12))
  var acts: List<(Act, Purpose)> = [
    (:click(square_at(spot)), :move),
    (:type_at(spot, "{pitch} "), :note),
    (:type_at(old_note.cell, "{old_note.pitch} "), :move),
    (:drag(cell(0, 0), cell(0, 2)), :move),
    (:click(piano_key(pitch)), :note),
    (:paste("{pitch}"), :other),
    (:save_in_other_tab(sheet.without([old_note.cell])), :other),
    (:reload, :other),
  ]
  for key in ["right", "home", "enter", "space", "shift+down"] {
    acts.push((:keys_in("Matrix", key), :move))
  }

  for key in ["delete", "backspace", "escape", "ctrl+z", "ctrl+shift+z"] {
    acts.push((:keys_in("Matrix", key), :other))
  }

  acts
}

test "on a drawn sheet, a move explains the cursor's cell, and an edit explains a clash" {
  set_time_limit(120s)
  seed = u32(each(0..4))

  // One of these two always clashes.
  tab = open_sheet(drawn_sheet(seed).entries + [entry(11, 9, 0), entry(11, 10, 0)])
  var generator = random.new(seed), is_asking = false
  check_card(tab, is_asking)

  // Each kind is tried after a click on half of the sheets, and after a note on the others.
  var kinds = List.filled_by(drawn_acts(saved_sheet(tab), edit generator).size, kind => Int(kind))
  generator.shuffle(edit kinds)
  for kind in kinds.flat_map(it => [Int(seed % 2), it]) {
    before = saved_sheet(tab)
    (act, purpose) = drawn_acts(before, edit generator)[kind]
    perform(tab, act)
    is_changed = saved_sheet(tab) != before
    if purpose == :move { expect not is_changed }
    if is_changed or act == :reload {
      is_asking = false
    } else if purpose != :other {
      is_asking = true
    }

    check_card(tab, is_asking)
  }
}

test "an edit explains the clash even if it brings back the sheet that was asked about" {
  tab = open_blank()
  type_keys(tab, "C D E C")
  tab.click(square(2, 1))
  for key in each(["ctrl+z", "ctrl+shift+z"], ["F", "ctrl+z"]) { tab.press(key) }
  expect explanation(tab)[0] == "C clashes in row 1, column 4"
}

test "a note that's typed again only moves the cursor, however it's spelled" {
  tab = open_blank()
  type_keys(tab, "C D E C")
  type_at(tab, 1, 1, each("C", "B#", "0"))
  expect explanation(tab)[0] == "D is typed in row 1, column 2"
}

test "the notice counts the clashes, and its button goes to the latest" {
  tab = open_blank()
  type_at(tab, 5, 1, "E E")
  type_at(tab, 1, 2, "C C")
  tab.click(square(5, 2))
  expect explanation(tab)[0] == "E clashes in row 5, column 2"
  expect notice(tab) == ["2 clashes stand. The latest is in row 1, column 3."]
  tab.click("Go to the clash")
  expect cursor(tab) == "row 1, column 3: C, clashes" and tab.is_focused("Matrix")
}

test "a note that's only renamed explains the next cell, as one that's typed again does" {
  tab = open_blank()
  type_keys(tab, "Db D E Db")
  type_at(tab, 1, 1, "C#")
  expect explanation(tab)[0] == "D is typed in row 1, column 2"
}
