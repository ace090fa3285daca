import test_tabs { css, open_tab, wait }
import ../page_helpers {
  Act, Listener, enter_passage, heard, labels, line, open_blank, open_passage, open_sheet, perform,
  square, square_at, type_at,
}
import ../rules/helpers { cell, drawn_sheet, in_chords }
import ../rules/pitch { Spelling, all_pitches }
import ../rules/row { Entry }
import ../rules/sheet { Sheet }
import ../rules/solution { solve }
import ./speaker { Speaker }

with test_tabs, Speaker = Listener {}

test "a form's name plays it, and each cell lights as it sounds" {
  tab = open_tab("/")
  tab.click("Hear RI3")
  expect labels(tab, ".sounding") == ["row 12, column 8: A, deduced"]
  wait(5s)

  // A, B, F, G♭, B♭, C, G, E, D, D♭, A♭ and E♭, in the octave above middle C.
  expect heard() == [440, 494, 349, 370, 466, 262, 392, 330, 294, 277, 415, 311]
  expect tab.count(css(".sounding")) == 0
}

test "a second press stops a form, and another form takes over from it" {
  tab = open_tab("/")
  for name in ["P10", "P10", "P3", "R3"] { tab.click("Hear {name}") }
  wait(5s)
  expect heard().size == 14 and heard()[..3] == [466, 311, 440]
}

test "an edit ends what's playing" {
  tab = open_tab("/")
  tab.click("Hear P10")
  tab.press("delete")
  wait(5s)
  expect heard() == [466] and tab.count(css(".sounding")) == 0
}

test "renaming a note doesn't end what's playing" {
  tab = open_tab("/")
  tab.click("Hear P10")
  tab.paste("Matrix", "A#")
  wait(5s)
  expect heard().size == 12 and not tab.is_disabled("Undo")
}

test "blank cells are rests, and an empty line can't be played" {
  tab = open_blank()
  type_at(tab, 2, 4, "A  C")
  tab.click("Hear P in row 2")
  wait(5s)
  expect heard() == [440, 262] and tab.is_disabled("Hear P in row 3")
}

test "a fragment is played the way that it was selected" {
  tab = open_tab("/")
  tab.click(square(1, 5))
  for _ in 0..2 { tab.press("shift+left") }
  tab.click("Play the fragment")
  expect tab.is_visible("Stop the fragment")

  // The fragment lies in R10, which is in the list of partners, so its note lights there too.
  expect tab.texts(css(".notes .sounding")) == ["A"]
  wait(5s)
  expect heard() == [440, 494, 262] and tab.is_visible("Play the fragment")
}

test "a passage is played with each chord's notes together, and each lights as it sounds" {
  tab = open_passage(in_chords)
  tab.click("Play the passage")
  expect heard() == [262, 349, 466, 494] and tab.texts(css(".sounding b")) == ["B", "C", "F", "B♭"]

  // It's checked in the middle of each beat.
  wait(30s / 170)
  for chords in 2..=6 {
    wait(1m / 170)
    expect heard().size == chords * 4
  }

  expect heard()[20..] == [277, 294, 311, 415] and tab.is_visible("Stop the passage")
  wait(5s)
  expect heard().size == 24 and tab.count(css(".sounding")) == 0
}

test "a repeat is heard again, a doubling isn't, and no finished row is needed" {
  tab = open_blank()
  expect tab.is_disabled("Play the passage")
  enter_passage(tab, "A A (C E C)")
  tab.click("Play the passage")
  wait(5s)
  expect heard() == [440, 440, 262, 330]
  enter_passage(tab, "A H")
  expect tab.is_disabled("Play the passage")
}

test "a chord of six isn't too loud" {
  tab = open_passage("(C D E F G A)")
  tab.click("Play the passage")
  expect heard().size == 6 and Speaker.sound.calls.sum(call => call.args.tone.volume) < 1.0
}

test "a change to the passage's notes ends it, and doesn't end a form" {
  tab = open_passage("A B C")
  tab.click("Play the passage")
  enter_passage(tab, "A B D")
  wait(5s)
  expect heard() == [440]
  tab.click("Hear P10")
  enter_passage(tab, "A")
  wait(5s)
  expect heard().size == 13
}

test "the piano sounds a note, enters it, and lights the keys that fit next" {
  tab = open_blank()
  for name in ["A", "E♭", "C"] { tab.click("Enter {name}") }
  tab.click("Erase")
  expect heard() == [440, 311, 262] and line(tab, 1) == "A E♭ . . . . . . . . . ."
  expect tab.texts(css(".key.would-clash")) == ["E♭", "A"] and tab.is_focused("Matrix")

  // The note that's at the cursor would be replaced, so it doesn't count against itself.
  tab.click(square(1, 2))
  expect tab.texts(css(".key.would-clash")) == ["A"]
}

test "the key of a note that counts is lit, though a later note clashes with it" {
  tab = open_blank()
  type_at(tab, 1, 2, "C C D")
  tab.click(square(1, 2))
  expect tab.texts(css(".key.would-clash")) == ["D"]
  tab.click("Enter C")
  expect labels(tab, ".clashing") == ["row 1, column 3: C, clashes"]
}

test "on a drawn sheet, a key is lit just if pressing it makes no clash in that cell" {
  sheet = drawn_sheet(each(1, 2, 3, 4))
  tab = open_sheet(sheet.entries)

  // The oldest entry is the one that later notes may clash with, and the newest may be a clash.
  for spot in [sheet.entries[0].cell, sheet.entries[sheet.entries.size - 1].cell, cell(5, 7)] {
    tab.click(square_at(spot))
    clashing = all_pitches().filter(pitch => {
      solve(sheet.with_entry(Entry { cell: spot, pitch }).entries).mark(spot) is :clashing(_)
    })

    expect tab.texts(css(".key.would-clash")) == clashing.map(pitch => Spelling.flats.write(pitch))
  }
}

const p10 = [466, 349, 262, 494, 440, 370, 277, 311, 392, 415, 294, 330]

test "renaming a note by its keys doesn't end what's playing, and typing another note does" {
  (first, second, count) = each(("A", "#", 12), ("A", "space", 2), ("G", "#", 1))
  tab = open_tab("/")
  tab.click("Hear P10")
  tab.press(first)
  wait(500ms)
  tab.press(second)
  wait(5s)
  expect heard() == p10[..count]
}

test "a letter stops the playing at once just if no sign could make it the note that it replaced" {
  set_time_limit(120s)
  (column, replaced) = each((1, 10), (2, 5), (3, 0))
  tab = open_tab("/")
  for (letter, natural) in [("C", 0), ("D", 2), ("e", 4), ("F", 5), ("G", 7), ("a", 9), ("B", 11)] {
    tab.click(square(1, column))
    start = heard().size
    tab.click("Hear P10")
    tab.press(letter)
    wait(500ms)
    is_near = (natural - replaced).floor_mod(12) is 11 | 0 | 1
    expect heard()[start..] == p10[..if is_near { 2 } else { 1 }]
    tab.press("escape")
    if natural != replaced { tab.press("ctrl+z") }
  }
}

test "while a letter waits for its sign, the piece keeps its notes until it ends as another note" {
  set_time_limit(120s)

  // Each is what follows an A over the B♭, and whether the piece outlasts it.
  endings: List<(Act, Bool)> = [
    (:keys("#"), true),
    (:keys("shift"), true),
    (:keys("ctrl+z"), true),
    (:keys("# , F"), true),
    (:keys("# G"), false),
    (:keys("b"), false),
    (:keys("♮"), false),
    (:keys(","), false),
    (:keys("F"), false),
    (:keys("right"), false),
    (:keys("backspace"), false),
    (:click("Sharps"), false),
    (:focus("Passage"), false),
    (:save_in_other_tab(Sheet()), false),
  ]
  (ending, goes_on) = each(endings)
  tab = open_tab("/")
  tab.click("Play P10 with I3")
  tab.press("A")
  wait(500ms)
  perform(tab, ending)
  wait(500ms)
  expect heard() == [466, 156, 349, 208, 262, 139][..if goes_on { 6 } else { 4 }]
}

test "a letter that's read as a number can still be given its sign while a piece plays" {
  tab = open_tab("/")
  tab.click("Hear P10")
  type_at(tab, 1, 4, "11 A")
  wait(500ms)
  tab.press("♮")
  wait(5s)
  expect heard() == p10
}
