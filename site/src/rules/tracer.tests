import ./helpers {
  in_chords, opus_28, opus_33a, overlapping, row_of, sharing_five, sharing_six, with_extra,
  with_slips, with_strays,
}
import ./passage
import ./trace_model { best_score, drawn_meeting, drawn_passage, drawn_row }

// Each part, with a statement's notes counted from 1 and its slips named.
fn outline(row: Row, text: Str) -> Text {
  parts = best_trace(row, passage.read(text).notes).parts.map(part => {
    :statement(it) = part else return "stray"
    var words = "{it.form.kind.symbol}{row.at(it.form.naming_cell())}"
    if it.covered() < 12 { words += " {it.span().first + 1}-{it.span().last + 1}" }
    for move in it.moves {
      if move.role.slips == 1 { words += " {move.role.name} {move.step + 1}" }
    }

    if it.shared > 0 { words += " shares {it.shared}" }
    words
  })

  parts.join(", ")
}

fn in_33a(text: Str) -> Text { outline(opus_33a(), text) }

test in_33a {
  ""                            => ""
  in_chords                     => "P10, RI3"
  with_slips                    => "P10 wrong 8, I3 missing 5, R10 early 5"
  with_extra                    => "P10 extra 6"
  "(t 5 0 e) 9 6 1 3 | 7 8 2 4" => "P10"
  "Bb F C B A F# C# D# G Ab D (E Eb Ab) Db D E G C Bb Gb F B A" => "P10, I3"
  with_strays                   => "P10 3-7, stray, stray, I3 1-6"
  "C D E F G A B"               => "stray, stray, stray, stray, stray, stray, stray"
}

test "forms may share their ends" { expect outline(opus_28(), overlapping) == "P10 shares 4, P6" }

test "whole forms have no fault where a repeat joins them" {
  expect in_33a("Bb F C B A F# C# D# G Ab D E E D Ab G D# C# F# A B C F Bb") == "P10 shares 1, R10"
  expect in_33a("Bb F C B A F# C# D# (G Ab D E) (E D Ab G) D# C# F# A B C F Bb")
    == "P10 shares 4, R10"
}

fn faults_and_statements(row: Row, text: Str) -> (Int, Int) {
  cost = cost_of(best_trace(row, passage.read(text).notes).parts)
  (cost.faults, cost.statements)
}

test "forms may share a whole chord of five or six" {
  expect in_33a(sharing_six) == "P10 shares 6, I3" and in_33a(sharing_five) == "P10 shares 5, R10"
  text = "(Bb F C B A F#) (C# D# G Ab D E) (C# D# G Ab D E) (Bb F C B A F#)"
  expect faults_and_statements(opus_33a(), text) == (0, 2)

  // The form in the middle has just one note to itself.
  chain = "Bb F C B A F# (C# D# G Ab D E) F# (A B C F Bb) F# C# D# G Ab D E"
  expect faults_and_statements(opus_33a(), chain) == (0, 3)
}

fn in_chromatic(text: Str) -> (Int, Int) { faults_and_statements(Row.chromatic(), text) }

// Five notes that aren't just one chord can't be shared.
test in_chromatic {
  "0 1 2 3 4 5 6 (7 8 9 10 11) 0 1 2 3 4 5 6"   => (0, 2)
  "0 1 2 3 4 5 6 7 8 9 10 11 0 1 2 3 4 5 6"     => (1, 2)
  "0 1 2 3 4 5 6 (7 8 9 10) 11 0 1 2 3 4 5 6"   => (1, 2)
  "0 1 2 3 4 5 6 (7 8) (9 10 11) 0 1 2 3 4 5 6" => (1, 2)
  "0 1 2 3 4 5 (6 7 8 9 10 11) 0 1 2 3 4 5 6"   => (1, 2)
  "0 1 2 3 4 5 6 (7 8 9 10 11 0) 1 2 3 4 5 6"   => (1, 2)
  "0 1 2 3 4 5 6 (7 8 9 10 11) 0 1 2 3 4 5"     => (1, 2)
}

test "the order in which a chord is written never breaks a tie" {
  expect in_33a("(C E G) (D F A) (B D F) (C E G)") == in_33a("(G E C) (F A D) (F B D) (E C G)")
}

test "240 notes are traced, even in the chords that the most forms fit" {
  set_time_limit(120s)
  (row, text) = each(
    (opus_33a(), "Bb F C B A F# C# D# G Ab D E "),
    (Row.chromatic(), "(0 1 2 3 4 5) (6 7 8 9 10 11) "),
  )

  expect cost_of(best_trace(row, passage.read(text.repeat(20)).notes).parts)
    == Cost { faults: 0, statements: 20, slips: 0 }
}

test "a drawn passage's trace costs just what a plain search finds" (seed: u32) {
  set_time_limit(120s)
  row = drawn_row(seed)
  notes = passage.read(drawn_passage(row, seed)).notes
  cost = cost_of(best_trace(row, notes).parts)
  expect best_score(row, notes) == (cost.faults, cost.statements, cost.slips)
}

test "so does the trace of two forms that meet on a large chord, or nearly" (seed: u32) {
  set_time_limit(5m)
  row = drawn_row(seed)
  notes = passage.read(drawn_meeting(row, seed)).notes
  cost = cost_of(best_trace(row, notes).parts)
  expect best_score(row, notes) == (cost.faults, cost.statements, cost.slips)
}
