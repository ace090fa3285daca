import random
import ./helpers { cell, shuffled_row }
import ./pitch { Spelling }
import ./trace_model { drawn_passage, drawn_row }

// The chords that count, as in "0 4 7, 2".
fn counted(text: Str) -> Text {
  notes = read(text).notes
  chords = List.filled_by(notes.last().map(it => it.chord + 1) else 0, chord => {
    notes.filter(it => it.chord == chord).map(it => "{it.pitch}").join(" ")
  })

  chords.join(", ")
}

test counted {
  ""                            => ""
  " | . , "                     => ""
  "Bb F|C,B♮\tA . f♯\r\nG"      => "10, 5, 0, 11, 9, 6, 7"
  "(G E C)D(F|\nA)"             => "0 4 7, 2, 5 9"
  "C C | B# (C) (C C) D C"      => "0, 2, 0"
  "(C E) (E C C) (C E G)"       => "0 4, 0 4 7"
  "C (C E) E"                   => "0, 0 4, 4"
  "(C D E F G A C)"             => "0 2 4 5 7 9"
  "(t 5 0 e) 9 6 1 3 | 7 8 2 4" => "0 5 10 11, 9, 6, 1, 3, 7, 8, 2, 4"
  "(A B)\n0"                    => "10 11, 0"
  "(A B) | C 0"                 => "9 11, 0"
  "0 e\nC e"                    => "0, 11, 0, 4"
}

test "repeats and doublings stay as they were written, and stand for the notes that count" {
  (c, e, d) =
    (Note { chord: 0, pitch: 0 }, Note { chord: 0, pitch: 4 }, Note { chord: 1, pitch: 2 })
  expect read("(E C E) (C E) D D").written == [[e, c, e], [c, e], [d], [d]]
}

test "each mistake is refused with its own reason" {
  expect read("Bb F H") fails :not_a_note("H")
  expect read("H".repeat(21)) fails :not_a_note("HHHHHHHHHHHHHHHHHHHH")
  expect read("[C E]") fails :not_a_note("[C")
  expect read("Bb (F C") fails :unclosed_bracket
  expect read("Bb F) C") fails :unopened_bracket
  expect read("(Bb (F C))") fails :nested_bracket
  expect read(each("Bb () C", "( | )")) fails :empty_bracket
  expect read("(C D E F G A B)") fails :large_chord(7)
}

test "240 notes that count are read, and 241 aren't" {
  full = each("C D ".repeat(120), "C C D ".repeat(120), "(C D E) (C F G) ".repeat(40))
  expect read(full).notes.size == 240
  expect read(full + "A") fails :too_long
}

test "a row is read as in a paste, in any spelling and layout" (seed: u32, spelling: Spelling) {
  text = shuffled_row(seed).notes.map(note => spelling.write(note)).join(each(" ", ",", "\t", "\n"))
  written = text.replace("10", each("10", "t", "A")).replace("11", each("11", "e", "B"))
  expect read(written).notes.map(it => it.pitch)
    == notation.read(written, cell(0, 0)).map(it => it.entry.pitch)
}

test "a drawn passage has the same notes in any spelling" (seed: u32, spelling: Spelling) {
  passage = read(drawn_passage(drawn_row(seed), seed))
  chords = passage.written.map(notes => notes.map(note => spelling.write(note.pitch)).join(" "))
  expect read(chords.map(chord => "({chord})").join("")) == passage
}

test "any run of separators is as good as a space, whatever it touches" (
  seed: u32,
  spelling: Spelling,
) {
  var generator = random.new(seed), text = ""
  passage = read(drawn_passage(drawn_row(seed), seed))
  words = passage.written.flat_map(notes => {
    [Text("(")] + notes.map(note => spelling.write(note.pitch)) + [Text(")")]
  })

  separators = [".", ",", "|", " ", "\t", "\n"]
  for word in [Text("")] + words {
    text += word
    for _ in 0..=generator.below(3) { text += separators[generator.below(separators.size)] }
  }

  expect read(text) == passage
}
