import ./signs { all_flat }

test "the black keys have two names, and the white keys one" {
  expect Spelling.sharps.write(1) == "C♯" and Spelling.flats.write(1) == "D♭"
  expect Spelling.sharps.write(11) == "B" and Spelling.flats.write(11) == "B"
  expect Spelling.numbers.write(10) == "10"
}

test "one pitch can be typed in many ways" {
  expect read(each("A#", "a♯", "Bb", "bb", "B♭", "10", "t")) == 10
}

test "an accidental can cross to a white key, or round the octave" {
  expect read("Cb") == 11 and read("B#") == 0 and read("E#") == 5 and read("fb") == 4
}

test "anything else isn't a note" {
  expect read(each("", "H", "#", "♭", "é", "12", "-1", "01", "C##", "EB", "C4", " C")) is none
}

test "as typed, each black key has its own sign, and a white key none" {
  spelling =
    Spelling.as_typed(all_flat.with_sign(6, :sharp).with_sign(11, :flat).with_sign(0, :sharp))
  expect List.filled_by(12, n => spelling.write(n)).join(" ") == "C D♭ D E♭ E F F♯ G A♭ A B♭ B"
}
