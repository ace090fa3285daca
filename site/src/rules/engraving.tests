import ./signs { all_flat }

fn written(notes: [Pitch], spelling: Spelling) -> Text {
  letters = ["C", "D", "E", "F", "G", "A", "B"]
  heads(notes, spelling).map(it => "{letters[it.degree]}{it.accidental?.sign else ""}").join(" ")
}

test "a black key sits below or above, and its letter later needs a natural" {
  expect written([10, 9, 11, 0, 1], :flats) == "B♭ A B♮ C D♭"
  expect written([10, 9, 11, 0, 1], each(:sharps, :numbers)) == "A♯ A♮ B C C♯"
}

test "as typed, one letter may be both a flat and a sharp" {
  mixed = Spelling.as_typed(all_flat.with_sign(3, :sharp))
  expect written([1, 3, 2, 4, 0], mixed) == "D♭ D♯ D♮ E C"
}
