// Where notes sit on a staff, and which of them need a sign.
import ./pitch { Pitch, Spelling }

pub table Accidental | sign: Str {
  sharp              | "♯"
  flat               | "♭"
  natural            | "♮"
}

// `degree` counts lines and spaces up from C.
pub data Head { degree: Int, accidental: Accidental? }

const white_keys: [Pitch; 7] = [0, 2, 4, 5, 7, 9, 11]

// The pitch that a head stands for, going by its own sign.
spec fn sounds(head: Head, pitch: Pitch) -> Bool {
  shift = if head.accidental == Accidental.sharp {
    1
  } else if head.accidental == Accidental.flat {
    -1
  } else {
    0
  }

  0 <= head.degree < 7 and [0, 2, 4, 5, 7, 9, 11][head.degree] + shift == pitch
}

// What a reader would call the note, leaving out a natural sign.
spec fn name_of(head: Head) -> Text {
  letter = ["C", "D", "E", "F", "G", "A", "B"][head.degree]
  if head.accidental == Accidental.sharp {
    "{letter}♯"
  } else if head.accidental == Accidental.flat {
    "{letter}♭"
  } else {
    letter
  }
}

// A white key gets a natural sign if its letter has already been altered. A staff can't show
// numbers, so that spelling is engraved with sharps.
pub fn heads(notes: [Pitch], spelling: Spelling) -> List<Head> {
  claim result.size == notes.size and every at, pitch in notes { sounds(result[at], pitch) }

  // The staff and the text never call a pitch by different names.
  claim spelling == :numbers
    or every at, pitch in notes { name_of(result[at]) == spelling.write(pitch) }

  // A sign lasts, so a head that has none never follows one that's altered on the same line or
  // space.
  claim every at, head in result {
    head.accidental is not none or every earlier in result[..at] { earlier.degree != head.degree }
  }

  var engraved = List<Head>()
  for pitch in notes {
    below = white_keys.count(white => white <= pitch) - 1
    engraved.push(
      if white_keys.has(pitch) {
        is_altered = engraved.any(head => head.degree == below)
        Head { degree: below, accidental: if is_altered { Accidental.natural } else { none } }
      } else if spelling.uses_flat(pitch) {
        Head { degree: below + 1, accidental: Accidental.flat }
      } else {
        Head { degree: below, accidental: Accidental.sharp }
      }
    )
  }

  engraved
}
