// Where notes sit on a staff, and which of them need a sign.
import ./pitch { Pitch, Spelling }

pub table Accidental | sign: Str {
  sharp              | "♯"
  flat               | "♭"
  natural            | "♮"
}

// `degree` counts lines and spaces up from C.
pub data Head { degree: Int, accidental: Accidental? }

const white_keys: [Pitch; 7] = [0, 2, 4, 5, 7, 9, 11]

// A white key gets a natural sign if its letter has already been altered. A staff can't show
// numbers, so that spelling is engraved with sharps.
pub fn heads(notes: [Pitch], spelling: Spelling) -> List<Head> {
  var engraved = List<Head>()
  for pitch in notes {
    below = white_keys.count(white => white <= pitch) - 1
    engraved.push(
      if white_keys.has(pitch) {
        is_altered = engraved.any(head => head.degree == below)
        Head { degree: below, accidental: if is_altered { Accidental.natural } else { none } }
      } else if spelling == :flats {
        Head { degree: below + 1, accidental: Accidental.flat }
      } else {
        Head { degree: below, accidental: Accidental.sharp }
      }
    )
  }

  engraved
}
