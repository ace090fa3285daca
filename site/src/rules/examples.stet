// Sheets to start from.
import ./notation
import ./row { Cell, Row }
import ./sheet { Sheet }

pub table Example | title: Str                        | notes: Str {
  piano_piece     | "Schoenberg, Piano Piece Op. 33a" | "Bb F C B A F# C# D# G Ab D E"
  suite           | "Schoenberg, Suite Op. 25"        | "E F G Db Gb Eb Ab D B C A Bb"
  violin_concerto | "Berg, Violin Concerto"           | "G Bb D F# A C E G# B C# D# F"
  lyric_suite     | "Berg, Lyric Suite"               | "F E C A G D Ab Db Eb Gb Bb B"
  concerto        | "Webern, Concerto Op. 24"         | "B Bb D Eb G F# G# E F C C# A"
  quartet         | "Webern, String Quartet Op. 28"   | "Bb A C B D# E C# D Gb F Ab G"
  notebook        | "Dallapiccola, Quaderno musicale" | "A# B Eb Gb Ab D Db F G C A E"
  puzzle          | "A puzzle, one note from done"    | scattered_notes
}

// Nine notes of the Violin Concerto's matrix. One other row fits them too.
const scattered_notes: Str = """
  G  .  .  .  .  .  .  .  .  .  .  .
  .  .  .  .  .  .  .  .  Ab .  .  .
  .  .  .  B  .  .  .  .  .  .  .  .
  .  .  .  .  .  .  .  .  .  .  .  .
  .  .  .  .  .  .  .  Gb .  .  .  .
  .  .  .  .  .  .  .  .  .  .  Bb .
  .  .  .  .  .  .  .  .  .  .  .  .
  .  .  .  .  .  .  .  .  .  .  D  .
  .  .  .  .  .  .  C  .  .  .  .  .
  .  E  .  .  .  .  .  .  .  .  .  .
  .  .  .  .  .  .  .  .  .  .  .  .
  .  .  .  .  .  .  .  .  .  Eb .  .
  """

pub fn Example.sheet(self) -> Sheet {
  written = notation.read(@notes, Cell { row: 0, column: 0 }) catch _ {
    panic("an example can't be read")
  }

  Sheet().with_written(written)
}

// The piece that this row comes from, if it's one of the examples.
pub fn source_of(row: Row) -> Example? {
  Example.all.first_where(example => example.sheet().entries.map(it => it.pitch) == row.notes[..])
}
