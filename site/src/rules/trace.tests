import ./form { top_row }
import ./helpers { opus_33a }
import ./passage

const p10 = top_row
const r10 = top_row.reversed()

// Each letter begins a role's name, except that x is an extra note. The form's notes count from 1.
fn stating(form: Form, at: Size, from: Int, letters: Str, shared: Overlap = 0) -> Part {
  var moves = List<Move>()
  for letter in letters.bytes {
    role = Role.all["rwelmx".find(letter) else panic("no such role")]
    moves.push(match moves.last() {
      some(last) => Move { role, at: last.next_at(), step: last.next_step() }
      none => Move { role, at, step: from - 1 }
    })
  }

  :statement(Statement { form, moves, shared })
}

// Each chord is taken as it's written.
fn holds(text: Str, parts: [Part], row: Row = opus_33a()) -> Bool {
  read = passage.read(text)
  Trace { notes: read.written.flatten(), parts }.is_true(row, read.notes)
}

test "a trace has to account for each note once, in order" {
  run = stating(p10, 1, 1, "rrrr")
  expect holds("", []) and holds("D Bb F C B", [:stray(0), run])
  expect not holds("D", []) and not holds("D Bb F C B", [run])
  expect not holds("D Bb F C B D", [:stray(0), run])
  expect not holds("D Bb F C B", [:stray(0), :stray(1), run])

  notes = passage.read("(C D) E").notes
  strays: List<Part> = [:stray(0), :stray(1), :stray(2)]
  for (order, is_true) in [([1, 0, 2], true), ([0, 2, 1], false), ([0, 0, 2], false)] {
    expect Trace { notes: order.map(at => notes[at]), parts: strays }.is_true(opus_33a(), notes)
      == is_true
  }
}

fn is_p10(text: Str, letters: Str) -> Bool { holds(text, [stating(p10, 0, 1, letters)]) }

test is_p10 {
  "Bb F C B", "rrrr"                            => true
  "Bb F C", "rrr"                               => false
  "Bb F C D", "rrrr"                            => false
  "Bb F C B D", "rrrrw"                         => false
  "Bb F C B A D", "rrrrrw"                      => true
  "Bb F C B A F#", "rrrrrw"                     => false
  "F Bb C B A F#", "elrrrr"                     => true
  "F D C B A F#", "elrrrr"                      => false
  "F C B A F#", "mrrrrr"                        => false
  "Bb C B A F#", "rmrrrr"                       => true
  "Bb F C B A", "rrrrrm"                        => false
  "Bb F D C B A F#", "rrxrrrr"                  => true
  "Bb F C B A F# D", "rrrrrrx"                  => false
  "Bb F C B A C#", "rrrrre"                     => false
  "Bb F C B A C# C# D#", "rrrrrer"              => false
  "D F C B A F# C# D# G Ab C", "wrrrrrrrrrw"    => false
  "D F C B A F# C# D# G Ab D C", "wrrrrrrrrrrw" => true
  "D F C B A F# C# D# G Ab F C", "wrrrrrrrrrww" => false
}

test "shared notes end one form and begin the next, and are right in both" {
  expect holds("G Ab D E D Ab G", [
    stating(p10, 0, 9, "rrr", shared: 1),
    stating(r10, 3, 1, "rrrr"),
  ])
  expect not holds("G Ab D E", [stating(p10, 0, 9, "rrr", shared: 1), :stray(3)])
  expect not holds("G Ab E D Ab G", [
    stating(p10, 0, 9, "rr", shared: 2),
    stating(r10, 2, 1, "rrrr"),
  ])
  expect holds("G Ab (E D) Ab G", [stating(p10, 0, 9, "rr", shared: 2), stating(r10, 2, 1, "rrrr")])

  // D is the last note of one statement and the first of another, but not of their forms.
  expect not holds("D# G Ab D Ab G D#", [
    stating(p10, 0, 8, "rrr", shared: 1),
    stating(r10, 3, 2, "rrrr"),
  ])
}

test "five or six notes are shared only if they're one whole chord" {
  five = [stating(p10, 0, 7, "r", shared: 5), stating(r10, 1, 1, "rrrrrr")]
  expect holds("C# (E D Ab G D#) C#", five)
  expect not holds("C# (E D Ab G D# C#)", five)

  six = [stating(p10, 0, 6, "r", shared: 6), stating(r10, 1, 1, "rrrrrr")]
  expect holds("F# (E D Ab G D# C#)", six)
  expect not holds("F# (E D Ab G D#) C#", six)

  // In a chromatic row, the next form has the five notes in the same order.
  parts = [
    stating(p10, 0, 7, "r", shared: 5),
    stating(Form { kind: :prime, line: 5 }, 1, 1, "rrrrr"),
  ]
  expect holds("6 (7 8 9 10 11)", parts, row: Row.chromatic())
  for text in ["6 7 8 9 10 11", "6 (7 8 9 10) 11", "6 (7 8) (9 10 11)", "(6 7 8 9 10 11)"] {
    expect not holds(text, parts, row: Row.chromatic())
  }
}

test "each slip, stray and incomplete statement is a fault" {
  parts = [:stray(0), stating(p10, 1, 1, "elrrrrmrrrrr"), stating(r10, 12, 3, "rrxrrrr")]
  expect cost_of(parts) == Cost { faults: 5, statements: 2, slips: 3 }
}
