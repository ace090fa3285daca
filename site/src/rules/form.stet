// The 48 forms of a row, which are the lines of its matrix read in each direction.
import ./pitch { Pitch, wrap }
import ./row { Cell, Position, Row }

pub table Kind         | symbol: Str | title: Str             | direction: Str {
  prime                | "P"         | "prime"                | "left to right"
  inversion            | "I"         | "inversion"            | "top to bottom"
  retrograde           | "R"         | "retrograde"           | "right to left"
  retrograde_inversion | "RI"        | "retrograde inversion" | "bottom to top"
}

pub fn Kind.is_backward(self) -> Bool { self is :retrograde | :retrograde_inversion }

pub fn Kind.is_across(self) -> Bool { self is :prime | :retrograde }

pub table Kind.reversed(self) -> Kind {
  :prime                => :retrograde
  :retrograde           => :prime
  :inversion            => :retrograde_inversion
  :retrograde_inversion => :inversion
}

// `line` is a row of the matrix if the kind is read across, and otherwise a column.
pub data Form { kind: Kind, line: Position }

pub const top_row = Form { kind: :prime, line: 0 }

// The form's place among all 48.
pub fn Form.index(self) -> Size { Int(@kind) * 12 + @line }

pub fn all_forms() -> List<Form> {
  claim result.size == 48 and result.all_distinct(form => form)
  claim every form: Form {
    result[Int(form.kind) * 12 + form.line] == form and result.has(form)
  }

  List.filled_by(48, index => Form { kind: Kind.all[index / 12], line: index % 12 })
}

// Where the form's note number `step` is, counting from 0.
pub fn Form.cell(self, step: Position) -> Cell {
  match @kind {
    :prime => Cell { row: @line, column: step }
    :inversion => Cell { row: step, column: @line }
    :retrograde => Cell { row: @line, column: 11 - step }
    :retrograde_inversion => Cell { row: 11 - step, column: @line }
  }
}

pub fn Form.reversed(self) -> Form {
  claim every step: Position { result.cell(step) == @cell(11 - step) }
  claim result.kind.is_backward() != @kind.is_backward()

  Form { kind: @kind.reversed(), line: @line }
}

// The cell whose note gives the form its number. A backward form takes the number of the form that
// it reverses, so R4 ends where P4 begins.
pub fn Form.naming_cell(self) -> Cell {
  @cell(if @kind.is_backward() { 11 } else { 0 })
}

pub fn Form.notes(self, row: Row) -> List<Pitch> {
  claim result.size == 12 and every step: Position { result[step] == row.at(@cell(step)) }

  List.filled_by(12, step => row.at(@cell(step)))
}

// Where a pitch comes in the form. It comes there and nowhere else.
pub fn Form.step_of(self, row: Row, pitch: Pitch) -> Position {
  claim row.at(@cell(result)) == pitch
  claim every step: Position { step == result or row.at(@cell(step)) != pitch }

  (first, own) = (row.notes[0], row.notes[@line])
  source = if @kind.is_across() { pitch + own - first } else { first + own - pitch }
  forward = row.position_of(wrap(source))
  if @kind.is_backward() { 11 - forward } else { forward }
}

spec fn notes_of(row: Row, kind: Kind, line: Position) -> [Pitch] { Form { kind, line }.notes(row) }

// These say what the four kinds are, as a textbook would, with no mention of cells. Each note of a
// prime is as far above its first note as the row's is, and each of an inversion is as far below.
pub proof fn primes_shift_and_inversions_mirror(row: Row, line: Position, step: Position) {
  spec rise = row.notes[step] - row.notes[0]
  claim notes_of(row, :prime, line)[step] == wrap(notes_of(row, :prime, line)[0] + rise)
  claim notes_of(row, :inversion, line)[step] == wrap(notes_of(row, :inversion, line)[0] - rise)
  claim top_row.notes(row)[step] == row.notes[step]
}

// R is P backward, and RI is I backward.
pub proof fn retrogrades_run_backward(row: Row, line: Position, step: Position) {
  claim notes_of(row, :retrograde, line)[step] == notes_of(row, :prime, line)[11 - step]
  claim notes_of(row, :retrograde_inversion, line)[step]
    == notes_of(row, :inversion, line)[11 - step]
}

// No shift of the row is missing from the 48. Each kind can begin on any pitch, in just one line.
pub proof fn each_kind_begins_once_on_each_pitch(row: Row, kind: Kind, pitch: Pitch) {
  spec edge = Form {
    kind: if kind.is_across() { :inversion } else { :prime },
    line: if kind.is_backward() { 11 } else { 0 },
  }

  claim every line: Position {
    (notes_of(row, kind, line)[0] == pitch) == (line == edge.step_of(row, pitch))
  }
}
