// A few neighboring notes of a form, and the other places where they occur.
import ./form { Form, Kind, all_forms }
import ./pitch { Pitch }
import ./row { Cell, Entry, Position }
import ./sheet { Sheet }
import ./solution { Solution }

// Some of a form's notes, from one step to a later one. Both ends are included.
pub data Span { form: Form, first: Position, last: Position } where first < last

pub fn Span.whole(form: Form) -> Span { Span { form, first: 0, last: 11 } }

pub fn Span.first_half(form: Form) -> Span { Span { form, first: 0, last: 5 } }

pub fn Span.size(self) -> Size { @last - @first + 1 }

pub fn Span.cells(self) -> List<Cell> {
  claim result.size == @last - @first + 1
  claim every step in @first..=@last { result[step - @first] == @form.cell(step) }

  List.filled_by(@size(), at => @form.cell(@first + at))
}

// The span from one cell toward another. If they aren't in line, it follows the longer direction.
pub fn Span.between(from: Cell, to: Cell) -> Span? {
  claim (result is none) == (from == to)
  claim if result is some(span) { span.form.cell(span.first) == from }
  claim if result is some(span) {
    span.form.cell(span.last)
      == if (to.column - from.column).abs() >= (to.row - from.row).abs() {
        Cell { row: from.row, column: to.column }
      } else {
        Cell { row: to.row, column: from.column }
      }
  }

  if from == to { return none }
  is_across = (to.column - from.column).abs() >= (to.row - from.row).abs()
  (form, first, last) = if is_across {
    (Form { kind: :prime, line: from.row }, from.column, to.column)
  } else {
    (Form { kind: :inversion, line: from.column }, from.row, to.row)
  }

  if first < last { return Span { form, first, last } }
  Span { form: form.reversed(), first: 11 - first, last: 11 - last }
}

spec fn is_between(cell: Cell, from: Cell, to: Cell) -> Bool {
  min(from.row, to.row) <= cell.row <= max(from.row, to.row)
    and min(from.column, to.column) <= cell.column <= max(from.column, to.column)
}

// A selection along a line has both of its ends, every cell between them, and no other.
pub proof fn a_selection_has_just_its_cells(from: Cell, to: Cell, cell: Cell) {
  require from.row == to.row or from.column == to.column
  claim if Span.between(from, to) is some(span) {
    span.cells().has(cell) == is_between(cell, from, to)
  }

  if Span.between(from, to) is some(span) {
    spec steps = (cell.row - from.row).abs() + (cell.column - from.column).abs()
    prove if is_between(cell, from, to) { span.cells()[steps] == cell }
  }
}

// Clearing a selection leaves no entry in it, and loses none outside it.
pub proof fn clearing_takes_just_the_selection(sheet: Sheet, from: Cell, to: Cell, entry: Entry) {
  require from.row == to.row or from.column == to.column
  claim if Span.between(from, to) is some(span) {
    sheet.without(span.cells()).entries.has(entry)
      == (sheet.entries.has(entry) and not is_between(entry.cell, from, to))
  }

  a_selection_has_just_its_cells(from, to, entry.cell)
}

// The span's notes, unless one of its cells is blank or clashes.
pub fn Span.notes(self, solution: Solution) -> List<Pitch>? {
  claim if result is some(notes) { spells(solution, self, notes) }
  claim (result is none) == any step in @first..=@last { solution.note(@form.cell(step)) is none }

  var notes = List<Pitch>()
  for step in @first..@last + 1 { notes.push(try solution.note(@form.cell(step))) }
  notes
}

spec fn spells(solution: Solution, span: Span, notes: [Pitch]) -> Bool {
  notes.size == span.last - span.first + 1
    and every at, pitch in notes { solution.note(span.form.cell(span.first + at)) == pitch }
}

fn spans_in(form: Form, size: Size) -> List<Span> {
  claim every span: Span {
    result.has(span) == (span.form == form and span.size() == size)
  }

  claim result.all_distinct(span => span)

  if not (2 <= size <= 12) { return [] }
  spans = List.filled_by(13 - size, first => Span { form, first, last: first + size - 1 })
  prove every span: Span {
    span.form != form or span.size() != size or spans[span.first] == span
  }

  spans
}

fn all_spans(size: Size) -> List<Span> {
  claim every span: Span { result.has(span) == (span.size() == size) }
  claim result.all_distinct(span => span)

  forms = all_forms()
  var spans = List<Span>()
  for done, form in forms {
    invariant every span: Span {
      spans.has(span) == (span.size() == size and forms[..done].has(span.form))
    }

    spans.extend(spans_in(form, size))
  }

  spans
}

// Every place where these notes come in this order, reading in any of the four directions.
pub fn occurrences(solution: Solution, notes: [Pitch]) -> List<Span> {
  claim every span: Span { result.has(span) == spells(solution, span, notes) }
  claim result.all_distinct(span => span)

  all_spans(notes.size).filter(span => has_in_order(solution, span, notes))
}

fn has_in_order(solution: Solution, span: Span, notes: [Pitch]) -> Bool {
  require span.size() == notes.size
  claim result == spells(solution, span, notes)

  for at, pitch in notes {
    if solution.note(span.form.cell(span.first + at)) != pitch { return false }
  }

  true
}

spec fn gathers(solution: Solution, span: Span, notes: [Pitch]) -> Bool {
  span.notes(solution) is some(found) and is_permutation(found, notes)
}

// Every place where these notes come side by side, in any order. Each is given once, read forward.
pub fn gatherings(solution: Solution, notes: [Pitch]) -> List<Span> {
  claim every span: Span {
    result.has(span) == (span.form.kind is :prime | :inversion and gathers(solution, span, notes))
  }

  claim result.all_distinct(span => span)

  forward = all_spans(notes.size).filter(span => not span.form.kind.is_backward())
  forward.filter(span => has_in_any_order(solution, span, notes))
}

fn has_in_any_order(solution: Solution, span: Span, notes: [Pitch]) -> Bool {
  claim result == gathers(solution, span, notes)

  found = span.notes(solution) else return false
  found.sorted() == notes.sorted()
}
