// The page's sentences about cells and notes. People count rows and columns from 1.
import ./form { Form, Kind }
import ./fragment { Span }
import ./layout { Layout, Slip }
import ./notation { Unreadable }
import ./passage { Refusal, max_chord_size, max_notes }
import ./pitch { Pitch, Spelling }
import ./reason { Because, ClashReason, NoteReason, Objection, Step }
import ./row { Cell, Entry }
import ./solution { Mark }

pub fn place(cell: Cell) -> Text { "row {cell.row + 1}, column {cell.column + 1}" }

pub fn mark(shown: Mark, spelling: Spelling) -> Text {
  match shown {
    :blank => "blank"
    :typed(pitch) => "{spelling.write(pitch)}, typed"
    :deduced(pitch) => "{spelling.write(pitch)}, deduced"
    :clashing(pitch) => "{spelling.write(pitch)}, clashes"
  }
}

fn located(entry: Entry, spelling: Spelling) -> Text {
  "{spelling.write(entry.pitch)} in {place(entry.cell)}"
}

// Goes the shorter way round, as a musician would hear it.
pub fn interval(semitones: Pitch) -> Text {
  if semitones <= 6 {
    return "up {Int(semitones).with_noun("semitone", "semitones")}"
  }

  "down {(12 - semitones).with_noun("semitone", "semitones")}"
}

pub fn deduction(reason: NoteReason, spelling: Spelling) -> Text {
  because(reason.because, spelling) + covers(reason.hidden, "a clash", spelling)
}

fn because(reason: Because, spelling: Spelling) -> Text {
  match reason {
    :diagonal => "The diagonal is the same note all the way down."
    :step(rectangle) => step(rectangle, spelling)
    :last_in_row => "It's the only pitch that this row hasn't used."
    :last_in_column => "It's the only pitch that this column hasn't used."
    :combined => "Taken together, the intervals between the ringed notes leave no other choice."
  }
}

fn step(rectangle: Step, spelling: Spelling) -> Text {
  (from, to, start) = (rectangle.from, rectangle.to, rectangle.start)
  "From column {from.cell.column + 1} to column {to.cell.column + 1}, row {from.cell.row + 1} "
    + "goes {spelling.write(from.pitch)} to {spelling.write(to.pitch)}, "
    + "{interval(rectangle.semitones())}. Row {start.cell.row + 1} must do the same, from "
    + "{spelling.write(start.pitch)} to {spelling.write(rectangle.end().pitch)}."
}

pub fn objection(clash: Entry, reason: ClashReason, spelling: Spelling) -> Text {
  argument(clash, reason.objection, spelling) + covers(reason.hidden, "another clash", spelling)
}

fn covers(hidden: [Entry], cover: Str, spelling: Spelling) -> Text {
  var text = ""
  for note in hidden {
    text += " The diagonal's {spelling.write(note.pitch)} belongs in {place(note.cell)}, where "
      + "{cover} covers it."
  }

  text
}

fn argument(clash: Entry, reason: Objection, spelling: Spelling) -> Text {
  match reason {
    :repeat(other) => "{double(clash, other, spelling)} A line uses each pitch only once."
    :repeat_of_deduced(other) =>
      "{double(clash, other, spelling)} That one is forced by the ringed notes."
    :must_be(pitch, why) => "This cell has to be {spelling.write(pitch)}. {because(why, spelling)}"
    :leads_to_repeat(forced, other) => {
      // The other note may be the clash itself, or the diagonal that it would fill.
      is_its_own = other == clash or (other.cell.is_diagonal() and clash.cell.is_diagonal())
      verb = if is_its_own { "would also have" } else { "already has" }
      "Its intervals would force {located(forced, spelling)}. {double(forced, other, spelling, verb: verb)}"
    }
    :odd_mirror(other) =>
      "It faces the {located(other, spelling)} across the diagonal. Such notes lie equally far "
        + "above and below the diagonal's note, so they can't be an odd number of semitones apart."
    :no_room =>
      "No row can make all the intervals between this and the ringed notes without using some "
        + "pitch twice."
  }
}

fn double(entry: Entry, other: Entry, spelling: Spelling, verb: Str = "already has") -> Text {
  (row, column) = (other.cell.row + 1, other.cell.column + 1)
  (line, spot) = if entry.cell.row == other.cell.row {
    ("Row {row}", "in column {column}")
  } else {
    ("Column {column}", "in row {row}")
  }

  where_it_is = if other.cell.is_diagonal() { "on the diagonal" } else { spot }
  "{line} {verb} {spelling.write(other.pitch)}, {where_it_is}."
}

// Gives "C, D or E" for the conjunction "or".
pub fn listed(items: [Text], conjunction: Str) -> Text {
  if items.size < 2 { return items.join("") }
  "{items[..items.size - 1].join(", ")} {conjunction} {items[items.size - 1]}"
}

// Stands in for the name of a form whose number isn't known yet.
pub fn unnamed_form(form: Form) -> Text {
  line = if form.kind.is_across() { "row" } else { "column" }
  "{form.kind.symbol} in {line} {form.line + 1}"
}

// Classifies a row by the kinds of partner that it has besides its retrograde.
pub fn combinatoriality(kinds: [Kind]) -> Text {
  match kinds {
    [] => "This row has only the partner that every row has, its own retrograde."
    [_, _, _] => "This row is all-combinatorial, since it has partners of all four kinds."
    else => "This row is combinatorial by {listed(kinds.map(kind => Text(kind.title)), "and")}."
  }
}

pub fn unreadable(problem: Unreadable) -> Text {
  match problem {
    :not_a_note(word) => "“{word}” isn't a note."
    :does_not_fit => "It would run off the grid from this cell."
  }
}

pub fn refusal(problem: Refusal) -> Text {
  match problem {
    :not_a_note(word) => unreadable(:not_a_note(word))
    :unclosed_bracket => "A bracket is opened and never closed."
    :unopened_bracket => "A bracket is closed that was never opened."
    :nested_bracket => "A bracket is opened inside another."
    :empty_bracket => "A pair of brackets has no notes in it."
    :large_chord(size) => "A chord has {size} pitches, and may have only {max_chord_size}."
    :too_long => "The passage has more than {max_notes} notes."
  }
}

pub fn totals(traced: Layout) -> Text {
  cost = traced.cost
  statements = cost.statements.with_noun("statement", "statements")
  if cost.faults == 0 { return "{statements}, no fault." }

  incomplete = cost.faults - cost.slips - traced.strays
  counts = [(cost.slips, "slip"), (traced.strays, "stray"), (incomplete, "incomplete statement")]
  kinds = counts.filter(it => it.0 > 0).map(((count, noun)) => count.with_noun(noun, "{noun}s"))
  "{statements}, {cost.faults.with_noun("fault", "faults")}: {listed(kinds, "and")}."
}

pub fn extent(span: Span) -> Text {
  if span.size() == 12 { "whole" } else { "notes {span.first + 1}–{span.last + 1}, incomplete" }
}

pub fn as_good(names: [Text]) -> Text {
  "{listed(names, "and")} {if names.size == 1 { "fits" } else { "fit" }} just as well."
}

pub fn borrowing(count: Size) -> Text {
  if count == 1 { return "Its note 1 is also note 12 of the form before." }
  "Its notes 1–{count} are also notes {13 - count}–12 of the form before."
}

pub fn slip(fault: Slip, spelling: Spelling) -> Text {
  match fault {
    :wrong(at, found, wanted) =>
      "Note {at + 1} is {spelling.write(found)}, and should be {spelling.write(wanted)}."
    :swapped(at, first, second) =>
      "Notes {at + 1} and {at + 2} are swapped, and should be {spelling.write(first)} and then "
        + "{spelling.write(second)}."
    :missing(at, wanted) => "Note {at + 1}, {spelling.write(wanted)}, is missing."
    :extra(before, found) => "There's an extra {spelling.write(found)} after note {before}."
  }
}
