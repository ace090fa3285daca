// Turns the causes of a note or a clash into the kind of argument that a teacher would give.
import ./causes { behind_clash, behind_note, repeats }
import ./pitch { Pitch, wrap }
import ./row { Cell, Entry, Row, all_cells }
import ./sheet { Sheet }
import ./solution { Verdict, fits, forces, judge, rules_out }

// Three corners of a rectangle. One row goes from `from` to `to`, so the row that has `start` has
// to take the same step between the same columns.
pub data Step { from: Entry, to: Entry, start: Entry }

pub fn Step.semitones(self) -> Pitch { wrap(@to.pitch - @from.pitch) }

// The rectangle's fourth corner.
pub fn Step.end(self) -> Entry {
  cell = Cell { row: @start.cell.row, column: @to.cell.column }
  Entry { cell, pitch: wrap(@start.pitch + @semitones()) }
}

// Why a cell has to hold its note. `combined` is any longer argument.
pub type Because = diagonal | step(Step) | last_in_row | last_in_column | combined

// Why an entry can't stand.
pub type Objection =
  | repeat(other: Entry)
  | repeat_of_deduced(other: Entry)
  | must_be(pitch: Pitch, because: Because)
  | leads_to_repeat(forced: Entry, other: Entry)
  | odd_mirror(other: Entry)
  | no_room

// In both, `hidden` has the notes of the diagonal that the argument cites, but that clashes cover.
pub data NoteReason { causes: List<Entry>, because: Because, hidden: List<Entry> }
pub data ClashReason { causes: List<Entry>, objection: Objection, hidden: List<Entry> = [] }

// The notes that an argument says are on the grid.
fn Because.cited(self) -> List<Entry> {
  if self is :step(step) { [step.from, step.to, step.start] } else { [] }
}

fn Objection.cited(self) -> List<Entry> {
  match self {
    :repeat(other) | :repeat_of_deduced(other) | :odd_mirror(other) => [other]
    :leads_to_repeat(_, other) => [other]
    :must_be(_, why) => why.cited()
    :no_room => []
  }
}

fn covered(cited: [Entry], causes: [Entry], verdict: Verdict) -> List<Entry> {
  given = with_diagonal(causes)
  cited.filter(it => given.has(it) and verdict.mark(it.cell) is :clashing(_))
}

pub fn for_note(verdict: Verdict, cell: Cell) -> NoteReason {
  causes = behind_note(verdict.accepted, cell)
  found = because(causes, cell)
  NoteReason { because: found, hidden: covered(found.cited(), causes, verdict), causes }
}

// A later note may disagree with the clash too, but it isn't why the clash gave way.
pub fn for_clash(verdict: Verdict, clash: Entry) -> ClashReason {
  claim every cause in result.causes { verdict.accepted_before(clash).has(cause) }
  claim rules_out(result.causes, clash)

  older = verdict.accepted_before(clash)
  causes = behind_clash(older, clash)
  found = objection(causes, clash)

  // A repeat that can be seen on the grid is easier to follow than these, even if it has more
  // causes.
  if found is :no_room | :leads_to_repeat(_, _)
      and deduced_double(verdict, older, clash) is some(other) {
    forcing = behind_note(older, other.cell)
    prove every row: Row { not fits(row, verdict.accepted) or fits(row, older) }
    prove forces(forcing, other.cell, other.pitch)
    return ClashReason { objection: :repeat_of_deduced(other), causes: forcing }
  }

  ClashReason { objection: found, hidden: covered(found.cited(), causes, verdict), causes }
}

// The notes that an objection rings all count, are all older than the clash, and are enough by
// themselves to rule it out.
pub proof fn objections_rest_on_older_notes(sheet: Sheet, age: Size) {
  require age < sheet.entries.size and judge(sheet.entries).clashes.has(sheet.entries[age])

  spec verdict = judge(sheet.entries)
  claim if for_clash(verdict, sheet.entries[age]) returns why {
    rules_out(why.causes, sheet.entries[age]) and every note in why.causes {
      verdict.accepted.has(note) and sheet.entries[..age].has(note)
    }
  }
}

// A repeat of the clash that shows as deduced, and that the older notes force by themselves. A cell
// that holds another clash doesn't show the note that's forced there, so it won't do.
fn deduced_double(verdict: Verdict, older: [Entry], clash: Entry) -> Entry? {
  claim if result is some(other) {
    repeats(other, clash) and forces(older, other.cell, other.pitch)
  }

  doubles = all_cells()
    .map(cell => Entry { cell, pitch: clash.pitch })
    .filter(it => repeats(it, clash) and verdict.mark(it.cell) == :deduced(it.pitch))
  if doubles.is_empty() { return none }

  earlier = judge(older)
  prove every note in earlier.accepted { older.has(note) }
  prove every row: Row { not fits(row, older) or earlier.candidates.has(row) }
  doubles.first_where(it => earlier.candidates.forced(it.cell) == it.pitch)
}

fn because(causes: [Entry], cell: Cell) -> Because {
  if cell.is_diagonal() and causes.any(it => it.cell.is_diagonal()) { return :diagonal }
  if step_to(with_diagonal(causes), cell) is some(step) { return :step(step) }
  if causes.count(it => it.cell.row == cell.row) == 11 { return :last_in_row }
  if causes.count(it => it.cell.column == cell.column) == 11 { return :last_in_column }
  :combined
}

fn objection(causes: [Entry], clash: Entry) -> Objection {
  known = with_diagonal(causes)
  if known.first_where(it => repeats(it, clash)) is some(other) { return :repeat(other) }
  if judge(causes).candidates.forced(clash.cell) is some(pitch) {
    return :must_be(pitch, because(causes, clash.cell))
  }

  if causes is [other] and other.cell == clash.cell.mirrored() { return :odd_mirror(other) }
  repeat_elsewhere(with_diagonal(causes + [clash])) else :no_room
}

// Looks for a cell that these notes would fill with a pitch that its row or column already has.
// The diagonal is tried first, since that's the shortest argument.
fn repeat_elsewhere(known: [Entry]) -> Objection? {
  for cell in all_cells().sorted_by(cell => not cell.is_diagonal()) {
    given = known.first_where(it => it.cell == cell)
    if given is not none and not cell.is_diagonal() { continue }
    forced = given else step_to(known, cell)?.end() else continue
    if known.first_where(it => repeats(it, forced)) is some(other) {
      return :leads_to_repeat(forced, other)
    }
  }

  none
}

// A note on the diagonal stands for all twelve, which a reader can see without being told.
fn with_diagonal(entries: [Entry]) -> List<Entry> {
  pitch = entries.first_where(it => it.cell.is_diagonal())?.pitch else return entries
  diagonal = List.filled_by(12, line => Entry { cell: Cell { row: line, column: line }, pitch })
  entries.filter(it => not it.cell.is_diagonal()) + diagonal
}

fn step_to(known: [Entry], cell: Cell) -> Step? {
  for start in known.filter(it => it.cell.row == cell.row and it.cell != cell) {
    for to in known.filter(it => it.cell.column == cell.column and it.cell != cell) {
      corner = Cell { row: to.cell.row, column: start.cell.column }
      if known.first_where(it => it.cell == corner) is some(from) {
        return Step { from, to, start }
      }
    }
  }

  none
}
