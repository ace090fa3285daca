// What a list of entries adds up to: which of them clash, and what shows in each cell.
import ./candidates { Candidates }
import ./pitch { Pitch }
import ./row { Cell, Entry, Row, all_cells }

pub type Mark = blank | typed(Pitch) | deduced(Pitch) | clashing(Pitch)

// The matrix's note in this cell. An entry that clashes isn't part of the matrix.
pub fn Mark.note(self) -> Pitch? {
  match self {
    :typed(pitch) | :deduced(pitch) => pitch
    :blank | :clashing(_) => none
  }
}

// The note that's drawn in this cell, whether or not it clashes.
pub fn Mark.written(self) -> Pitch? {
  if self is :clashing(pitch) { pitch } else { @note() }
}

pub spec fn fits(row: Row, entries: [Entry]) -> Bool {
  every entry in entries { row.at(entry.cell) == entry.pitch }
}

pub spec fn forces(entries: [Entry], cell: Cell, pitch: Pitch) -> Bool {
  every row: Row { not fits(row, entries) or row.at(cell) == pitch }
}

pub spec fn rules_out(entries: [Entry], entry: Entry) -> Bool {
  every row: Row { not fits(row, entries) or row.at(entry.cell) != entry.pitch }
}

// The entries that count, and those that are set aside because no matrix could have them too.
pub type Verdict {
  pub readonly accepted: List<Entry>,
  pub readonly clashes: List<Entry>,
  pub readonly candidates: Candidates,
}
  claim every row: Row { @candidates.has(row) == fits(row, @accepted) }
  claim any row: Row { fits(row, @accepted) }
  claim every clash in @clashes { rules_out(@accepted, clash) }

// Accepts each entry in turn, unless those that came before rule it out.
pub fn judge(entries: [Entry]) -> Verdict {
  claim every entry: Entry {
    entries.has(entry) == (result.accepted.has(entry) or result.clashes.has(entry))
  }

  // With no entries, any row at all shows that a matrix is possible.
  prove fits(Row.chromatic(), [])
  var verdict = Verdict { accepted: [], clashes: [], candidates: Candidates.all() }
  for entry in entries { verdict.add(entry) }

  verdict
}

pub fn Verdict.add(edit self, entry: Entry) {
  claim if rules_out(old @accepted, entry) {
    @accepted == old @accepted and @clashes == old @clashes + [entry]
  } else {
    @accepted == old @accepted + [entry] and @clashes == old @clashes
  }

  if @candidates.allows(entry) {
    @candidates = @candidates.narrowed(entry)
    @accepted.push(entry)
  } else {
    @clashes.push(entry)
  }
}

spec fn is_right(mark: Mark, cell: Cell, verdict: Verdict) -> Bool {
  is_empty = every entry in verdict.accepted + verdict.clashes { entry.cell != cell }
  match mark {
    :typed(pitch) => verdict.accepted.has(Entry { cell, pitch })
    :clashing(pitch) => verdict.clashes.has(Entry { cell, pitch })
    :deduced(pitch) => is_empty and forces(verdict.accepted, cell, pitch)
    :blank => is_empty and every pitch: Pitch { not forces(verdict.accepted, cell, pitch) }
  }
}

fn Verdict.mark(self, cell: Cell) -> Mark {
  claim is_right(result, cell, self)
  claim (result is :clashing(_)) == any clash in @clashes { clash.cell == cell }

  if @clashes.first_where(it => it.cell == cell) is some(clash) { return :clashing(clash.pitch) }
  if @accepted.first_where(it => it.cell == cell) is some(entry) { return :typed(entry.pitch) }
  if @candidates.forced(cell) is some(pitch) { :deduced(pitch) } else { :blank }
}

pub type Solution { pub readonly verdict: Verdict, marks: List<Mark> }
  claim @marks.size == 144
  claim every cell: Cell { @marks[cell.index()] == @verdict.mark(cell) }

pub fn solve(entries: [Entry]) -> Solution {
  claim result.verdict == judge(entries)

  verdict = judge(entries)
  Solution { marks: all_cells().map(cell => verdict.mark(cell)), verdict }
}

pub fn Solution.mark(self, cell: Cell) -> Mark {
  claim is_right(result, cell, @verdict)

  @marks[cell.index()]
}

pub fn Solution.note(self, cell: Cell) -> Pitch? { @mark(cell).note() }

// The top row, once every cell has a note and nothing clashes.
pub fn Solution.finished_row(self) -> Row? {
  claim (result is not none) == every cell: Cell { @note(cell) is not none }
  claim if result is some(row) {
    every cell: Cell { @note(cell) == row.at(cell) }
  }

  if all_cells().any(cell => @note(cell) is none) { return none }
  @verdict.candidates.example()
}

// Any note that shows is forced by the entries as they are now, whatever was cleared before.
pub proof fn notes_need_their_entries(entries: [Entry], cell: Cell) {
  spec solution = solve(entries)
  claim if solution.note(cell) is some(pitch) { forces(entries, cell, pitch) }
}

// A cell that nobody has typed in is filled whenever the entries that count force its note.
pub proof fn forced_notes_are_filled(entries: [Entry], cell: Cell, pitch: Pitch) {
  require every entry in entries { entry.cell != cell }
  require forces(judge(entries).accepted, cell, pitch)
  claim solve(entries).mark(cell) == :deduced(pitch)
}

// With every entry cleared, nothing is left.
pub proof fn no_entries_leave_no_notes(cell: Cell) {
  claim solve([]).mark(cell) == :blank

  notes_need_their_entries([], cell)

  // Two scales that start on different notes differ in every cell.
  prove fits(Row.chromatic(), []) and fits(Row.chromatic(first: 1), [])
}

// Notes that were copied from a real matrix never clash, in whatever order they're typed.
pub proof fn true_notes_never_clash(row: Row, entries: [Entry]) {
  require fits(row, entries)
  claim judge(entries).clashes.is_empty()
}

// No note is ever in a row or a column twice, even while the matrix is unfinished.
pub proof fn no_line_repeats_a_note(solution: Solution, a: Cell, b: Cell) {
  require a != b and (a.row == b.row or a.column == b.column)
  claim solution.note(a) is none or solution.note(a) != solution.note(b)
}
