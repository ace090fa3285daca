// What a list of entries adds up to: which of them clash, and what shows in each cell.
import ./candidates { Candidates }
import ./pitch { Pitch, wrap }
import ./row { Cell, Entry, Position, Row, all_cells }
import ./sheet { Sheet }

pub type Mark = blank | typed(Pitch) | deduced(Pitch) | clashing(Pitch)

// The matrix's note in this cell. An entry that clashes isn't part of the matrix.
pub fn Mark.note(self) -> Pitch? {
  claim every pitch: Pitch {
    (result == pitch) == (self == :typed(pitch) or self == :deduced(pitch))
  }

  match self {
    :typed(pitch) | :deduced(pitch) => pitch
    :blank | :clashing(_) => none
  }
}

// The note that's drawn in this cell, whether or not it clashes.
pub fn Mark.written(self) -> Pitch? {
  claim every pitch: Pitch {
    (result == pitch) == (self == :clashing(pitch) or @note() == pitch)
  }

  if self is :clashing(pitch) { pitch } else { @note() }
}

pub spec fn fits(row: Row, entries: [Entry]) -> Bool {
  every entry in entries { row.at(entry.cell) == entry.pitch }
}

pub spec fn forces(entries: [Entry], cell: Cell, pitch: Pitch) -> Bool {
  every row: Row { not fits(row, entries) or row.at(cell) == pitch }
}

pub spec fn rules_out(entries: [Entry], entry: Entry) -> Bool {
  every row: Row { not fits(row, entries) or row.at(entry.cell) != entry.pitch }
}

// The entries that count, and those that are set aside because no matrix could have them too.
// `entries` has both kinds, oldest first.
pub type Verdict {
  pub readonly entries: List<Entry>,
  pub readonly accepted: List<Entry>,
  pub readonly clashes: List<Entry>,
  pub readonly candidates: Candidates,
}
  claim every row: Row { @candidates.has(row) == fits(row, @accepted) }
  claim any row: Row { fits(row, @accepted) }
  claim every clash in @clashes { rules_out(@accepted, clash) }

// The entries that count. It's the later note that gives way, since the newest entry counts unless
// those before it that count rule it out, and it makes no difference to them.
pub spec fn counted(entries: [Entry]) -> [Entry] {
  newest = entries.last() else return []
  earlier = counted(entries[..entries.size - 1])
  if rules_out(earlier, newest) { earlier } else { earlier + [newest] }
}

// Accepts each entry in turn, unless those that came before rule it out.
pub fn judge(entries: [Entry]) -> Verdict {
  claim every entry: Entry {
    entries.has(entry) == (result.accepted.has(entry) or result.clashes.has(entry))
  }

  claim result.entries == entries and result.accepted == counted(entries)

  // With no entries, any row at all shows that a matrix is possible.
  prove fits(Row.chromatic(), [])
  var verdict = Verdict { entries: [], accepted: [], clashes: [], candidates: Candidates.all() }
  for done, entry in entries {
    // The verdict so far is just what it would be if nothing came later.
    invariant verdict.entries == entries[..done] and verdict.accepted == counted(entries[..done])

    verdict.add(entry)
  }

  verdict
}

pub fn Verdict.add(edit self, entry: Entry) {
  claim @entries == old @entries + [entry]
  claim if rules_out(old @accepted, entry) {
    @accepted == old @accepted and @clashes == old @clashes + [entry]
  } else {
    @accepted == old @accepted + [entry] and @clashes == old @clashes
  }

  @entries.push(entry)
  if @candidates.allows(entry) {
    @candidates = @candidates.narrowed(entry)
    @accepted.push(entry)
  } else {
    @clashes.push(entry)
  }
}

// The entries that count and are older than this one. If it's yet to be typed, they all are.
pub fn Verdict.accepted_before(self, entry: Entry) -> List<Entry> {
  age = @entries.find(entry) else @entries.size
  @accepted.filter(it => @entries[..age].has(it))
}

spec fn is_right(mark: Mark, cell: Cell, verdict: Verdict) -> Bool {
  is_empty = every entry in verdict.accepted + verdict.clashes { entry.cell != cell }
  match mark {
    :typed(pitch) => verdict.accepted.has(Entry { cell, pitch })
    :clashing(pitch) => verdict.clashes.has(Entry { cell, pitch })
    :deduced(pitch) => is_empty and forces(verdict.accepted, cell, pitch)
    :blank => is_empty and every pitch: Pitch { not forces(verdict.accepted, cell, pitch) }
  }
}

pub fn Verdict.mark(self, cell: Cell) -> Mark {
  claim is_right(result, cell, self)
  claim (result is :clashing(_)) == any clash in @clashes { clash.cell == cell }

  if @clashes.first_where(it => it.cell == cell) is some(clash) { return :clashing(clash.pitch) }
  if @accepted.first_where(it => it.cell == cell) is some(entry) { return :typed(entry.pitch) }
  if @candidates.forced(cell) is some(pitch) { :deduced(pitch) } else { :blank }
}

pub type Solution { pub readonly verdict: Verdict, marks: List<Mark> }
  claim @marks.size == 144
  claim every cell: Cell { @marks[cell.index()] == @verdict.mark(cell) }

pub fn solve(entries: [Entry]) -> Solution {
  claim result.verdict == judge(entries)

  verdict = judge(entries)
  Solution { marks: all_cells().map(cell => verdict.mark(cell)), verdict }
}

pub fn Solution.mark(self, cell: Cell) -> Mark {
  claim is_right(result, cell, @verdict)

  @marks[cell.index()]
}

pub fn Solution.note(self, cell: Cell) -> Pitch? { @mark(cell).note() }

// The top row, once every cell has a note and nothing clashes.
pub fn Solution.finished_row(self) -> Row? {
  claim (result is not none) == every cell: Cell { @note(cell) is not none }
  claim result is none or @verdict.clashes.is_empty()
  claim if result is some(row) {
    every cell: Cell { @note(cell) == row.at(cell) }
  }

  if all_cells().any(cell => @note(cell) is none) { return none }

  // A clash would leave its own cell without a note.
  prove if @verdict.clashes.first() is some(clash) { @note(clash.cell) is none }
  @verdict.candidates.example()
}

// Any note that shows is forced by the entries as they are now, whatever was cleared before.
pub proof fn notes_need_their_entries(entries: [Entry], cell: Cell) {
  spec solution = solve(entries)

  // It's forced by the entries that count, which always fit a row, by Verdict's claim. To say that
  // all of the entries force it would be less, since those that clash fit none, and force anything.
  claim if solution.note(cell) is some(pitch) { forces(solution.verdict.accepted, cell, pitch) }
  claim every entry in solution.verdict.accepted { entries.has(entry) }

  // This spares the prover a long search.
  prove is_right(solution.mark(cell), cell, solution.verdict)
}

// A cell that nobody has typed in is filled whenever the entries that count force its note.
pub proof fn forced_notes_are_filled(entries: [Entry], cell: Cell, pitch: Pitch) {
  require every entry in entries { entry.cell != cell }
  require forces(judge(entries).accepted, cell, pitch)
  claim solve(entries).mark(cell) == :deduced(pitch)
}

// With every entry cleared, nothing is left.
pub proof fn no_entries_leave_no_notes(cell: Cell) {
  claim solve([]).mark(cell) == :blank

  notes_need_their_entries([], cell)

  // Two scales that start on different notes differ in every cell.
  prove fits(Row.chromatic(), []) and fits(Row.chromatic(first: 1), [])
}

// Notes that were copied from a real matrix never clash, in whatever order they're typed.
pub proof fn true_notes_never_clash(row: Row, entries: [Entry]) {
  require fits(row, entries)
  claim judge(entries).clashes.is_empty()
}

// No note is ever in a row or a column twice, even while the matrix is unfinished.
pub proof fn no_line_repeats_a_note(solution: Solution, a: Cell, b: Cell) {
  require a != b and (a.row == b.row or a.column == b.column)
  claim solution.note(a) is none or solution.note(a) != solution.note(b)
}

// Whatever is typed later, a note that counts goes on counting, and one that clashes still clashes.
pub proof fn later_notes_unseat_none(entries: [Entry], so_far: Size, entry: Entry) {
  require so_far <= entries.size and entries[..so_far].has(entry)
  claim judge(entries).accepted.has(entry) == judge(entries[..so_far]).accepted.has(entry)

  counting_only_adds(entries, so_far)
}

proof fn counting_only_adds(entries: [Entry], so_far: Size) {
  require so_far <= entries.size
  claim every entry in counted(entries[..so_far]) { counted(entries).has(entry) }

  if so_far < entries.size { counting_only_adds(entries[..entries.size - 1], so_far) }
}

// If the oldest entries all fit one matrix, they all count.
pub proof fn a_true_start_counts(row: Row, start: [Entry], rest: [Entry]) {
  require fits(row, start)
  claim every entry in start { counted(start + rest).has(entry) }

  true_notes_all_count(row, start)

  // The rest come later, so they unseat none of those.
  prove (start + rest)[..start.size] == start
  counting_only_adds(start + rest, start.size)
}

proof fn true_notes_all_count(row: Row, entries: [Entry]) {
  require fits(row, entries)
  claim counted(entries) == entries

  if entries.size > 0 { true_notes_all_count(row, entries[..entries.size - 1]) }
}

// On the grid, each of a sheet's entries shows as it was typed, and is striped just if it clashes.
pub proof fn every_entry_shows(sheet: Sheet, entry: Entry) {
  require sheet.entries.has(entry)
  claim solve(sheet.entries).mark(entry.cell)
    == if judge(sheet.entries).clashes.has(entry) {
      Mark.clashing(entry.pitch)
    } else {
      Mark.typed(entry.pitch)
    }
}

// A finished grid shows each pitch in every row and column. It shows none twice, by
// `no_line_repeats_a_note`.
pub proof fn a_finished_line_has_every_pitch(solution: Solution, line: Position, pitch: Pitch) {
  require solution.finished_row() is not none
  claim any column: Position { solution.note(Cell { row: line, column }) == pitch }
  claim any row: Position { solution.note(Cell { row, column: line }) == pitch }

  if solution.finished_row() is some(tones) {
    spec column = tones.position_of(wrap(pitch + tones.notes[line] - tones.notes[0]))
    spec row = tones.position_of(wrap(tones.notes[0] + tones.notes[line] - pitch))
    prove solution.note(Cell { row: line, column }) == pitch
    prove solution.note(Cell { row, column: line }) == pitch
  }
}
