// Picks out the few entries that are behind a deduced note or a clash.
import ./candidates { Candidates }
import ./row { Cell, Entry, Row }
import ./solution { fits, forces, rules_out }

// Entries that force the cell's note, none of which could be left out.
pub fn behind_note(accepted: [Entry], cell: Cell) -> List<Entry> {
  claim every cause in result { accepted.has(cause) }
  claim every row: Row {
    not fits(row, accepted) or forces(result, cell, row.at(cell))
  }

  nearest = accepted.sorted_by(entry => distance(entry.cell, cell))
  fewest(nearest, set => set.forced(cell) is not none)
}

// Entries that rule out the clashing one, none of which could be left out.
pub fn behind_clash(accepted: [Entry], clash: Entry) -> List<Entry> {
  claim every cause in result { accepted.has(cause) }
  claim rules_out(result, clash)

  if accepted.first_where(entry => repeats(entry, clash)) is some(double) { return [double] }
  nearest = accepted.sorted_by(entry => distance(entry.cell, clash.cell))
  fewest(nearest, set => not set.allows(clash))
}

// Whether two entries put one pitch in a row or a column twice.
pub fn repeats(a: Entry, b: Entry) -> Bool {
  is_in_line = a.cell.row == b.cell.row or a.cell.column == b.cell.column
  a.pitch == b.pitch and a.cell != b.cell and is_in_line
}

// How many other positions of the row an entry brings into the story of `subject`. Trying the
// nearest entries first gives the explanations that are easiest to follow.
fn distance(cell: Cell, subject: Cell) -> Int {
  if cell.is_diagonal() { return 0 }
  [cell.row, cell.column].count(at => at != subject.row and at != subject.column)
}

// Adds entries until they're enough. The one that tips the balance is needed and those after it
// aren't, so it goes round again with those before it. All of the entries together must be enough.
fn fewest(entries: [Entry], is_enough: fn(Candidates) -> Bool) -> List<Entry> {
  claim every cause in result { entries.has(cause) }
  claim any set: Candidates {
    is_enough(set) and every row: Row { set.has(row) == fits(row, result) }
  }

  var needed = List<Entry>(), given = Candidates.all()
  while not is_enough(given) {
    invariant every row: Row { given.has(row) == fits(row, needed) }

    var set = given.narrowed(entries[0]), last = 0
    while not is_enough(set) {
      last += 1
      set = set.narrowed(entries[last])
    }

    needed.push(entries[last])
    given = given.narrowed(entries[last])
  }

  needed.sorted_by(entry => entry.cell.index())
}
