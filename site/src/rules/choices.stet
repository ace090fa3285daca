// The notes that could be typed into a cell without a clash. They're the piano's lit keys.
import ./pitch { Pitch, all_pitches }
import ./row { Cell, Entry }
import ./sheet { Sheet }
import ./solution { Verdict, counted, judge, rules_out, solve }

// Whether the grid would show this note as typed, and not as a clash, if it were entered now.
spec fn would_count(sheet: Sheet, entry: Entry) -> Bool {
  solve(sheet.with_entry(entry).entries).mark(entry.cell) == :typed(entry.pitch)
}

// `verdict` is the sheet's own, which saves judging it again at each empty cell.
pub fn notes_that_fit(sheet: Sheet, verdict: Verdict, cell: Cell) -> List<Pitch> {
  claim if verdict == judge(sheet.entries) {
    every pitch: Pitch {
      result.has(pitch) == would_count(sheet, Entry { cell, pitch })
    }
  }

  claim result.all_distinct(pitch => pitch)

  present = sheet.entries.first_where(it => it.cell == cell) else {
    prove sheet.without([cell]).entries == sheet.entries
    return verdict.candidates.choices(cell)
  }

  // A new note replaces the one that's there, and comes after all the others. But the same note
  // keeps its age, so it stays as it is.
  others = judge(sheet.without([cell]).entries).candidates
  all_pitches().filter(pitch => {
    entry = Entry { cell, pitch }
    if entry == present { verdict.accepted.has(entry) } else { others.allows(entry) }
  })
}

// A note that's already there keeps its verdict, and any other is judged after the rest.
proof fn what_typing_does(sheet: Sheet, entry: Entry) {
  about would_count
  claim would_count(sheet, entry)
    == if sheet.entries.has(entry) {
      judge(sheet.entries).accepted.has(entry)
    } else {
      not rules_out(judge(sheet.without([entry.cell]).entries).accepted, entry)
    }

  spec after = sheet.with_entry(entry)
  spec others = sheet.without([entry.cell]).entries
  solution.every_entry_shows(after, entry)
  if not sheet.entries.has(entry) { prove after.entries == others + [entry] }
}
