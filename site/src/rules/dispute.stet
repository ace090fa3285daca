// Settles a clash in favor of the note that lost it.
import ./row { Entry, Row }
import ./sheet { Sheet }
import ./solution { Verdict, counted, fits, judge, rules_out }
import ./pitch { wrap }

// Judges the notes that count again, with this one ahead of them. Other clashes have no say.
fn retrial(sheet: Sheet, clash: Entry) -> Verdict {
  claim result.accepted.has(clash)
  claim every entry: Entry {
    (result.accepted.has(entry) or result.clashes.has(entry))
      == (entry == clash or judge(sheet.entries).accepted.has(entry))
  }

  accepted = judge(sheet.entries).accepted

  // Any one note is in the matrix of some chromatic scale.
  spec scale = Row.chromatic(first: wrap(clash.pitch + clash.cell.row - clash.cell.column))
  proof solution.a_true_start_counts(scale, [clash], accepted)
  judge([clash] + accepted)
}

// The notes that count now, but can't if this one does.
pub fn opponents(sheet: Sheet, clash: Entry) -> List<Entry> { retrial(sheet, clash).clashes }

// Other clashes go last, so that one which counts again can't unseat a note that was spared.
pub fn insist(sheet: Sheet, clash: Entry) -> Sheet {
  claim result.signs == sheet.signs

  verdict = retrial(sheet, clash)
  cleared = sheet.without(verdict.clashes.map(entry => entry.cell))
  cleared.with_oldest(clash).favoring(verdict.accepted)
}

// The kept note counts, and so does each note that counted before and is still there.
pub proof fn insisting_starts_no_clash(sheet: Sheet, clash: Entry, entry: Entry) {
  require judge(sheet.entries).clashes.has(clash)
  require entry == clash or judge(sheet.entries).accepted.has(entry)

  spec after = insist(sheet, clash).entries
  claim if entry == clash or after.has(entry) { judge(after).accepted.has(entry) }

  spec verdict = retrial(sheet, clash)
  spec cleared = sheet.without(verdict.clashes.map(it => it.cell))
  just_the_opponents_go(sheet, clash, entry)
  if after.has(entry) {
    favored_notes_count(cleared.with_oldest(clash), verdict, entry)
  }
}

// A note is cleared only if no matrix has it along with the kept note and those that still count.
// Another clash is no reason to clear one.
pub proof fn insisting_clears_no_more_than_it_must(sheet: Sheet, clash: Entry, entry: Entry) {
  require judge(sheet.entries).clashes.has(clash)

  spec accepted = judge(sheet.entries).accepted
  claim if insist(sheet, clash) returns after and opponents(sheet, clash).has(entry) {
    accepted.has(entry) and rules_out([clash] + accepted.filter(it => after.entries.has(it)), entry)
  }

  if insist(sheet, clash) returns after {
    spec spared = retrial(sheet, clash).accepted
    prove every kept in spared { after.entries.has(kept) } by {
      just_the_opponents_go(sheet, clash, kept)
    }

    spec staying = [clash] + accepted.filter(it => after.entries.has(it))
    prove every kept in spared { staying.has(kept) }
    prove every tones: Row { not fits(tones, staying) or fits(tones, spared) }
  }
}

// Nothing but the opponents is lost, and nothing is added.
pub proof fn just_the_opponents_go(sheet: Sheet, clash: Entry, entry: Entry) {
  require judge(sheet.entries).clashes.has(clash)
  claim insist(sheet, clash).entries.has(entry)
    == (sheet.entries.has(entry) and not opponents(sheet, clash).has(entry))

  spec gone = opponents(sheet, clash)
  prove sheet.entries.has(clash) and not gone.has(clash)
  prove every other in gone { sheet.entries.has(other) }
  one_entry_to_a_cell(sheet, entry)
  prove if sheet.entries.has(entry) { gone.map(it => it.cell).has(entry.cell) == gone.has(entry) }
}

proof fn one_entry_to_a_cell(sheet: Sheet, entry: Entry) {
  claim if sheet.entries.has(entry) {
    every other in sheet.entries { other.cell != entry.cell or other == entry }
  }
}

proof fn favored_notes_count(sheet: Sheet, verdict: Verdict, entry: Entry) {
  require sheet.entries.has(entry) and verdict.accepted.has(entry)
  claim counted(sheet.favoring(verdict.accepted).entries).has(entry)

  spec start = sheet.entries.filter(it => verdict.accepted.has(it))
  spec rest = sheet.entries.filter(it => not verdict.accepted.has(it))
  if verdict.candidates.example() is some(tones) {
    solution.a_true_start_counts(tones, start, rest)
  }
}
