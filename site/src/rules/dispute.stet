// Settles a clash in favor of the note that lost it.
import ./row { Entry }
import ./sheet { Sheet }
import ./solution { judge, rules_out }

// The notes that count now, but would clash if this one had been typed first.
pub fn opponents(sheet: Sheet, clash: Entry) -> List<Entry> {
  accepted = judge(sheet.entries).accepted
  judge(sheet.with_oldest(clash).entries).clashes.filter(entry => accepted.has(entry))
}

pub fn insist(sheet: Sheet, clash: Entry) -> Sheet {
  sheet.without(opponents(sheet, clash).map(entry => entry.cell)).with_oldest(clash)
}

// The kept note counts, and so does each note that counted before and is still there.
pub proof fn insisting_starts_no_clash(sheet: Sheet, clash: Entry, entry: Entry) {
  require judge(sheet.entries).clashes.has(clash)
  require entry == clash or judge(sheet.entries).accepted.has(entry)

  spec after = insist(sheet, clash).entries
  claim if entry == clash or after.has(entry) { judge(after).accepted.has(entry) }
}

// A note is cleared only if no matrix has it along with the kept note and those that still count.
// Another clash is no reason to clear one.
pub proof fn insisting_clears_no_more_than_it_must(sheet: Sheet, clash: Entry, entry: Entry) {
  require judge(sheet.entries).clashes.has(clash)

  spec after = insist(sheet, clash).entries
  spec staying = judge(sheet.entries).accepted.filter(it => after.has(it))
  claim after.has(entry) == (sheet.entries.has(entry) and not opponents(sheet, clash).has(entry))
  claim if opponents(sheet, clash).has(entry) {
    judge(sheet.entries).accepted.has(entry) and rules_out([clash] + staying, entry)
  }
}
