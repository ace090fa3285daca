// Settles a clash in favor of the note that lost it.
import ./row { Entry }
import ./sheet { Sheet }
import ./solution { judge }

// The notes that count now, but would clash if this one had been typed first.
pub fn opponents(sheet: Sheet, clash: Entry) -> List<Entry> {
  accepted = judge(sheet.entries).accepted
  judge(sheet.with_oldest(clash).entries).clashes.filter(entry => accepted.has(entry))
}

pub fn insist(sheet: Sheet, clash: Entry) -> Sheet {
  sheet.without(opponents(sheet, clash).map(entry => entry.cell)).with_oldest(clash)
}
