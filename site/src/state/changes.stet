// Counts the changes to the work, for the parts of the page that start afresh after one.

// Undo and Redo count as the edit or the opening that they take back or repeat. Typing in the
// passage isn't counted.
pub table Change | is_revision: Bool | is_arrival: Bool {
  sheet_edit     | true              | false
  opening        | true              | true
  reopening      | false             | true  // Of work that's just like what's shown.
  other_tab      | true              | true  // It may have made an edit, or opened other work.
}

// How many times the sheet has changed.
pub var revision = 0

// How many times other work may have arrived. That can't be told from the notes, since a new matrix
// may look like the last.
pub var arrivals = 0

pub fn count(change: Change) {
  if change.is_revision { @revision += 1 }
  if change.is_arrival { @arrivals += 1 }
}
