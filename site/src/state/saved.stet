// What's kept in the browser. No other file of the state may use the storage. To change the work as
// a step for Undo, go through notebook.stet.
import json { Json }
import storage
import ../rules/examples { Example }
import ../rules/naming { Numbering }
import ../rules/sheet { Sheet }
import ../rules/shelf { Shelf }
import ../rules/work { Work }
import ./changes
import ./history

// Earlier versions of the page saved the work here. It stands in until the first edit.
live old_work_slot = storage.slot("sheet", Work(Example.piano_piece.sheet()))

// Only `:unsent` outlasts a browser that's killed. The key is from before there were passages.
live work_slot =
  storage.slot("sheet", @old_work_slot.value, area: :unsent, on.outside_change: hear_other_tab())

live shelf_slot = storage.slot("shelf", Shelf(), area: :unsent)
live numbering_slot = storage.slot("numbering", Numbering.from_c)

// These have each change that this tab has made, even one that couldn't be saved.
pub live work = @work_slot.value
pub live earlier_works = @shelf_slot.value.works
pub live numbering = @numbering_slot.value

// Undo would erase the other tab's change, so the history ends.
fn hear_other_tab() {
  changes.count(:other_tab)
  history.clear()
}

pub fn set_work(next: Work) {
  @work_slot.set(next)
  changes.count(:opening)
}

pub fn set_sheet(next: Sheet) {
  @work_slot.change(it => it.set_sheet(next))
  changes.count(:sheet_edit)
}

// This is no step for Undo, since the passage's box has its own. If another tab has saved another
// passage unheard, that one stays, since it may belong to other work.
pub fn set_passage(text: Text) {
  shown = copy @work.passage
  @work_slot.change(it => if it.passage == shown { it.set_passage(text) })
}

pub fn set_numbering(numbering: Numbering) { @numbering_slot.set(numbering) }

// Returns the shelf as it was before.
pub fn shelve(works: [Work]) -> Shelf {
  @shelf_slot.change(it => {
    before = copy it
    for leaving in works { it.add(leaving) }
    before
  })
}

pub fn put_shelf_back(before: Shelf) { @shelf_slot.change(it => it = before) }

// This isn't the work that's shown if a save has failed, or if another tab's hasn't been heard.
pub fn work_after_reload() -> Work? { stored<Work>("sheet") else @old_work_slot.found }

// A long shelf is slow to read, so that's done only if its last save failed.
pub fn is_shelved_after_reload(work: Work) -> Bool {
  if not @shelf_slot.has_failed { return @earlier_works.has(work) }
  stored<Shelf>("shelf") is some(shelf) and shelf.works.has(work)
}

fn stored<T: Json + Owned>(key: Str) -> T? { json.try_decode<T>(try Storage.get(:unsent, key)) }
