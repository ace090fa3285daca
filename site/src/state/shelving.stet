// Keeps the work that's about to be replaced, and guards it against a storage that's full.
import widgets/toasts
import ../rules/shelf { is_worth_keeping }
import ../rules/work { Work }
import ./saved

const no_room = "The browser's storage is too full to keep this matrix, so it wasn't replaced. "
  + "To go on, copy a link to it, and then clear its notes and its passage."

// Shelves what other work is about to replace. If a reload would then lose the work that's stored,
// this leaves the shelf as it was, says why, and returns false.
pub fn make_way(keeps_shown: Bool) -> Bool {
  stored = stored_work_to_keep(keeps_shown)
  var leaving = List<Work>()
  if stored is some(work) and not saved.is_shelved_after_reload(work) { leaving.push(work) }
  if keeps_shown { leaving.push(saved.work) }
  if leaving.is_empty() { return true }
  before = saved.shelve(leaving)

  // This tab now lists it, but the storage may have had no room for the longer shelf.
  if stored is some(work) and not saved.is_shelved_after_reload(work) {
    saved.put_shelf_back(before)
    toasts.show(no_room, kind: :error, duration: 15s)
    return false
  }

  true
}

// The work that a reload would find, if it mustn't be lost. Work that this tab lists already has to
// stay listed, though the shelf that listed it may never have been saved.
fn stored_work_to_keep(keeps_shown: Bool) -> Work? {
  stored = try saved.work_after_reload()
  is_kept = if stored == saved.work {
    keeps_shown or saved.earlier_works.has(stored)
  } else {
    is_worth_keeping(stored)
  }

  if is_kept { stored } else { none }
}
