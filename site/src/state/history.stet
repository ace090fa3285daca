// The steps for Undo and Redo. This only remembers versions, and notebook.stet brings them back.
import extra/undo
import ../rules/work { Work }

// Two versions with the same `opening` are edits of the same work.
data Version { work: Work, opening: Int }

// Where an Undo or a Redo leads, and whether that's to other work than what's shown.
pub data Step { work: Work, is_other_work: Bool }

var versions = undo.History<Version>.new()

// The version from before the latest change. That step stays out of the history until the next one,
// since recording it would lose the steps for Redo, and it may yet be taken back.
var unrecorded: Version? = none

// The `opening` of the work that's shown.
var opening = 0

pub live can_undo = @unrecorded is not none or @versions.can_undo()
pub live can_redo = @unrecorded is none and @versions.can_redo()

pub fn begin_edit(shown: Work) {
  record()
  @unrecorded = Version { work: shown, opening: @opening }
}

pub fn begin_opening(shown: Work) {
  begin_edit(shown)
  @opening += 1
}

// Forgets the edit that was just begun, and returns the work from before it.
pub fn take_back() -> Work? { @unrecorded.take()?.work }

fn record() {
  if @unrecorded.take() is some(before) { @versions.record(before) }
}

pub fn step_back(shown: Work) -> Step? {
  record()
  var version = Version { work: shown, opening: @opening }
  if @versions.undo(edit version) { step_to(version) } else { none }
}

pub fn step_forward(shown: Work) -> Step? {
  var version = Version { work: shown, opening: @opening }
  if @can_redo and @versions.redo(edit version) { step_to(version) } else { none }
}

fn step_to(take version: Version) -> Step {
  is_other_work = version.opening != @opening
  @opening = version.opening
  Step { work: version.work, is_other_work }
}

pub fn clear() {
  @unrecorded = none
  @versions.clear()
}
