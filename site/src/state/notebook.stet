// The work that's shown, all that follows from it, and the changes to it that Undo can take back.
// The work is a sheet, which has the grid's notes, along with its passage.
import ../rules/sheet { Sheet }
import ../rules/shelf { is_worth_keeping }
import ../rules/solution { solve }
import ../rules/work { Work }
import ./changes
import ./history { Step }
import ./saved
import ./shelving

pub live sheet = saved.work.sheet()
pub live signs = @sheet.signs
pub live passage = saved.work.passage
pub live solution = solve(@sheet.entries)
pub live finished_row = @solution.finished_row()

// Edits the sheet, as one step for Undo.
pub fn change(next: Sheet) {
  if next == @sheet { return }
  history.begin_edit(saved.work)
  saved.set_sheet(next)
}

// Takes back the change that was just made. Unlike Undo, it leaves no trace in the history.
pub fn take_back() {
  if history.take_back() is some(before) { saved.set_sheet(before.sheet()) }
}

// Starts on other work, and puts this on the shelf. Returns false if that's refused.
pub fn open(next: Work) -> Bool {
  if next == saved.work {
    changes.count(:reopening)
    return true
  }

  if not shelving.make_way(keeps_shown: is_worth_keeping(saved.work)) { return false }
  history.begin_opening(saved.work)
  saved.set_work(next)
  true
}

// A step that's refused is put back in the history, by taking it the other way.
pub fn step_back() {
  step = history.step_back(saved.work) else return
  if not restore(step) { _ = history.step_forward(step.work) }
}

pub fn step_forward() {
  step = history.step_forward(saved.work) else return
  if not restore(step) { _ = history.step_back(step.work) }
}

// A step within the same work leaves the passage alone. A passage that goes with its sheet is
// shelved, since the next edit would put it out of Redo's reach. Returns false if that's refused.
fn restore(step: Step) -> Bool {
  if step.is_other_work {
    if not shelving.make_way(keeps_shown: not @passage.is_blank()) { return false }
    saved.set_work(step.work)
  } else {
    saved.set_sheet(step.work.sheet())
  }

  true
}
