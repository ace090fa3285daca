// The sheet that's being worked on, which is saved in the browser, and all that follows from it.
import json { Json }
import storage
import widgets/toasts
import ../rules/examples { Example }
import ../rules/form { Form }
import ../rules/naming { Numbering }
import ../rules/pitch { Pitch }
import ../rules/sheet { Sheet }
import ../rules/shelf { Shelf, is_worth_keeping }
import ../rules/solution { solve }
import ../rules/wording
import ../rules/work { Work }
import ./changes
import ./history { Step }

const no_room = "The browser's storage is too full to keep this matrix, so it wasn't replaced. "
  + "To go on, copy a link to it, and then clear its notes and its passage."

// Earlier versions of the page saved the sheet here. It stands in until the first edit.
live local_sheet = storage.slot("sheet", Work(Example.piano_piece.sheet()))

// Only `:unsent` outlasts a browser that's killed. Undo would erase another tab's work, so a change
// from there ends the history.
live saved_sheet =
  storage.slot("sheet", @local_sheet.value, area: :unsent, on.outside_change: start_over())

live saved_shelf = storage.slot("shelf", Shelf(), area: :unsent)
live saved_numbering = storage.slot("numbering", Numbering.from_c)

pub live work = @saved_sheet.value
pub live sheet = @work.sheet()
pub live signs = @sheet.signs
pub live passage = @work.passage
pub live earlier_sheets = @saved_shelf.value.sheets
pub live solution = solve(@sheet.entries)
pub live finished_row = @solution.finished_row()
pub live numbering = @saved_numbering.value

pub fn form_number(form: Form) -> Pitch? { @numbering.number(form, @solution) }

pub fn form_name(form: Form) -> Text {
  number = form_number(form) else return wording.unnamed_form(form)
  "{form.kind.symbol}{number}"
}

pub fn in_name_order(forms: [Form]) -> List<Form> { @numbering.in_name_order(forms, @solution) }

pub fn set_numbering(numbering: Numbering) { @saved_numbering.set(numbering) }

// Starts on another sheet, and puts this one on the shelf. Returns false if that's refused.
pub fn open(next: Work) -> Bool {
  if next == @work {
    changes.count(:reopening)
    return true
  }

  if not make_way(keeps_shown: is_worth_keeping(@work)) { return false }
  history.begin_opening(@work)
  switch_to(next)
  true
}

// Shelves what another sheet is about to replace. If a reload would then lose the saved sheet, this
// leaves the shelf as it was, says why, and returns false.
fn make_way(keeps_shown: Bool) -> Bool {
  var leaving = List<Work>()
  if sheet_at_risk(keeps_shown) is some(saved) { leaving.push(saved) }
  if keeps_shown { leaving.push(@work) }
  if leaving.is_empty() { return true }

  before = @saved_shelf.change(it => {
    shelf = copy it
    for work in leaving { it.add(work) }
    shelf
  })

  if sheet_at_risk(keeps_shown) is none { return true }
  @saved_shelf.change(it => it = before)
  toasts.show(no_room, kind: :error, duration: 15s)
  false
}

// The saved sheet, if it's one to keep and the saved shelf doesn't have it. It isn't the one that's
// shown if a save has failed, or if another tab's hasn't been heard.
fn sheet_at_risk(keeps_shown: Bool) -> Work? {
  saved = try (stored<Work>("sheet") else @local_sheet.found)
  is_wanted = if saved == @work {
    keeps_shown or @earlier_sheets.has(saved)
  } else {
    is_worth_keeping(saved)
  }

  if is_wanted and not is_safely_shelved(saved) { saved } else { none }
}

// A long shelf is slow to read, so that's done only if its last save failed.
fn is_safely_shelved(work: Work) -> Bool {
  if not @saved_shelf.has_failed { return @earlier_sheets.has(work) }
  stored<Shelf>("shelf") is some(shelf) and shelf.sheets.has(work)
}

// What a reload would find. A slot's value has a change even if that couldn't be saved.
fn stored<T: Json + Owned>(key: Str) -> T? { json.try_decode<T>(try Storage.get(:unsent, key)) }

// Edits the sheet, as one step for Undo.
pub fn change(next: Sheet) {
  if next == @sheet { return }
  history.begin_edit(@work)
  save(next)
}

// This is no step for Undo, since the passage's box has its own. If another tab has saved another
// passage unheard, that one stays, since it may be another sheet's.
pub fn set_passage(text: Text) {
  shown = copy @passage
  @saved_sheet.change(it => if it.passage == shown { it.set_passage(text) })
}

// Takes back the change that was just made. Unlike Undo, it leaves no trace in the history.
pub fn take_back() {
  if history.take_back() is some(before) { save(before.sheet()) }
}

fn save(next: Sheet) {
  @saved_sheet.change(it => it.set_sheet(next))
  changes.count(:sheet_edit)
}

fn switch_to(next: Work) {
  @saved_sheet.set(next)
  changes.count(:opening)
}

fn start_over() {
  changes.count(:other_tab)
  history.clear()
}

// A step that's refused is put back in the history, by taking it the other way.
pub fn step_back() {
  step = history.step_back(@work) else return
  if not restore(step) { _ = history.step_forward(step.work) }
}

pub fn step_forward() {
  step = history.step_forward(@work) else return
  if not restore(step) { _ = history.step_back(step.work) }
}

// A step within the same work leaves the passage alone. A passage that goes with its sheet is
// shelved, since the next edit would put it out of Redo's reach. Returns false if that's refused.
fn restore(step: Step) -> Bool {
  if step.is_other_work {
    if not make_way(keeps_shown: not @passage.is_blank()) { return false }
    switch_to(step.work)
  } else {
    save(step.work.sheet())
  }

  true
}
