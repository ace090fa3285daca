// The keys that work anywhere on the page, and what the toolbar's buttons do to the sheet.
import widgets/shortcuts { Command }
import ../rules/form
import ../rules/fragment { Span }
import ../rules/row { Cell }
import ../rules/work { Work }
import ./cursor
import ./editor
import ./history
import ./notebook
import ./pairing
import ./player { Piece }
import ./typing

pub type Action = play | stop | undo | redo | help

pub const commands: List<Command<Action>> = [
  Command { id: :play, label: "Play the selection, or else the pair", keys: "p" },
  Command { id: :stop, label: "Stop playing, and drop the selection", keys: "escape" },
  Command { id: :undo, label: "Undo", keys: "mod+z" },
  Command { id: :redo, label: "Redo", keys: "mod+shift+z" },
  Command { id: :redo, label: "Redo", keys: "mod+y" },
  Command { id: :help, label: "Show this help", keys: "?" },
]

pub var shows_help = false
var listener = shortcuts.Listener()

pub fn set_help(is_shown: Bool) { @shows_help = is_shown }

pub fn press(event: KeyEvent) {
  if @listener.press(event, commands) is some(action) { return run(action) }

  // A note still goes into the grid if the focus was left on a button.
  if not event.in_text_field and editor.is_plain(event) and editor.write(event.key) {
    event.prevent_default()
    Window.focus("matrix")
    cursor.scroll_into_view()
  }
}

fn run(action: Action) {
  match action {
    :play => player.toggle(piece_to_play())
    :stop => {
      player.stop()
      cursor.place(cursor.cell)
    }
    :undo => {
      undo()
      cursor.scroll_into_view()
    }
    :redo => {
      redo()
      cursor.scroll_into_view()
    }
    :help => @shows_help = true
  }
}

fn piece_to_play() -> Piece {
  if cursor.selection is some(span) { return :solo(span) }
  if pairing.partner is some(partner) { return :duet(pairing.chosen, partner) }
  :solo(Span.whole(pairing.chosen))
}

// Starts afresh on other work, from the first cell. Returns false if that's refused.
pub fn open(work: Work) -> ignorable Bool {
  if not notebook.open(work) { return false }
  pairing.choose(form.top_row)
  cursor.place_and_focus(Cell { row: 0, column: 0 })
  true
}

// Undoing a single note takes the cursor back to it, ready for the note that was meant.
pub fn undo() {
  before = copy notebook.sheet
  notebook.step_back()
  if before.differences(notebook.sheet) is [cell] { cursor.place(cell) }
}

// Redoing a single note moves on from it, as typing it did.
pub fn redo() {
  if not history.can_redo { return }
  typing.interrupt(:redo)
  before = copy notebook.sheet
  notebook.step_forward()
  [cell] = before.differences(notebook.sheet) else return
  if not notebook.sheet.entries.any(it => it.cell == cell) { return }
  if cell != cursor.cell { cursor.place(cell) }
  cursor.move_on()
}
