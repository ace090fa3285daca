// The keys that work anywhere on the page.
import widgets/shortcuts { Command }
import ../rules/fragment { Span }
import ./editor
import ./pairing
import ./player { Piece }

pub type Action = play | stop | undo | redo | help

pub const commands: List<Command<Action>> = [
  Command { id: :play, label: "Play the selection, or else the pair", keys: "p" },
  Command { id: :stop, label: "Stop playing, and drop the selection", keys: "escape" },
  Command { id: :undo, label: "Undo", keys: "mod+z" },
  Command { id: :redo, label: "Redo", keys: "mod+shift+z" },
  Command { id: :redo, label: "Redo", keys: "mod+y" },
  Command { id: :help, label: "Show this help", keys: "?" },
]

pub var shows_help = false
var listener = shortcuts.Listener()

pub fn set_help(is_shown: Bool) { @shows_help = is_shown }

pub fn press(event: KeyEvent) {
  if @listener.press(event, commands) is some(action) { return run(action) }

  // A note still goes into the grid if the focus was left on a button.
  if not event.in_text_field and editor.is_plain(event) and editor.write(event.key) {
    event.prevent_default()
    Window.focus("matrix")
    editor.scroll_to_cursor()
  }
}

fn run(action: Action) {
  match action {
    :play => player.toggle(piece_to_play())
    :stop => {
      player.stop()
      editor.go_to(editor.cursor)
    }
    :undo => {
      editor.undo()
      editor.scroll_to_cursor()
    }
    :redo => {
      editor.redo()
      editor.scroll_to_cursor()
    }
    :help => @shows_help = true
  }
}

fn piece_to_play() -> Piece {
  if editor.selection is some(span) { return :solo(span) }
  if pairing.partner is some(partner) { return :duet(pairing.chosen, partner) }
  :solo(Span.whole(pairing.chosen))
}
