// Getting notes into the page and out of it, by the clipboard and by links.
import browser
import router
import extra/data_table/clipboard_text
import widgets/toasts
import ../rules/link
import ../rules/notation
import ../rules/row { Cell }
import ../rules/wording
import ./editor
import ./notebook

pub fn paste(text: Str) {
  entries = notation.read(text, editor.cursor) catch problem {
    toasts.show("Nothing was pasted. {wording.unreadable(problem)}", kind: :error)
    return
  }

  notebook.change(notebook.sheet.with_entries(entries))
  editor.resume_at(editor.cursor)
}

pub fn copy_matrix() {
  lines = List.filled_by(12, row => List.filled_by(12, column => cell_text(Cell { row, column })))
  copy_text(clipboard_text.write(lines), "The matrix is copied, ready for a spreadsheet.")
}

fn cell_text(cell: Cell) -> Text {
  notebook.solution.note(cell).map(pitch => notebook.name(pitch)) else ""
}

pub fn copy_link() {
  page_address = window.location.origin + window.location.pathname
  copy_text("{page_address}?notes={link.encode(notebook.sheet)}", "The link is copied.")
}

action copy_text(text: Text, success: Text) {
  queue if running

  if await Clipboard.write(text) {
    toasts.show(success, kind: :success)
  } else {
    toasts.show("This browser wouldn't copy it.", kind: :error)
  }
}

// The code is taken out of the address, or else a reload would bring it back over later work.
task open_link {
  code = router.query("notes") else return
  router.replace("?")
  if link.decode(code) is some(sheet) {
    if sheet == notebook.sheet { return }
    editor.open(sheet)
    toasts.show("This is the matrix from the link. Undo brings back the one you had.")
  } else {
    toasts.show("That link is damaged, so your own matrix is shown.", kind: :error)
  }
}
