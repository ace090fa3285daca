// Getting notes into the page and out of it, by the clipboard and by links.
import browser
import router
import widgets/toasts
import ../rules/link
import ../rules/notation
import ../rules/row { Cell }
import ../rules/wording
import ../rules/work { Work }
import ../spelled
import ./commands
import ./cursor
import ./notebook
import ./saved
import ./typing

pub fn paste(text: Str) {
  typing.interrupt(:paste)
  written = notation.read(text, cursor.cell) catch problem {
    toasts.show("Nothing was pasted. {wording.unreadable(problem)}", kind: :error)
    return
  }

  notebook.change(notebook.sheet.with_written(written))
  cursor.place_and_focus(cursor.cell)
}

pub action copy_matrix() {
  queue if running

  lines = List.filled_by(12, row => List.filled_by(12, column => notebook.solution.note(Cell {
    row,
    column,
  })))

  report(
    await spelled.copy_table(lines, notebook.signs),
    "The matrix is copied, ready for a spreadsheet.",
  )
}

pub action copy_link() {
  queue if running

  page_address = window.location.origin + window.location.pathname
  var address = "{page_address}?notes={link.encode(notebook.sheet)}"

  // What follows # isn't sent to the server, which might refuse a long passage.
  if not notebook.passage.is_empty() { address += "#passage={notebook.passage.percent_encode()}" }
  report(await Clipboard.write(address), "The link is copied.")
}

fn report(is_copied: Bool, success: Text) {
  if is_copied {
    toasts.show(success, kind: :success)
  } else {
    toasts.show("This browser wouldn't copy it.", kind: :error)
  }
}

// The code is taken out of the address, or else a reload would bring it back over later work.
task open_link {
  code = router.query("notes") else return
  passage = Text(router.fragment().strip_prefix("passage=") else "")
  router.replace("?")
  if link.decode(code) is some(sheet) {
    work = Work(sheet, passage: passage)
    if work == saved.work or not commands.open(work) { return }
    toasts.show("This is the matrix from the link. Any that you made is kept under Examples.")
  } else {
    toasts.show("That link is damaged, so your own matrix is shown.", kind: :error)
  }
}
