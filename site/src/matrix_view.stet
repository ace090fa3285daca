// The twelve-by-twelve grid.
import ./editor
import ./inquiry
import ./notebook
import ./row { Cell, Position }
import ./solution { Mark }
import ./wording

pub view Matrix() {
  <div
    id="matrix"
    class="matrix"
    role="grid"
    tabindex="0"
    autofocus
    aria-label="Matrix"
    aria-activedescendant="cell-{editor.cursor.row}-{editor.cursor.column}"
    on.keydown={if editor.press(event) { event.prevent_default() }}
  >
    for line in 0..12 {
      <div role="row">
        for column in 0..12 { <Square cell={Cell { row: line, column }}/> }
      </div>
    }
  </div>
}

view Square(cell: Cell) {
  live mark = notebook.solution.mark(cell)
  live is_cursor = editor.cursor == cell

  <div
    id="cell-{cell.row}-{cell.column}"
    class="cell"
    role="gridcell"
    aria-label="{wording.place(cell)}: {wording.mark(@mark, notebook.spelling)}"
    class.typed={@mark is :typed(_)}
    class.deduced={@mark is :deduced(_)}
    class.clashing={@mark is :clashing(_)}
    class.diagonal={cell.is_diagonal()}
    class.cause={inquiry.causes.any(cause => cause.cell == cell)}
    class.cursor={@is_cursor}
    style.--pitch={@mark.written()}
    on.pointerdown={editor.go_to(cell)}
  >
    <span>
      if @mark.written() is some(pitch) { {notebook.name(pitch)} }
    </span>
  </div>
}
