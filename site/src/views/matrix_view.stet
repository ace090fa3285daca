// The twelve-by-twelve grid, with each form's name at the edge where that form begins.
import ../rules/form { Form, Kind }
import ../rules/row { Cell }
import ../spelled
import ../state/cursor
import ../state/editor
import ../state/inquiry
import ../state/notebook
import ../state/player
import ../state/search
import ./form_name { FormName }
import ./outlines { Outlines }

pub view Matrix() {
  <div
    id="matrix"
    class="matrix"
    role="grid"
    tabindex="0"
    autofocus
    aria-label="Matrix"
    aria-activedescendant={cursor.element_id(cursor.cell)}
    class.searching={search.notes is not none}
    on.keydown={
      if editor.press(event) {
        event.prevent_default()
        event.stop_propagation()
        cursor.scroll_into_view()
      }
    }
  >
    <ColumnNames kind={:inversion}/>
    for line in 0..12 {
      <div role="row">
        <FormName form={Form { kind: :prime, line }}/>
        for column in 0..12 { <Square cell={Cell { row: line, column }}/> }
        <FormName form={Form { kind: :retrograde, line }}/>
      </div>
    }
    <ColumnNames kind={:retrograde_inversion}/>
    <Outlines/>
  </div>
}

view ColumnNames(kind: Kind) {
  <div role="row">
    <div role="gridcell"></div>
    for line in 0..12 { <FormName form={Form { kind, line }}/> }
    <div role="gridcell"></div>
  </div>
}

// The cell that's pressed goes on hearing the pointer, and measures how far it has gone in cells.
fn cell_under(event: PointerEvent, from: Cell) -> Cell {
  row = (F64(from.row) + event.y / event.height).floor().to_int_clamped(0, 11)
  column = (F64(from.column) + event.x / event.width).floor().to_int_clamped(0, 11)
  Cell { row, column }
}

view Square(cell: Cell) {
  var is_held = false
  live mark = notebook.solution.mark(cell)
  live is_cursor = cursor.cell == cell

  <spelled.GridCell
    cell={cell}
    mark={@mark}
    signs={notebook.signs}
    id={cursor.element_id(cell)}
    class="cell"
    aria-selected={cursor.selection?.cells().has(cell) else @is_cursor}
    class.typed={@mark is :typed(_)}
    class.deduced={@mark is :deduced(_)}
    class.clashing={@mark is :clashing(_)}
    class.diagonal={cell.is_diagonal()}
    class.cause={inquiry.causes.any(cause => cause.cell == cell)}
    class.matched={search.matched_cells.has(cell)}
    class.sounding={player.sounding.has(cell)}
    class.cursor={@is_cursor}
    style.--pitch={@mark.written()}
    on.pointerdown={
      if event.button != 0 { return }
      @is_held = true
      if event.shift { cursor.select_to(cell) } else { cursor.place_and_ask(cell) }
    }
    on.pointermove={if @is_held { cursor.select_to(cell_under(event, cell)) }}
    on.pointerup={@is_held = false}
    on.pointercancel={@is_held = false}
  >
    <span>
      if @mark.written() is some(pitch) { <spelled.Name pitch={pitch} signs={notebook.signs}/> }
    </span>
  </spelled.GridCell>
}
