// Where else the selected fragment occurs.
import ../rules/fragment { Span }
import ./cursor
import ./notebook

pub var is_any_order = false

// This is none unless there's a selection whose cells all have notes.
pub live notes = cursor.selection?.notes(notebook.solution)

pub live matches: List<Span> = match @notes {
  some(wanted) if @is_any_order => fragment.gatherings(notebook.solution, wanted)
  some(wanted) => fragment.occurrences(notebook.solution, wanted)
  none => []
}

pub live matched_cells = Set.of(@matches.flat_map(span => span.cells()))

pub fn set_any_order(is_on: Bool) { @is_any_order = is_on }
