// The choice of which form is P0.
import ../rules/naming { Numbering }
import ../state/notebook

pub view NumberingPicker() {
  <select
    aria-label="Numbering"
    value={notebook.numbering}
    on.change={notebook.set_numbering(value)}
  >
    for numbering in Numbering.all {
      <option value={numbering.name}>{numbering.label}</option>
    }
  </select>
}
