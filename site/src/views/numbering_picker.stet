// The choice of which form is P0.
import ../rules/naming { Numbering }
import ../state/saved

pub view NumberingPicker() {
  <select aria-label="Numbering" value={saved.numbering} on.change={saved.set_numbering(value)}>
    for numbering in Numbering.all {
      <option value={numbering.name}>{numbering.label}</option>
    }
  </select>
}
