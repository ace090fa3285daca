// The page's sentences about cells and notes. People count rows and columns from 1.
import ./pitch { Spelling }
import ./row { Cell }
import ./solution { Mark }

pub fn place(cell: Cell) -> Text { "row {cell.row + 1}, column {cell.column + 1}" }

pub fn mark(shown: Mark, spelling: Spelling) -> Text {
  match shown {
    :blank => "blank"
    :typed(pitch) => "{spelling.write(pitch)}, typed"
    :deduced(pitch) => "{spelling.write(pitch)}, deduced"
    :clashing(pitch) => "{spelling.write(pitch)}, clashes"
  }
}
