// A tone row, and the matrix that it makes.
import json { Json }
import ./pitch { Pitch, wrap }

// A place in a row, counted from 0. It's also the number of a row or a column of the matrix.
pub type Position = Int where 0 <= it < 12

pub data Cell { row: Position, column: Position }

pub fn Cell.of(row: Int, column: Int) -> Cell? {
  Cell { row: try Position.of(row), column: try Position.of(column) }
}

// The cell's place among all 144, in reading order.
pub fn Cell.index(self) -> Size { @row * 12 + @column }

// The cell after this one in reading order. The last cell is followed by the first.
pub fn Cell.next(self) -> Cell {
  if @column < 11 {
    Cell { row: @row, column: @column + 1 }
  } else {
    Cell { row: (@row + 1) % 12, column: 0 }
  }
}

pub fn Cell.is_diagonal(self) -> Bool { @row == @column }

// The cell that faces this one across the diagonal.
pub fn Cell.mirrored(self) -> Cell { Cell { row: @column, column: @row } }

pub fn all_cells() -> List<Cell> {
  claim result.size == 144
  claim every cell: Cell { result[cell.index()] == cell and result.has(cell) }

  List.filled_by(144, index => Cell { row: index / 12, column: index % 12 })
}

// A note that someone has put in a cell.
pub data Entry { cell: Cell, pitch: Pitch }

pub Cell is Json
pub Entry is Json

// An ordering of all twelve pitches.
pub type Row { pub readonly notes: [Pitch; 12] }
  claim every a: Position {
    every b: Position { a == b or @notes[a] != @notes[b] }
  }
  claim every pitch: Pitch { @notes.has(pitch) }

// The scale that rises by semitones.
pub fn Row.chromatic(first: Pitch = 0) -> Row {
  claim every at: Position { result.notes[at] == wrap(first + at) }

  var notes: [Pitch; 12] = [0; 12]
  for at in 0..12 { notes[at] = wrap(first + at) }
  Row { notes }
}

pub fn Row.swapped(self, a: Position, b: Position) -> Row {
  claim result.notes[a] == @notes[b] and result.notes[b] == @notes[a]
  claim every other: Position {
    other == a or other == b or result.notes[other] == @notes[other]
  }

  var notes = @notes
  notes.swap(a, b)
  Row { notes }
}

pub fn Row.position_of(self, pitch: Pitch) -> Position {
  claim @notes[result] == pitch

  @notes.find(pitch) else panic("a row has every pitch")
}

// The matrix has this row along its top, and the row upside down along its left side. Each other
// line is one of those two, shifted to start where it does.
pub fn Row.at(self, cell: Cell) -> Pitch {
  wrap(@notes[0] + @notes[cell.column] - @notes[cell.row])
}

pub proof fn matrix_is_made_of_shifts_and_inversions(row: Row, a: Position, b: Position) {
  spec corner = row.at(Cell { row: 0, column: 0 })
  spec top = row.at(Cell { row: 0, column: a })
  spec left = row.at(Cell { row: b, column: 0 })
  claim top == row.notes[a]
  claim wrap(row.at(Cell { row: a, column: 0 }) - corner) == wrap(corner - top)
  claim wrap(row.at(Cell { row: b, column: a }) - left) == wrap(top - corner)
}

// A completed matrix has each pitch exactly once in every row and every column.
pub proof fn each_pitch_comes_once(row: Row, line: Position, pitch: Pitch) {
  spec column = row.position_of(wrap(pitch + row.notes[line] - row.notes[0]))
  spec height = row.position_of(wrap(row.notes[0] + row.notes[line] - pitch))
  claim every at: Position {
    (row.at(Cell { row: line, column: at }) == pitch) == (at == column)
  }

  claim every at: Position {
    (row.at(Cell { row: at, column: line }) == pitch) == (at == height)
  }
}
