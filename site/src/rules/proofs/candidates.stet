// Why a few samples, and their cells' twins, can answer for every row in the set.
part of candidates

// The cell of `sample` that's made from the same two notes as this cell of `row`.
spec fn twin_in(sample: Row, row: Row, cell: Cell) -> Cell {
  Cell {
    row: sample.position_of(row.notes[cell.row]),
    column: sample.position_of(row.notes[cell.column]),
  }
}

// Moving a twin's note into a cell gives another row that the sample stands for.
proof fn moving_keeps_pins(set: Candidates, sample: Row, twin: Cell, cell: Cell) {
  require set.is_twin(twin, cell)
  claim matches(sample, moved(sample, twin, cell), set.pinned)
  claim moved(sample, twin, cell).notes[cell.row] == sample.notes[twin.row]
  claim moved(sample, twin, cell).notes[cell.column] == sample.notes[twin.column]
  claim moved(sample, twin, cell).at(cell) == sample.at(twin)
}

// Whatever note a row has in a cell, its sample has in one of that cell's twins.
proof fn some_twin_has_the_note(set: Candidates, sample: Row, row: Row, cell: Cell) {
  require matches(sample, row, set.pinned)

  spec twin = twin_in(sample, row, cell)
  claim set.is_twin(twin, cell) and sample.at(twin) == row.at(cell)
  claim matches(moved(sample, twin, cell), row, set.pinned_with(cell))
}

// The notes that the set's rows have in a cell are just those that the samples have in its twins.
proof fn twins_have_every_note(set: Candidates, cell: Cell, twins: [Cell]) {
  require every twin: Cell { twins.has(twin) == set.is_twin(twin, cell) }
  claim every sample in set.samples {
    every twin in twins {
      any row: Row { set.has(row) and row.at(cell) == sample.at(twin) }
    }
  } by {
    moving_keeps_pins(set, sample, twin, cell)
  }

  claim every row: Row {
    if set.has(row) {
      any sample in set.samples {
        any twin in twins { sample.at(twin) == row.at(cell) }
      }
    }
  } by {
    if set.samples.first_where(sample => matches(sample, row, set.pinned)) is some(sample) {
      // The sample that stands for this row has the same two notes, perhaps in other free places.
      some_twin_has_the_note(set, sample, row, cell)
    }
  }
}

proof fn narrowing_is_exact(set: Candidates, cell: Cell, pitch: Pitch, found: [Row]) {
  require every sample in set.samples {
    every twin: Cell {
      if set.is_twin(twin, cell) and sample.at(twin) == pitch {
        found.has(moved(sample, twin, cell))
      }
    }
  }

  require every row in found { set.has(row) and row.at(cell) == pitch }

  spec pinned = set.pinned_with(cell)
  claim every row: Row {
    if set.has(row) and row.at(cell) == pitch {
      any sample in found { matches(sample, row, pinned) }
    }
  } by {
    if set.samples.first_where(sample => matches(sample, row, set.pinned)) is some(sample) {
      some_twin_has_the_note(set, sample, row, cell)
    }
  }

  claim every row: Row {
    if any sample in found { matches(sample, row, pinned) } {
      set.has(row) and row.at(cell) == pitch
    }
  }
}
