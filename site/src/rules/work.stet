// A sheet and its passage, which are saved, linked and shelved as one.
import format { Flat }
import json { Json }
import ./sheet { Sheet }

// The passage is kept as it was typed, even if it can't be read. The sheet is written flat, so one
// that was saved before there were passages still opens.
pub type Work { notes: Flat<Sheet>, pub readonly passage: Text = "" }

pub Work is Json

pub fn Work.new(sheet: Sheet, passage: Str = "") -> Work {
  claim result.sheet() == sheet and result.passage == passage

  Work { notes: Flat(sheet), passage }
}

pub fn Work.sheet(self) -> Sheet { @notes.value }

pub fn Work.set_sheet(edit self, sheet: Sheet) {
  claim @sheet() == sheet and @passage == old @passage

  @notes = Flat(sheet)
}

// A passage changes no note of the matrix.
pub fn Work.set_passage(edit self, passage: Str) {
  claim @sheet() == old @sheet() and @passage == passage

  @passage = passage
}
