// The sheets that others have replaced. Undo ends with its tab, so it isn't enough to keep them.
import json { Json }
import ./examples { Example }
import ./work { Work }

// The newest comes first.
pub type Shelf { pub readonly sheets: List<Work> }

pub Shelf is Json

pub fn Shelf.new() -> Shelf { Shelf { sheets: [] } }

pub fn Shelf.add(edit self, sheet: Work) {
  claim @sheets.first() == sheet
  claim every earlier in old @sheets { @sheets.has(earlier) }

  @sheets = [sheet] + @sheets.filter(it => it != sheet)
}

// A blank sheet or an untouched example can be had again at any time, but a passage can't.
pub fn is_worth_keeping(work: Work) -> Bool {
  if not work.passage.is_blank() { return true }
  sheet = work.sheet()
  not sheet.entries.is_empty() and Example.all.all(example => example.sheet() != sheet)
}
