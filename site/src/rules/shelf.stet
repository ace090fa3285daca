// The works that others have replaced. Undo ends with its tab, so it isn't enough to keep them.
import json { Json }
import ./examples { Example }
import ./work { Work }

// The newest comes first.
pub type Shelf { pub readonly works: List<Work> }

// The stored name is from before there were passages.
pub Shelf is Json { works as "sheets" }

pub fn Shelf.new() -> Shelf { Shelf { works: [] } }

pub fn Shelf.add(edit self, work: Work) {
  claim @works.first() == work
  claim every earlier in old @works { @works.has(earlier) }

  @works = [work] + @works.filter(it => it != work)
}

// A blank sheet or an untouched example can be had again at any time, but a passage can't.
pub fn is_worth_keeping(work: Work) -> Bool {
  if not work.passage.is_blank() { return true }
  sheet = work.sheet()
  not sheet.entries.is_empty() and Example.all.all(example => example.sheet() != sheet)
}
