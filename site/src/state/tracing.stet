// The passage as it's read, and its trace.
import worker
import ../rules/layout { Layout, lay_out }
import ../rules/passage { Passage, Refusal }
import ../rules/pitch { Pitch }
import ../rules/row { Row }
import ./notebook

pub type Reading = empty | read(Passage) | refused(Refusal)

fn reading_of(text: Str) -> Reading {
  read = passage.read(text) catch refusal { return :refused(refusal) }
  if read.notes.is_empty() { :empty } else { :read(read) }
}

pub live reading = reading_of(notebook.passage)

pub live chords: List<List<Pitch>> = if @reading is :read(read) { read.chords() } else { [] }

data Question { row: Row, passage: Passage }

live question: Question? = if @reading is :read(read) and notebook.finished_row is some(row) {
  Question { row, passage: read }
} else {
  none
}

var answer: (Question, Layout)? = none

// The last trace stays for the moment that the next one takes, unless it was in another row.
pub live shown: Layout? = if @answer is some((asked, found)) and asked.row == @question?.row {
  found
} else {
  none
}

pub live is_behind = @answer?.0 != @question

// A long passage in large chords takes longer than a key may, so it's traced on another thread.
task keep_tracing {
  restart on @question

  asked = @question else return
  found = await worker.run(() => lay_out(asked.row, asked.passage))
  @answer = (asked, found else lay_out(asked.row, asked.passage))
}
