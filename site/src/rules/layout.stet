// A passage as it was written, divided into the stretches that its trace finds.
import ./alternatives { alternatives }
import ./form { Form }
import ./fragment { Span }
import ./passage { Note, Passage }
import ./pitch { Pitch }
import ./row { Position, Row }
import ./trace { Cost, Move, Part, Statement, Trace, cost_of }
import ./tracer { best_trace }

pub type Remark = shared | wrong | swapped | missing | extra | stray

// `step` is the note's place in its form, or for a wrong note the place that it takes.
pub data Label { pitch: Pitch, step: Position?, remark: Remark? }

// One stretch's share of a written note or chord, which may begin or end in another. `beat` counts
// those that are written, so a missing note has none.
pub data Group { labels: List<Label>, beat: Size?, is_chord: Bool, begins: Bool, ends: Bool }

pub type Slip =
  | wrong(step: Position, found: Pitch, wanted: Pitch)
  | swapped(step: Position, first: Pitch, second: Pitch)
  | missing(step: Position, wanted: Pitch)
  | extra(before: Position, found: Pitch)

// A statement, or else a run of strays, which has no span. It borrows its first notes from the
// stretch before, if they're shared.
pub data Stretch {
  span: Span?,
  groups: List<Group>,
  others: List<Form> = [],
  slips: List<Slip> = [],
  borrowed: Size = 0,
}

pub data Layout { stretches: List<Stretch>, cost: Cost, strays: Size }

pub fn lay_out(row: Row, passage: Passage) -> Layout {
  found = best_trace(row, passage.notes)
  var stretches = List<Stretch>(), borrowed = 0
  for run in found.parts.chunks_by(statement_start) {
    if run[0] is :statement(statement) {
      stretches.push(stated(row, passage, found, statement, borrowed))
      borrowed = statement.shared
    } else {
      notes = found.notes[run[0].start()..run[0].start() + run.size]
      labels = notes.map(note => Label { pitch: note.pitch, step: none, remark: Remark.stray })
      stretches.push(Stretch {
        span: none,
        groups: grouped(passage, found, run[0].start(), labels),
      })
    }
  }

  Layout { stretches, cost: cost_of(found.parts), strays: found.parts.count(it => it is :stray(_)) }
}

// Strays have none, so neighboring ones make one run, while each statement is a run by itself.
fn statement_start(part: Part) -> Int? {
  if part is :stray(_) { none } else { part.start() }
}

fn stated(
  row: Row,
  passage: Passage,
  found: Trace,
  statement: Statement,
  borrowed: Size,
) -> Stretch {
  (line, start) = (statement.form.notes(row), statement.moves[0].at)
  played = statement.moves.filter(move => move.role != :missing)
  labels = List.filled_by(played.size + statement.shared, index => {
    pitch = found.notes[start + index].pitch
    step = statement.form.step_of(row, pitch)
    if index < borrowed or index >= played.size {
      return Label { pitch, step, remark: Remark.shared }
    }

    match played[index].role {
      :right | :missing => Label { pitch, step, remark: none }
      :early | :late => Label { pitch, step, remark: Remark.swapped }
      :wrong => Label { pitch, step: played[index].step, remark: Remark.wrong }
      :extra => Label { pitch, step: none, remark: Remark.extra }
    }
  })

  // A missing note is shown after the note or chord that it should follow.
  var groups = grouped(passage, found, start, labels)
  for move in statement.moves {
    if move.role != :missing { continue }
    label = Label { pitch: line[move.step], step: move.step, remark: Remark.missing }
    chord = found.notes[move.at - 1].chord
    later =
      groups.find_where(it => it.beat is some(beat) and passage.written[beat][0].chord > chord)
    gap = Group { labels: [label], beat: none, is_chord: false, begins: true, ends: true }
    groups.insert(later else groups.size, gap)
  }

  Stretch {
    span: statement.span(),
    groups,
    others: alternatives(row, statement, found.notes),
    slips: statement.moves.filter_map(move => slip_of(move, line, found.notes[move.at])),
    borrowed,
  }
}

fn slip_of(move: Move, line: [Pitch], note: Note) -> Slip? {
  match move.role {
    :right | :late => none
    :wrong => Slip.wrong(move.step, note.pitch, line[move.step])
    :early => Slip.swapped(move.step, line[move.step], line[move.step + 1])
    :missing => Slip.missing(move.step, line[move.step])
    :extra => Slip.extra(move.step, note.pitch)
  }
}

// Gives each written note its label, where `labels` are those of the trace's notes from `start` on.
fn grouped(passage: Passage, found: Trace, start: Size, labels: [Label]) -> List<Group> {
  own = found.notes[start..start + labels.size]
  var groups = List<Group>()
  for beat, written in passage.written {
    members = written.filter_map(note => own.find(note).map(index => labels[index]))
    if members.is_empty() { continue }
    groups.push(Group {
      labels: members,
      beat,
      is_chord: written.size > 1,
      begins: found.notes.get(start - 1)?.chord != written[0].chord,
      ends: found.notes.get(start + labels.size)?.chord != written[0].chord,
    })
  }

  groups
}
