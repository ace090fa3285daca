// What a true trace comes to, in a teacher's terms.
import ../form { Form }
import ../passage { Note }
import ../pitch { Pitch }
import ../row { Row }
import ../trace { Move, Part, Statement, Trace, score }
import ../tracer { best_trace }
import ../walk { Ground }
import ./rival { Rival, goes_forward, has_the_notes, is_sound, moves_are_true }

// The pitch that a move leaves once its slip is put right. An extra note goes, swapped ones change
// places, and the form's own note is put in for one that's wrong or missing.
spec fn put_right(move: Move, notes: [Note], line: [Pitch]) -> [Pitch] {
  match move.role {
    :right => [notes[move.at].pitch]
    :early => [notes[move.at + 1].pitch]
    :late => [notes[move.at - 1].pitch]
    :wrong | :missing => [line[move.step]]
    :extra => []
  }
}

pub proof fn a_statement_put_right_is_its_form(
  row: Row,
  passage: [Note],
  trace: Trace,
  index: Size,
  statement: Statement,
) {
  require trace.is_true(row, passage) and trace.parts.get(index) == some(:statement(statement))

  spec (line, moves) = (statement.form.notes(row), statement.moves)
  claim moves.flat_map(move => put_right(move, trace.notes, line))
    == line[moves[0].step..statement.last_move().next_step()]

  spec (ground, rival) = (Ground(row, passage), Rival { trace, index })
  moves_are_true(ground, rival, statement)
}

// The places in the passage of a part's own notes.
spec fn places_in(part: Part) -> [Int] {
  match part {
    :stray(at) => [at]
    :statement(it) => it.moves.filter(move => move.role != :missing).map(move => Int(move.at))
  }
}

pub proof fn each_note_is_accounted_for_once_in_order(row: Row, passage: [Note], trace: Trace) {
  require trace.is_true(row, passage)
  claim trace.parts.flat_map(part => places_in(part)) == range_list(0, passage.size)

  spec ground = Ground(row, passage)
  the_rest_is_accounted_for(ground, Rival { trace, index: 0 })
}

proof fn the_rest_is_accounted_for(ground: Ground, rival: Rival) {
  require rival.is_true(ground)
  decreases rival.trace.parts.size - rival.index

  spec parts = rival.trace.parts
  claim parts[rival.index..].flat_map(part => places_in(part))
    == range_list(rival.start(), ground.size())

  goes_forward(ground, rival)
  if rival.part() is some(part) {
    is_sound(ground, rival)
    the_rest_is_accounted_for(ground, rival.rest())
    if part is :statement(statement) {
      moves_are_true(ground, rival, statement)
      moves_take_the_notes_in_turn(statement.moves)
    }
  }
}

proof fn moves_take_the_notes_in_turn(moves: [Move]) {
  require moves.size > 0
    and every index in 0..moves.size - 1 { moves[index].leads_to(moves[index + 1]) }
  claim moves[0].at <= moves[moves.size - 1].next_at()
  claim moves.filter(move => move.role != :missing).map(move => Int(move.at))
    == range_list(moves[0].at, moves[moves.size - 1].next_at())

  if moves.size > 1 { moves_take_the_notes_in_turn(moves[..moves.size - 1]) }
}

spec fn whole(form: Form, at: Int) -> Part {
  require 0 <= at <= 240

  :statement(Statement {
    form,
    moves: range_list(0, 12).map(step => Move { role: :right, at: at + step, step }),
    shared: 0,
  })
}

// `taken` is the passage with each chord in some order.
pub proof fn whole_forms_have_no_fault(row: Row, passage: [Note], taken: [Note], forms: [Form]) {
  require is_permutation(taken, passage) and passage.all_distinct(note => note)
  require taken.size == forms.size * 12 and forms.size <= 20
  require every at, note in taken {
    note.chord == passage[at].chord and note.pitch == forms[at / 12].notes(row)[at % 12]
  }

  claim if best_trace(row, passage) returns found { score(found.parts).0 == 0 }

  spec trace = Trace {
    notes: taken,
    parts: range_list(0, forms.size).map(index => whole(forms[index], index * 12)),
  }

  prove every index in 0..forms.size { trace.is_sound(row, index) }
  prove trace.is_true(row, passage)
  prove every part in trace.parts { part.cost().faults == 0 }
  prove score(trace.parts).0 == 0
}

pub proof fn more_than_four_shared_notes_are_a_whole_chord(
  row: Row,
  passage: [Note],
  trace: Trace,
  index: Size,
  statement: Statement,
) {
  require trace.is_true(row, passage) and trace.parts.get(index) == some(:statement(statement))
  require statement.shared > 4

  spec start = statement.last_move().next_at()
  claim start + statement.shared <= passage.size
  claim every at, note in passage {
    (note.chord == passage[start].chord) == (start <= at < start + statement.shared)
  }

  spec (ground, rival) = (Ground(row, passage), Rival { trace, index })
  has_the_notes(ground, rival)
  is_sound(ground, rival)
}
