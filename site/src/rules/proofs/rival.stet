// For the proof that no trace beats the tracer's: a walk can follow any statement of a true trace.
import ../form { Form }
import ../passage { Note }
import ../trace { Cost, Move, Overlap, Part, Statement, Trace, score }
import ../walk { Ground, Pitches, Walk, only }

// Any trace at all, from its part number `index` on.
pub spec data Rival { trace: Trace, index: Int } where 0 <= index <= trace.parts.size

pub spec fn Rival.is_true(self, ground: Ground) -> Bool {
  opaque
  @trace.is_true(ground.row, ground.notes)
}

pub spec fn Rival.part(self) -> Part? { @trace.parts.get(@index) }

pub spec fn Rival.rest(self) -> Rival {
  Rival { trace: @trace, index: min(@index + 1, @trace.parts.size) }
}

pub spec fn Rival.start(self) -> Int { @part()?.start() else @trace.notes.size }

// How many notes it shares with the part before.
pub spec fn Rival.overlap(self) -> Overlap {
  if @trace.parts.get(@index - 1) is some(:statement(it)) { it.shared } else { 0 }
}

pub spec fn Rival.score(self) -> (Int, Int, Int) { score(@trace.parts[@index..]) }

pub spec fn Rival.costs_at_least(self, cost: Cost) -> Bool {
  (cost.faults, cost.statements, cost.slips) <= @score()
}

// None of these pitches has been taken from the chord at this place, before it.
pub spec fn are_left(pitches: Pitches, notes: [Note], at: Int) -> Bool {
  every earlier in 0..at {
    if at < notes.size and notes[earlier].chord == notes[at].chord {
      (pitches & only(notes[earlier].pitch)) == 0
    }
  }
}

// The walk has made the first `done` moves of the statement that the rival begins with. What it
// needs is left in its first chord, and what it holds of its present chord isn't.
pub spec fn follows(walk: Walk, rival: Rival, done: Int) -> Bool {
  opaque
  some(:statement(statement)) = rival.part() else return false
  (moves, notes) = (statement.moves, rival.trace.notes)
  0 <= done <= moves.size
    and (walk.form, walk.start, walk.first) == (statement.form, moves[0].at, moves[0].step)
    and if done == 0 {
      walk.at == walk.start and walk.step == walk.first and walk.role == :right
    } else {
      last = moves[done - 1]
      walk.at == last.next_at()
        and walk.at > walk.start
        and walk.step == last.next_step()
        and walk.role == last.role
    }
    and walk.slips == moves[..done].count(move => move.role.slips == 1)
    and walk.opening >= min(done, rival.overlap())
    and are_left(walk.needs, notes, walk.start)
    and every needs: Pitches {
      if are_left(needs, notes, walk.at) { (needs & walk.holds) == 0 }
    }
}

pub proof fn has_the_notes(ground: Ground, rival: Rival) {
  require rival.is_true(ground)

  spec notes = rival.trace.notes
  claim notes.size == ground.size()
  claim every at, note in notes {
    note.chord == ground.notes[at].chord and ground.notes.has(note)
  }

  claim every at in 0..notes.size {
    every earlier in 0..at { notes[earlier] != notes[at] }
  }
}

pub proof fn is_sound(ground: Ground, rival: Rival) {
  require rival.is_true(ground) and rival.part() is not none
  claim rival.trace.is_sound(ground.row, rival.index)
  claim rival.rest().is_true(ground)
}

pub proof fn moves_are_true(ground: Ground, rival: Rival, statement: Statement) {
  require rival.is_true(ground) and rival.part() == some(:statement(statement))

  spec moves = statement.moves
  claim every move in moves { move.is_true(ground.row, statement.form, rival.trace.notes) }
  claim every index in 0..moves.size - 1 { moves[index].leads_to(moves[index + 1]) }
  claim statement.covered() >= 4 and statement.slips() * 6 <= statement.covered()
  claim moves[0].role is :right | :wrong | :early
  claim statement.last_move().role != :early
  claim if statement.shared == 0 {
    statement.last_move().role is :right | :wrong | :late
  } else {
    statement.last_move().next_step() + statement.shared == 12
  }

  claim statement.last_move().next_at() == rival.rest().start()

  is_sound(ground, rival)
}

// Each part has a note of its own, so the rest starts later.
pub proof fn goes_forward(ground: Ground, rival: Rival) {
  require rival.is_true(ground)
  decreases rival.trace.parts.size - rival.index
  claim 0 <= rival.start() <= ground.size()
  claim if rival.part() is not none { rival.start() < rival.rest().start() <= ground.size() }

  if rival.part() is some(part) {
    is_sound(ground, rival)
    goes_forward(ground, rival.rest())
    if part is :statement(statement) {
      moves_go_forward(ground, rival, statement, statement.moves.size - 1)
    }
  }
}

proof fn moves_go_forward(ground: Ground, rival: Rival, statement: Statement, index: Int) {
  require rival.is_true(ground) and rival.part() == some(:statement(statement))
  require 0 <= index < statement.moves.size
  claim statement.moves[index].next_at() > statement.moves[0].at

  moves_are_true(ground, rival, statement)
  if index > 0 { moves_go_forward(ground, rival, statement, index - 1) }
}

// The part before shares only notes that begin this one's form, and are right.
pub proof fn shares_its_opening(ground: Ground, rival: Rival) {
  require rival.is_true(ground) and rival.overlap() > 0
  claim rival.part() is some(:statement(statement))
    and rival.trace.parts[rival.index - 1] is :statement(before)
    and before.meets(statement, ground.row, rival.trace.notes)
    and statement.moves[0].step == 0
    and statement.moves.size >= rival.overlap()
    and every index in 0..rival.overlap() { statement.moves[index].role == :right }

  is_sound(ground, Rival { trace: rival.trace, index: rival.index - 1 })
}

proof fn claims_its_note(ground: Ground, rival: Rival, form: Form, move: Move) {
  require rival.is_true(ground) and move.is_true(ground.row, form, rival.trace.notes)

  spec claimed = ground.claim_of(form, move.role, move.step)
  claim move.at < ground.size()
  claim claimed == 0 or (move.role.notes == 1 and claimed == only(rival.trace.notes[move.at].pitch))
  claim (claimed & ground.pitches_at(move.at)) == claimed

  has_the_notes(ground, rival)
}

proof fn is_left(ground: Ground, rival: Rival, start: Int, at: Int) {
  require rival.is_true(ground) and start <= at and ground.are_together(start, at)

  spec notes = rival.trace.notes
  claim are_left(only(notes[at].pitch), notes, start)

  has_the_notes(ground, rival)
}

pub proof fn both_are_left(a: Pitches, b: Pitches, notes: [Note], at: Int) {
  require are_left(a, notes, at) and are_left(b, notes, at)
  claim are_left(a | b, notes, at)
}

pub proof fn can_follow(ground: Ground, rival: Rival, statement: Statement, walk: Walk, done: Int) {
  require rival.is_true(ground) and rival.part() == some(:statement(statement))
  require follows(walk, rival, done) and done < statement.moves.size

  spec (moves, move) = (statement.moves, statement.moves[done])
  claim walk.after(move.role, ground) is some(next) and follows(next, rival, done + 1)

  has_the_notes(ground, rival)
  moves_are_true(ground, rival, statement)
  claims_its_note(ground, rival, statement.form, move)
  if rival.overlap() > 0 { shares_its_opening(ground, rival) }
  prove walk.at == move.at and walk.step == move.step
  prove moves[..done + 1].count(it => it.role.slips == 1) == walk.slips + move.role.slips
  prove walk.slips + move.role.slips <= statement.slips()
  spec (notes, claimed) = (rival.trace.notes, ground.claim_of(walk.form, move.role, move.step))

  // A true trace has each note of a chord once, so this move's note isn't taken before it, or
  // after.
  if claimed != 0 and ground.are_together(walk.start, walk.at) {
    is_left(ground, rival, walk.start, walk.at)
    both_are_left(walk.needs, claimed, notes, walk.start)
  }

  if ground.are_together(walk.at, move.next_at()) {
    prove every needs: Pitches {
      if are_left(needs, notes, move.next_at()) { (needs & (walk.holds | claimed)) == 0 }
    } by {
      prove are_left(needs, notes, walk.at)
      prove (needs & walk.holds) == 0
      prove (needs & claimed) == 0
      misses_both(needs, walk.holds, claimed)
    }
  }
}

proof fn misses_both(needs: Pitches, a: Pitches, b: Pitches) {
  require (needs & a) == 0 and (needs & b) == 0
  claim (needs & (a | b)) == 0
}

pub proof fn adds_its_part(rival: Rival, part: Part) {
  require rival.part() == part
  claim rival.score().0 == part.cost().faults + rival.rest().score().0
  claim rival.score().1 == part.cost().statements + rival.rest().score().1
  claim rival.score().2 == part.cost().slips + rival.rest().score().2

  spec parts = rival.trace.parts
  prove parts[rival.index..] == [part] + parts[rival.index + 1..]
}

pub proof fn can_end(ground: Ground, rival: Rival, statement: Statement, walk: Walk) {
  require rival.is_true(ground) and rival.part() == some(:statement(statement))
  require follows(walk, rival, statement.moves.size)
  claim walk.can_end(statement.shared) and walk.at == rival.rest().start()
  claim walk.opening >= rival.overlap()
  claim every rest: Cost {
    if rival.rest().costs_at_least(rest) and walk.cost(statement.shared, rest) returns cost {
      rival.costs_at_least(cost)
    }
  }

  moves_are_true(ground, rival, statement)
  adds_its_part(rival, :statement(statement))
  if rival.overlap() > 0 { shares_its_opening(ground, rival) }
}

pub proof fn can_share(ground: Ground, rival: Rival, before: Statement, statement: Statement) {
  require rival.is_true(ground) and rival.part() == some(:statement(statement))
  require rival.trace.parts.get(rival.index - 1) == some(:statement(before)) and before.shared > 0

  spec (at, notes) = (rival.start(), rival.trace.notes)
  claim ground.can_share(before.form, statement.form, at, before.shared)

  has_the_notes(ground, rival)
  shares_its_opening(ground, rival)
  moves_are_true(ground, rival, statement)
  prove every step in 0..before.shared {
    statement.moves[step].at == at + step and statement.moves[step].step == step
  }

  prove every step in 0..before.shared {
    at + step < notes.size and notes[at + step].pitch == ground.row.at(statement.form.cell(step))
  }

  prove every own in 0..before.shared {
    notes[at..at + before.shared].has(Note {
      chord: notes[at + own].chord,
      pitch: ground.row.at(before.form.cell(12 - before.shared + own)),
    })
  }
}

pub proof fn its_overlap_is_allowed(ground: Ground, rival: Rival) {
  require rival.is_true(ground) and rival.overlap() > 0
  claim ground.allows_overlap(rival.start(), rival.overlap())

  has_the_notes(ground, rival)
  shares_its_opening(ground, rival)
}
