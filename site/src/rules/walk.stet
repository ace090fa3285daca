// Follows one form through a passage, a move at a time.
//
// Trying each order of each chord would be too slow. So a walk only claims the pitches that its
// form puts in place. A wrong, extra or stray note can be whichever of its chord's is left over.
import ./form { Form, all_forms }
import ./passage { Note }
import ./pitch { Pitch }
import ./row { Position, Row }
import ./trace { Cost, Overlap, Role, max_loose_overlap }

// The search has its own copies of these limits, and the proofs hold them against trace.stet's.
// Two forms share at most the largest chord.
pub const max_overlap = 6

// A statement covers at least this many of its form's notes, so it can't begin after the ninth.
const min_covered = 4
pub const last_first_step = 12 - min_covered

// It may have one slip for each time that it covers this many.
const notes_per_slip = 6

// A set of pitches, with one bit for each.
pub type Pitches = u16

pub fn only(pitch: Pitch) -> Pitches { u16(1) << pitch }

// A passage and a row, laid out to be looked up quickly. `pitches` has those of each note's chord,
// and `lines` has the notes of each form.
pub type Ground {
  pub readonly row: Row,
  pub readonly notes: List<Note>,
  pitches: List<Pitches>,
  lines: List<List<Pitch>>,
}
  claim @pitches.size == @notes.size and @lines.size == 48
  claim every at, note in @notes {
    every other in @notes {
      other.chord != note.chord or (@pitches[at] & only(other.pitch)) != 0
    }
  }
  claim every form: Form { @lines[form.index()] == form.notes(@row) }

pub fn Ground.new(row: Row, notes: [Note]) -> Ground {
  claim result.row == row and result.notes == notes

  Ground {
    row,
    notes,
    pitches: notes.map(note => pitches_of(notes, note.chord)),
    lines: all_forms().map(form => form.notes(row)),
  }
}

fn pitches_of(notes: [Note], chord: Size) -> Pitches {
  claim every note in notes { note.chord != chord or (result & only(note.pitch)) != 0 }

  var pitches: Pitches = 0
  for note in notes {
    if note.chord == chord { pitches |= only(note.pitch) }
  }

  pitches
}

pub fn Ground.size(self) -> Size { @notes.size }

pub fn Ground.pitches_at(self, at: Size) -> Pitches { @pitches[at] }

pub fn Ground.are_together(self, a: Int, b: Int) -> Bool {
  0 <= a < @notes.size and 0 <= b < @notes.size and @notes[a].chord == @notes[b].chord
}

// Whether this many notes from this place on are few enough to share, or else are a whole chord.
pub fn Ground.allows_overlap(self, at: Size, shared: Overlap) -> Bool {
  shared <= max_loose_overlap
    or @are_together(at, at + shared - 1)
      and not @are_together(at, at - 1)
      and not @are_together(at, at + shared)
}

fn Ground.tone(self, form: Form, step: Position) -> Pitch {
  claim result == @row.at(form.cell(step))

  @lines[form.index()][step]
}

// The pitch that a move has to find in its chord, if it matters which.
pub fn Ground.claim_of(self, form: Form, role: Role, step: Position) -> Pitches {
  match role {
    :right => only(@tone(form, step))
    :early if step < 11 => only(@tone(form, step + 1))
    :late if step > 0 => only(@tone(form, step - 1))
    else => 0
  }
}

// Whether one form's last notes can be those that the next begins with at this place.
pub fn Ground.can_share(self, form: Form, next: Form, at: Size, shared: Overlap) -> Bool {
  claim result == every own in 0..shared {
    @opens_with(next, at, shared, @tone(form, 12 - shared + own), at + own)
  }

  for own in 0..shared {
    pitch = @tone(form, 12 - shared + own)
    if not @opens_with(next, at, shared, pitch, at + own) { return false }
  }

  true
}

fn Ground.opens_with(
  self,
  form: Form,
  at: Size,
  count: Overlap,
  pitch: Pitch,
  beside: Int,
) -> Bool {
  claim result == any step in 0..count {
    @tone(form, step) == pitch and @are_together(at + step, beside)
  }

  for step in 0..count {
    if @tone(form, step) == pitch and @are_together(at + step, beside) { return true }
  }

  false
}

pub data Walk {
  form: Form,
  start: Size,  // The place in the passage where it began, and the step of the form.
  first: Position,
  at: Size,  // The place and the step that come next.
  step: Int,
  role: Role = :right,  // That of its latest move.
  slips: Int = 0,
  opening: Overlap = 0,  // How many of the form's first notes it could share.
  needs: Pitches = 0,    // What it has claimed in the chord at `start`.
  holds: Pitches = 0,    // What it has claimed in the chord at `at`.
}

pub fn Walk.new(form: Form, start: Size, first: Position) -> Walk {
  Walk { form, start, first, at: start, step: first }
}

// This is none if no statement could go on that way.
pub fn Walk.after(self, role: Role, ground: Ground) -> Walk? {
  slips = @slips + role.slips
  if @step >= 12 or @at >= ground.size() or slips * notes_per_slip > 12 - @first { return none }
  if (role == :late) != (@role == :early) or (role == :early and @step == 11) { return none }
  if @at == @start and role is :missing | :extra { return none }
  claimed = ground.claim_of(@form, role, @step)
  if (claimed & ground.pitches_at(@at)) != claimed { return none }

  at = @at + role.notes
  Walk {
    ..self,
    at,
    step: @step + role.steps,
    role,
    slips,
    opening: if slips == 0 and @first == 0 and @opening < max_overlap {
      @opening + 1
    } else {
      @opening
    },
    needs: if ground.are_together(@start, @at) { @needs | claimed } else { @needs },
    holds: if ground.are_together(@at, at) { @holds | claimed } else { 0 },
  }
}

// Whether it's a statement, if it stops here and shares this many more notes with the next.
pub fn Walk.can_end(self, shared: Overlap) -> Bool {
  covered = @step + shared - @first
  covered >= min_covered
    and @slips * notes_per_slip <= covered
    and @at > @start
    and @role != :early
    and if shared == 0 { @role is not :missing | :extra } else { @step + shared == 12 }
}

// What it costs to end here, along with the rest of a trace.
pub fn Walk.cost(self, shared: Overlap, rest: Cost) -> Cost {
  incomplete = if @step + shared - @first == 12 { 0 } else { 1 }
  Cost {
    faults: rest.faults + @slips + incomplete,
    statements: rest.statements + 1,
    slips: rest.slips + @slips,
  }
}
