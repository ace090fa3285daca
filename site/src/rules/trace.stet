// What a trace of a passage is, when it's true, and what it costs. tracer.stet finds the best one.
import ./form { Form }
import ./fragment { Span }
import ./passage { Note }
import ./row { Position, Row }

// How a statement goes on: how many notes of the passage and steps of the form that takes, and how
// many slips it makes. Two neighbors that are swapped are an early note and then a late one.
pub table Role | notes: u8 | steps: u8 | slips: u8 {
  right        | 1         | 1         | 0
  wrong        | 1         | 1         | 1
  early        | 1         | 1         | 1
  late         | 1         | 1         | 0
  missing      | 0         | 1         | 1
  extra        | 1         | 0         | 1
}

// `at` counts the trace's notes before this move, and `step` the form's.
pub data Move { role: Role, at: Size, step: Position }

// Two forms may share any notes up to this many, and more only if they're one whole chord.
pub const max_loose_overlap = 4

pub type Overlap = Int where 0 <= it <= 6

// After its moves, a form's last `shared` notes are the next statement's first.
pub data Statement { form: Form, moves: List<Move>, shared: Overlap } where moves.size > 0

pub type Part = stray(at: Size) | statement(Statement)

// `notes` has the passage's notes, with each chord in the order that it's taken.
pub data Trace { notes: List<Note>, parts: List<Part> }

pub data Cost { faults: Int, statements: Int, slips: Int }

pub const no_cost = Cost { faults: 0, statements: 0, slips: 0 }

pub fn Cost.is_at_most(self, other: Cost) -> Bool {
  if @faults != other.faults { return @faults < other.faults }
  if @statements != other.statements { return @statements < other.statements }
  @slips <= other.slips
}

pub fn Move.next_at(self) -> Int { @at + @role.notes }

pub fn Move.next_step(self) -> Int { @step + @role.steps }

pub fn Statement.last_move(self) -> Move { @moves[@moves.size - 1] }

// How many of the form's notes it covers, including any that are missing or shared.
pub fn Statement.covered(self) -> Int { @last_move().next_step() + @shared - @moves[0].step }

pub fn Statement.span(self) -> Span {
  Span { form: @form, first: @moves[0].step, last: @moves[0].step + @covered() - 1 }
}

// Its notes among those of its trace, including any that it shares.
pub fn Statement.notes_in(self, notes: [Note]) -> List<Note> {
  notes[@moves[0].at..@last_move().next_at() + @shared].list()
}

pub fn Part.start(self) -> Int {
  match self {
    :stray(at) => at
    :statement(statement) => statement.moves[0].at
  }
}

pub fn Part.end(self) -> Int {
  match self {
    :stray(at) => at + 1
    :statement(statement) => statement.last_move().next_at()
  }
}

pub fn Statement.slips(self) -> Size { @moves.count(move => move.role.slips == 1) }

// Each slip, stray and incomplete statement is one fault.
pub fn Part.cost(self) -> Cost {
  :statement(statement) = self else return Cost { faults: 1, statements: 0, slips: 0 }
  incomplete = if statement.covered() == 12 { 0 } else { 1 }
  Cost { faults: statement.slips() + incomplete, statements: 1, slips: statement.slips() }
}

// Lower is better: the fewest faults, then the fewest statements, then the fewest slips.
pub spec fn score(parts: [Part]) -> (Int, Int, Int) {
  (
    parts.sum(part => part.cost().faults),
    parts.sum(part => part.cost().statements),
    parts.sum(part => part.cost().slips),
  )
}

pub fn cost_of(parts: [Part]) -> Cost {
  claim (result.faults, result.statements, result.slips) == score(parts)

  Cost {
    faults: parts.sum(part => part.cost().faults),
    statements: parts.sum(part => part.cost().statements),
    slips: parts.sum(part => part.cost().slips),
  }
}

// Whether this accounts for every note of the passage in order, and keeps to the rules.
pub fn Trace.is_true(self, row: Row, passage: [Note]) -> Bool {
  @notes.size == passage.size
    and passage.all(note => @notes.has(note))
    and @notes.all(note => passage.has(note))
    and indexes(@notes.size).all(at => not @notes[..at].has(@notes[at]))
    and indexes(passage.size).all(at => @notes[at].chord == passage[at].chord)
    and (@parts.first()?.start() else passage.size) == 0
    and indexes(@parts.size).all(index => @is_sound(row, index))
}

// A part ends where the next begins, and the last one where the passage ends.
pub fn Trace.is_sound(self, row: Row, index: Size) -> Bool {
  part = @parts[index]
  next: read Part? = @parts.get(index + 1)
  if part.end() != (next?.start() else @notes.size) { return false }
  :statement(statement) = part else return true
  statement.is_true(row, @notes)
    and (statement.shared == 0 or next is some(:statement(it)) and statement.meets(it, row, @notes))
}

pub fn Statement.is_true(self, row: Row, notes: [Note]) -> Bool {
  (first, last) = (@moves[0], @last_move())
  @covered() >= 4
    and @slips() <= @covered() / 6
    and first.role is :right | :wrong | :early
    and (last.role is :right | :wrong | :late or @shared > 0 and last.role != :early)
    and @moves.all(move => move.is_true(row, @form, notes))
    and indexes(@moves.size - 1).all(index => @moves[index].leads_to(@moves[index + 1]))
}

pub fn Move.leads_to(self, next: Move) -> Bool {
  next.at == @next_at() and next.step == @next_step() and (next.role == :late) == (@role == :early)
}

pub fn Move.is_true(self, row: Row, form: Form, notes: [Note]) -> Bool {
  note = notes.get(@at) else return false
  step = form.step_of(row, note.pitch)
  match @role {
    :right => step == @step
    :wrong => step != @step
    :early => step == @step + 1
    :late => step == @step - 1
    :missing | :extra => true
  }
}

// Whether this form's last notes are the next one's first, and are right in both. Where they're in
// chords, each form may take them in its own order.
pub fn Statement.meets(self, next: Statement, row: Row, notes: [Note]) -> Bool {
  (at, step) = (next.moves[0].at, @last_move().next_step())
  step + @shared == 12
    and next.moves[0].step == 0
    and next.moves.size >= @shared
    and notes.size - at >= @shared
    and (@shared <= max_loose_overlap or is_whole_chord(notes, at, @shared))
    and indexes(@shared).all(index => {
      pitch = row.at(@form.cell(step + index))
      next.moves[index].role == :right
        and notes[at..at + @shared].has(Note { chord: notes[at + index].chord, pitch })
    })
}

// Whether the `size` notes from `start` on are all of one chord's.
fn is_whole_chord(notes: [Note], start: Size, size: Overlap) -> Bool {
  claim result == every at, note in notes {
    (note.chord == notes[start].chord) == (start <= at < start + size)
  }

  indexes(notes.size).all(at => (notes[at].chord == notes[start].chord) == (0 <= at - start < size))
}

fn indexes(count: Size) -> List<Size> {
  claim result.size == count
    and every index in 0..count { result[index] == index and result.has(index) }

  List.filled_by(count, index => index)
}
