// Plays notes from the matrix or the passage, and keeps track of which are sounding.
import ../rules/form { Form }
import ../rules/fragment { Span }
import ../rules/pitch { Pitch }
import ../rules/row { Cell }
import ./notebook
import ./speaker { Speaker, Voice }
import ./tracing
import ./typing

pub type Piece = solo(Span) | duet(upper: Form, lower: Form) | passage
pub type Tempo = Int where 60 <= it <= 360

pub var notes_a_minute: Tempo = 170
var position: (Piece, Size)? = none

// The piece that's playing, and which of its beats is sounding.
pub live now = if perform.running { @position } else { none }

pub live sounding: List<Cell> = match @now {
  none | some((:passage, _)) => []
  some((piece, beat)) => piece.cells()[beat].map(((_, cell)) => cell)
}

fn Piece.cells(self) -> List<List<(Voice, Cell)>> {
  match self {
    :solo(span) => span.cells().map(cell => [(Voice.solo, cell)])
    :duet(upper, lower) =>
      List.filled_by(12, step => [(Voice.upper, upper.cell(step)), (Voice.lower, lower.cell(step))])
    :passage => []
  }
}

// A cell with no note is a rest.
fn Piece.beats(self) -> List<List<(Voice, Pitch)>> {
  if self is :passage {
    return tracing.chords.map(it => it.map(pitch => (Voice.solo, pitch)))
  }

  @cells().map(parts => {
    parts.filter_map(((voice, cell)) => notebook.solution.note(cell).map(pitch => (voice, pitch)))
  })
}

// Which of this form's notes is sounding, if the form is being played.
pub fn step_in(form: Form) -> Size? {
  (piece, beat) = try @now
  match piece {
    :solo(span) if span.form == form => span.first + beat
    :duet(upper, lower) if form == upper or form == lower => beat
    else => none
  }
}

// Which of the passage's written notes and chords is sounding.
pub live passage_beat: Size? = if @now is some((:passage, beat)) { beat } else { none }

pub fn is_playing(piece: Piece) -> Bool { @now?.0 == piece }

pub fn toggle(piece: Piece) {
  if is_playing(piece) { stop() } else { perform(piece) }
}

pub fn stop() { perform.stop() }

pub fn set_tempo(tempo: Tempo) { @notes_a_minute = tempo }

pub fn strike(pitch: Pitch) { Speaker.sound(Voice.solo.tone(pitch, 0.9)) }

// If what it's played from changes, the piece is no longer the one that was asked for, so it ends.
// A letter that may yet turn out to be a renaming isn't a change.
action perform(piece: Piece) {
  restart if running

  (entries, chords) = (copy notebook.sheet.entries, copy tracing.chords)
  for beat, parts in piece.beats() {
    has_changed = if piece is :passage {
      tracing.chords != chords
    } else {
      notebook.sheet.entries != entries and typing.entries_before_letter != entries
    }

    if has_changed { return }
    @position = (piece, beat)

    // A duet takes a breath between its halves, so that each set of twelve is heard as one.
    length = 1m / @notes_a_minute * if piece is :duet(_, _) and beat == 5 { 2 } else { 1 }
    for (voice, pitch) in parts {
      Speaker.sound(voice.tone(pitch, F64(length.ms()) / 1000.0 + 0.5, together: parts.size))
    }

    await sleep(length)
  }
}
