// A slow, plain tracer, written from README.md's rules for tracing a passage. It takes each note of
// a chord in turn, and shares no code with the real one.
import random
import ./examples { Example }
import ./helpers { row_of, shuffled_row }
import ./passage { Note }
import ./pitch { Pitch, wrap }
import ./row { Row }

// Faults, statements and slips.
pub type Score = (Int, Int, Int)

// One way to make a statement. `right_end` has its last notes, for as far back as they're right.
data Fit { left: List<Note>, last: Int, right_end: List<Note>, score: Score }

// The notes that could come next, each with those that are left after it.
fn choices(notes: [Note]) -> List<(Note, List<Note>)> {
  firsts = notes.filter(note => notes.all(it => it.chord >= note.chord))
  firsts.map(note => (note, notes.filter(it => it != note)))
}

// `lent` has the notes from the previous form that this one still has to begin with.
data Attempt {
  first: Int,
  step: Int,
  slips: Int,
  lent: List<Note>,
  left: List<Note>,
  right_end: List<Note>,
}

fn fits(line: [Pitch], now: Attempt, may_end: Bool) -> List<Fit> {
  var found = List<Fit>()
  covered = now.step - now.first
  if now.slips > (12 - now.first) / 6 { return found }
  if may_end and now.lent.is_empty() and covered >= 4 and now.slips <= covered / 6 {
    score = (now.slips + if covered < 12 { 1 } else { 0 }, 1, now.slips)
    found.push(Fit { left: now.left, last: now.step, right_end: now.right_end, score })
  }

  if now.step == 12 { return found }
  for (note, lent) in choices(now.lent) {
    if note.pitch != line[now.step] { continue }
    found += fits(
      line,
      Attempt { ..now, step: now.step + 1, lent, right_end: now.right_end + [note] },
      true,
    )
  }

  if not now.lent.is_empty() { return found }
  slipped = Attempt { ..now, step: now.step + 1, slips: now.slips + 1, right_end: [] }
  if covered > 0 { found += fits(line, slipped, false) }
  for (note, left) in choices(now.left) {
    if note.pitch == line[now.step] {
      found += fits(
        line,
        Attempt { ..now, step: now.step + 1, left, right_end: now.right_end + [note] },
        true,
      )
    } else {
      found += fits(line, Attempt { ..slipped, left }, true)
    }

    if covered > 0 {
      found += fits(line, Attempt { ..slipped, step: now.step, left }, false)
    }

    if line.get(now.step + 1) != note.pitch { continue }
    for (second, rest) in choices(left) {
      if second.pitch != line[now.step] { continue }
      found += fits(line, Attempt { ..slipped, step: now.step + 2, left: rest }, true)
    }
  }

  found
}

fn statements(line: [Pitch], lent: [Note], left: [Note]) -> List<Fit> {
  var found = List<Fit>()
  for first in 0..if lent.is_empty() { 12 } else { 1 } {
    start = Attempt {
      first,
      step: first,
      slips: 0,
      lent: lent.list(),
      left: left.list(),
      right_end: [],
    }

    found += fits(line, start, false)
  }

  found
}

// The best score of one statement of this line that has just these notes.
pub fn score_as_one(line: [Pitch], notes: [Note]) -> Score? {
  statements(line, [], notes).filter(it => it.left.is_empty()).map(it => it.score).min()
}

pub fn lines_of(row: Row) -> List<List<Pitch>> {
  var lines = List<List<Pitch>>()
  for shift in 0..12 {
    for sign in [1, -1] {
      line = row.notes.map(note => wrap(shift + sign * note))
      lines += [line.reversed(), line]
    }
  }

  lines
}

fn plus(a: Score, b: Score) -> Score { (a.0 + b.0, a.1 + b.1, a.2 + b.2) }

// Up to four notes may be shared, or a whole chord of five or six.
fn may_share(notes: [Note], passage: [Note]) -> Bool {
  chord = passage.filter(it => it.chord == notes[0].chord)
  notes.size <= 4 or chord.size == notes.size and chord.all(it => notes.has(it))
}

fn best(
  lines: [List<Pitch>],
  passage: [Note],
  lent: [Note],
  left: [Note],
  edit known: Map<Text, Score?>,
) -> Score? {
  if lent.is_empty() and left.is_empty() { return (0, 0, 0) }
  key = [lent, left].map(notes => notes.map(it => "{it.chord}:{it.pitch}").join(" ")).join("|")
  if known.get(key) is some(score) { return score }

  var options = List<(Score, List<Note>, List<Note>)>(), scores = List<Score>()
  if lent.is_empty() {
    for (_, rest) in choices(left) { options.push(((1, 0, 0), [], rest)) }
  }

  for line in lines {
    for fit in statements(line, lent, left) {
      options.push((fit.score, [], fit.left))
      if fit.last < 12 { continue }
      for count in 1..=fit.right_end.size {
        end = fit.right_end.last_items(count).list()
        if may_share(end, passage) { options.push((fit.score, end, fit.left)) }
      }
    }
  }

  for (score, shared, rest) in options {
    if best(lines, passage, shared, rest, edit known) is some(after) {
      scores.push(plus(score, after))
    }
  }

  known[key] = scores.min()
  scores.min()
}

pub fn best_score(row: Row, notes: [Note]) -> Score? {
  var known = Map<Text, Score?>()
  best(lines_of(row), notes, [], notes, edit known)
}

// Half of the rows are symmetrical ones, which many forms fit.
pub fn drawn_row(seed: u32) -> Row {
  if seed % 2 == 0 { return shuffled_row(seed) }
  rows = [Example.lyric_suite, :concerto, :quartet].map(
    it => row_of(it.sheet().entries.map(entry => entry.pitch))
  )
  (rows + [Row.chromatic()])[seed / 2 % 4]
}

// Two or three stretches of forms, which often overlap, with some slips and some chords.
pub fn drawn_passage(row: Row, seed: u32) -> Text {
  var generator = random.new(seed), notes = List<Pitch>(), lines = lines_of(row)
  for _ in 0..2 + generator.below(2) {
    generator.shuffle(edit lines)
    shared = min(generator.below(5), notes.size)
    end = notes.last_items(shared).sorted()
    linked = lines.first_where(line => line[..shared].sorted() == end)
    first = if shared > 0 and linked is not none { shared } else { max(generator.below(14) - 6, 0) }
    notes.extend((linked else lines[0])[first..min(first + 3 + generator.below(20), 12)])
  }

  for _ in 0..generator.below(5) {
    (at, pitch) = (generator.below(notes.size - 1), Pitch(generator.below(12)))
    match generator.below(4) {
      0 => notes[at] = pitch
      1 => notes.swap(at, at + 1)
      2 => notes.insert(at, pitch)
      else => _ = notes.remove(at)
    }
  }

  in_drawn_chords(notes, edit generator)
}

// Two forms that meet on five or six pitches, or nearly. Those are one chord half of the time, and
// otherwise the chord is a note too long or too short, or begins a note early.
pub fn drawn_meeting(row: Row, seed: u32) -> Text {
  var generator = random.new(seed), lines = lines_of(row)
  generator.shuffle(edit lines)
  shared = 5 + generator.below(2)
  end = lines[0].last_items(shared).sorted()
  next = lines.first_where(line => line[..shared].sorted() == end) else panic("no retrograde")
  var notes = lines[0] + next[shared..].list()
  if generator.below(3) == 0 { notes[generator.below(notes.size)] = generator.below(12) }

  (early, longer) =
    [(0, 0), (0, 0), (0, 0), (1, 0), (0, -1), (generator.below(2), 1)][generator.below(6)]
  from = 12 - shared - early
  to = from + min(shared + longer, 6)
  in_drawn_chords(notes[max(generator.below(10) - 5, 0)..from], edit generator)
    + as_chord(notes[from..to])
    + in_drawn_chords(notes[to..], edit generator)
}

fn in_drawn_chords(notes: [Pitch], edit generator: random.Rng) -> Text {
  var text = "", at = 0
  while at < notes.size {
    size = min(if generator.below(3) == 0 { 2 + generator.below(5) } else { 1 }, notes.size - at)
    text += as_chord(notes[at..at + size])
    at += size
  }

  text
}

fn as_chord(notes: [Pitch]) -> Text { "({notes.map(note => "{note}").join(" ")}) " }
