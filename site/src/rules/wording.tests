// Reads each explanation as a person would, and holds what it says against the grid. With the notes
// spelled as numbers, a sentence is one of a few patterns and a list of figures.
import ./helpers { cell, drawn_sheet, entry }
import ./pitch { wrap }
import ./row { all_cells }
import ./solution { Solution, judge, solve }

// What the reader has in front of her: the grid, the cell that's explained, and the ringed notes.
// She has been told that a clash is hiding the diagonal's note in the `covered` cells.
data Scene { grid: Solution, subject: Cell, ringed: List<Entry>, covered: List<Cell> = [] }

// Turns "Row 3 already has 10" into "Row # already has #", with 3 and 10.
fn taken_apart(sentence: Str) -> (Text, List<Int>) {
  var pattern = "", figures = List<Int>()
  for character in sentence.chars {
    digit = character.to_digit(10) else {
      pattern.push_char(character)
      continue
    }

    if not pattern.ends_with("#") {
      pattern.add("#")
      figures.push(0)
    }

    figures[figures.size - 1] = figures[figures.size - 1] * 10 + Int(digit)
  }

  (pattern.replace("semitones", "semitone"), figures)
}

// Rows and columns are counted from 1 here, as they are in the sentences.
fn at(row: Int, column: Int) -> Cell { cell(row - 1, column - 1) }

// The note that the ringed ones give a cell at a glance. One on the diagonal stands for all twelve.
fn given(ringed: [Entry], spot: Cell) -> Pitch? {
  ringed.first_where(it => it.cell == spot or (it.cell.is_diagonal() and spot.is_diagonal()))?.pitch
}

// Whether the reader will find a note that a sentence says is there.
fn is_in_sight(scene: Scene, spot: Cell, pitch: Int) -> Bool {
  given(scene.ringed, spot) == pitch and (scene.grid.note(spot) == pitch or scene.covered.has(spot))
}

// Whether the notes give a cell this pitch, at a glance or as the fourth corner of a rectangle.
fn leads_to(notes: [Entry], spot: Cell, pitch: Int) -> Bool {
  given(notes, spot) == pitch or all_cells().any(opposite => {
    given(notes, opposite) is some(from)
      and given(notes, Cell { ..opposite, column: spot.column }) is some(to)
      and given(notes, Cell { ..opposite, row: spot.row }) is some(start)
      and wrap(start + to - from) == pitch
  })
}

fn force(notes: [Entry], spot: Cell, pitch: Int) -> Bool {
  judge(notes).candidates.forced(spot) == pitch
}

// Takes the opening words off a pattern, along with their figures.
fn opens(edit said: (Text, List<Int>), words: Str) -> List<Int>? {
  rest = Text(try said.0.strip_prefix(words))
  count = words.bytes.count(byte => byte == '#')
  figures: List<Int> = copy said.1[..count]
  said = (Text(rest.trim()), copy said.1[count..])
  figures
}

// Checks the reason why the subject has to be `pitch`, and returns what kind of reason it was.
fn check_reason(scene: Scene, take reason: (Text, List<Int>), pitch: Int) -> Text {
  var said = reason
  (row, column, ringed) = (scene.subject.row, scene.subject.column, scene.ringed)
  expect force(ringed, scene.subject, pitch)
  if opens(edit said, "From column # to column #, row # goes # to #,")
      is some([a, b, r, from, to]) {
    sign = if said.0.starts_with("up") { 1 } else { -1 }
    expect said.0.cut(' ').1 == "# semitone. Row # must do the same, from # to #."
    (distance, own_row, start, end) = (said.1[0], said.1[1], said.1[2], said.1[3])
    expect is_in_sight(scene, at(r, a), from) and is_in_sight(scene, at(r, b), to)
    expect is_in_sight(scene, at(own_row, a), start) and at(own_row, b) == scene.subject
    expect 1 <= distance <= 6 and wrap(from + sign * distance) == to
    expect wrap(start + sign * distance) == end and end == pitch
    return "step"
  }

  match said.0 {
    "The diagonal is the same note all the way down." => {
      expect row == column and given(ringed, scene.subject) == pitch
      "diagonal"
    }
    "It's the only pitch that this row hasn't used." => {
      expect ringed.count(it => it.cell.row == row and it.pitch != pitch) == 11
      "last in row"
    }
    "It's the only pitch that this column hasn't used." => {
      expect ringed.count(it => it.cell.column == column and it.pitch != pitch) == 11
      "last in column"
    }
    else => {
      expect said.0.starts_with("Taken together, the intervals between the ringed notes leave no")
      "combined"
    }
  }
}

// Reads "Row 3 already has 10, in column 5." It has to name another cell of one of `note`'s lines,
// and `note`'s pitch. Returns that cell.
fn named_double(edit said: (Text, List<Int>), verb: Str, note: Entry) -> Cell? {
  (other, pitch) = if opens(edit said, "Row # {verb} #, in column #.")
      is some([row, pitch, column]) {
    expect row == note.cell.row + 1
    (at(row, column), pitch)
  } else if opens(edit said, "Column # {verb} #, in row #.") is some([column, pitch, row]) {
    expect column == note.cell.column + 1
    (at(row, column), pitch)
  } else if opens(edit said, "Row # {verb} #, on the diagonal.") is some([row, pitch]) {
    expect row == note.cell.row + 1
    (at(row, row), pitch)
  } else if opens(edit said, "Column # {verb} #, on the diagonal.") is some([column, pitch]) {
    expect column == note.cell.column + 1
    (at(column, column), pitch)
  } else {
    return none
  }

  expect pitch == note.pitch and other != note.cell
  other
}

// Checks an objection to `clash`, and returns what kind of objection it was.
fn check_objection(scene: Scene, sentence: Str, clash: Entry) -> Text {
  var said = taken_apart(sentence)
  ringed = scene.ringed
  expect not judge(ringed).candidates.allows(clash)
  if named_double(edit said, "already has", clash) is some(other) {
    if said.0 == "A line uses each pitch only once." {
      expect is_in_sight(scene, other, clash.pitch)
      return "repeat"
    }

    expect said.0 == "That one is forced by the ringed notes."
    expect scene.grid.mark(other) == :deduced(clash.pitch) and force(ringed, other, clash.pitch)
    return "repeat of deduced"
  }

  if opens(edit said, "This cell has to be #.") is some([pitch]) {
    expect pitch != clash.pitch
    return "must be: {check_reason(scene, said, pitch)}"
  }

  if opens(edit said, "Its intervals would force # in row #, column #.") is some([pitch, r, c]) {
    forced = Entry { cell: at(r, c), pitch }
    expect leads_to(ringed + [clash], forced.cell, pitch)
    if named_double(edit said, "already has", forced) is some(other) {
      expect is_in_sight(scene, other, pitch)
      return "leads to repeat"
    }

    other = named_double(edit said, "would also have", forced) else panic("can't read {sentence}")
    expect given(ringed, other) is none and given([clash], other) == pitch
    return if other == clash.cell {
      "leads to its own repeat"
    } else {
      "leads to its diagonal's repeat"
    }
  }

  if opens(edit said, "It faces the # in row #, column # across the") is some([pitch, r, c]) {
    expect at(c, r) == clash.cell and given(ringed, at(r, c)) == pitch
    expect (pitch - clash.pitch) % 2 != 0
    return "odd mirror"
  }

  expect said.0.starts_with("No row can make all the intervals between this and the ringed notes")
  "no room"
}

fn scene_of(grid: Solution, subject: Cell, ringed: [Entry]) -> Scene {
  expect ringed.all(it => grid.mark(it.cell) == :typed(it.pitch))
  Scene { grid, subject, ringed }
}

// Checks what follows "The diagonal's", and returns the cell that's said to be covered.
fn check_cover(grid: Solution, remark: Str, cover: Str) -> Cell {
  (pattern, figures) = taken_apart(remark)
  expect pattern == "# belongs in row #, column #, where {cover} covers it."
  spot = at(figures[1], figures[2])
  expect spot.is_diagonal() and grid.mark(spot) is :clashing(_)
  expect force(grid.verdict.accepted, spot, figures[0])
  spot
}

// Checks what's said of each clash on a sheet, and returns the kinds of objection.
fn check_clashes(entries: [Entry]) -> List<Text> {
  grid = solve(entries)
  grid.verdict.clashes.map(clash => {
    why = reason.for_clash(grid.verdict, clash)
    older = entries[..(entries.find(clash) else panic("it was typed"))]
    expect why.causes.all(it => older.has(it))
    text = objection(clash, why, :numbers)
    parts = text.split_text(" The diagonal's ").list()
    covered = parts[1..].map(remark => check_cover(grid, remark, "another clash"))
    expect not covered.has(clash.cell)
    check_objection(Scene { ..scene_of(grid, clash.cell, why.causes), covered }, parts[0], clash)
  })
}

// The same for a few of its deduced notes, of which the first is in the fullest line.
fn check_deductions(entries: [Entry]) -> List<Text> {
  grid = solve(entries)
  deduced = all_cells().filter(it => grid.mark(it) is :deduced(_)).sorted_by(spot => {
    -entries.count(it => it.cell.row == spot.row or it.cell.column == spot.column)
  })

  if deduced.is_empty() { return [] }
  [0, deduced.size / 2, deduced.size - 1].map(index => {
    spot = deduced[index]
    why = reason.for_note(grid.verdict, spot)
    parts = deduction(why, :numbers).split_text(" The diagonal's ").list()
    covered = parts[1..].map(remark => check_cover(grid, remark, "a clash"))
    scene = Scene { ..scene_of(grid, spot, why.causes), covered }
    check_reason(scene, taken_apart(parts[0]), grid.note(spot) else panic("it's deduced"))
  })
}

test "all that's said of a drawn sheet is true of its grid" (seed: u32) {
  entries = drawn_sheet(seed).entries
  _ = (check_clashes(entries), check_deductions(entries))
}

// The rarest kinds need more sheets than a test with parameters is given.
test "two thousand drawn sheets meet each kind of objection, and all are true" {
  set_time_limit(120s)
  sheets = List.filled_by(2000, seed => drawn_sheet(u32(seed)))
  expect Set.of(sheets.flat_map(sheet => check_clashes(sheet.entries))) == Set.of<Text>([
    "repeat",
    "repeat of deduced",
    "must be: diagonal",
    "must be: step",
    "must be: combined",
    "leads to repeat",
    "leads to its own repeat",
    "leads to its diagonal's repeat",
    "odd mirror",
    "no room",
  ])
}

test "two hundred drawn sheets meet each kind of deduction, and all are true" {
  set_time_limit(120s)
  sheets = List.filled_by(200, seed => drawn_sheet(u32(seed)))
  expect Set.of(sheets.flat_map(sheet => check_deductions(sheet.entries)))
    == Set.of<Text>(["diagonal", "step", "last in row", "last in column", "combined"])
}

test "a diagonal that only the clash would fill isn't said to be there already" {
  clash = entry(2, 2, 3)
  why = reason.for_clash(judge([entry(7, 9, 5), entry(4, 7, 1), clash]), clash)
  expect objection(clash, why, :flats)
    == "Its intervals would force E♭ in row 5, column 10. Row 5 would also have E♭, on the diagonal."
}

// Spells each note's name as a number. The "A" of "A line" isn't one.
fn in_numbers(sentence: Str) -> Text {
  sentence.replace("A line", "A_line")
    .words()
    .list()
    .map(word => {
      name = word.strip_suffix(".") else word.strip_suffix(",") else word
      if pitch.read(name) is some(note) {
        "{note}{word[name.size..]}"
      } else {
        word.replace("_", " ")
      }
    })
    .join(" ")
}

test "an explanation says the same in each spelling, but for the names" (
  seed: u32,
  spelling: Spelling,
  spot: Cell,
) {
  grid = solve(drawn_sheet(seed).entries)
  for clash in grid.verdict.clashes {
    why = reason.for_clash(grid.verdict, clash)
    expect in_numbers(objection(clash, why, spelling)) == objection(clash, why, :numbers)
  }

  expect in_numbers(mark(grid.mark(spot), spelling)) == mark(grid.mark(spot), :numbers)
}
