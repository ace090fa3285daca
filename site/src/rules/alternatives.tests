import ./helpers { opus_28, opus_33a, overlapping, with_slips }
import ./passage
import ./trace_model { drawn_passage, drawn_row, score_as_one }
import ./tracer { best_trace }

// The other forms' names, for each statement.
fn names(row: Row, text: Str) -> List<Text> {
  found = best_trace(row, passage.read(text).notes)
  found.parts.filter_map(part => {
    :statement(statement) = part else return none
    others = alternatives(row, statement, found.notes)
    others.map(form => "{form.kind.symbol}{row.at(form.naming_cell())}").join(" ")
  })
}

test "a symmetrical row's forms come in pairs, and Op. 33a's don't" {
  expect names(opus_28(), overlapping) == ["RI7", "RI3"]
  expect names(opus_33a(), with_slips) == ["", "", ""]
}

test "two hexachords fit a form and its partner's retrograde" {
  expect names(opus_33a(), "(Bb F C B A F#) (C# D# G Ab D E)") == ["RI3"]
}

test "the forms that are named are just those that a plain search finds as good" (seed: u32) {
  set_time_limit(120s)
  row = drawn_row(seed)
  found = best_trace(row, passage.read(drawn_passage(row, seed)).notes)
  for part in found.parts {
    :statement(statement) = part else continue
    (notes, cost) = (found.notes[part.start()..part.end() + statement.shared], part.cost())
    as_good = all_forms().filter(form => {
      score_as_one(form.notes(row), notes) is some(it) and it <= (cost.faults, 1, cost.slips)
    })

    expect as_good.has(statement.form)
    expect alternatives(row, statement, found.notes) == as_good.filter(it => it != statement.form)
  }
}
