import ./helpers { in_chords, opus_28, opus_33a, overlapping, with_extra, with_slips, with_strays }
import ./passage
import ./trace_model { drawn_meeting, drawn_passage, drawn_row }

// Each stretch's order numbers, with brackets round its chords.
fn numbers(row: Row, text: Str) -> List<Text> {
  lay_out(row, passage.read(text)).stretches.map(stretch => {
    groups = stretch.groups.map(group => {
      labels =
        group.labels.map(it => (it.step.map(n => "{n + 1}") else "") + (it.remark?.name else ""))
      opening = if group.is_chord and group.begins { "(" } else { "" }
      opening + labels.join(" ") + if group.is_chord and group.ends { ")" } else { "" }
    })

    groups.join(" ")
  })
}

test "a chord is numbered as it was written, and may span two stretches" {
  expect numbers(opus_33a(), in_chords)
    == ["(4 3 2 1) (5 7 8 6) (10 11 12 9)", "(3 4 1 2) (6 8 7 5) (10 9 12 11)"]
  expect numbers(opus_33a(), "Bb F C B A F# C# D# G Ab D (Ab E Eb) Db D E G C Bb Gb F B A")
    == ["1 2 3 4 5 6 7 8 9 10 11 (12", "2 1) 3 4 5 6 7 8 9 10 11 12"]
}

test "slips, strays and shared notes are remarked on" {
  expect numbers(opus_33a(), with_slips) == [
    "1 2 3 4 5 6 7 8wrong 9 10 11 12",
    "1 2 3 4 5missing 6 7 8 9 10 11 12",
    "1 2 3 4 6swapped 5swapped 7 8 9 10 11 12",
  ]

  expect numbers(opus_33a(), with_extra) == ["1 2 2 3 4 5 extra 6 7 8 9 10 11 12"]
  expect numbers(opus_33a(), with_strays) == ["3 4 5 6 7", "stray stray", "1 2 3 4 5 6"]
  expect numbers(opus_28(), overlapping) == [
    "1 2 3 4 5 6 7 8 9shared 10shared 11shared 12shared",
    "1shared 2shared 3shared 4shared 5 6 7 8 9 10 11 12",
  ]
}

test "a drawn passage is laid out whole, and each number is its note's in the form" (seed: u32) {
  row = drawn_row(seed)
  read = passage.read(each(drawn_passage(row, seed), drawn_meeting(row, seed)))
  layout = lay_out(row, read)
  var shown = read.written.map(_ => List<Pitch>()), beats = List<Size>()
  for stretch in layout.stretches {
    for group in stretch.groups {
      for label in group.labels {
        if label.step is some(step) and stretch.span is some(span) {
          expect span.first <= step <= span.last
          expect (span.form.notes(row)[step] == label.pitch) == (label.remark != Remark.wrong)
        }

        // A shared note is shown in both of its statements.
        if label.remark == Remark.shared and label.step is some(6..=11) { continue }
        beat = group.beat else continue
        shown[beat].push(label.pitch)
        beats.push(read.written[beat][0].chord)
      }
    }
  }

  expect shown.map(it => it.sorted()) == read.written.map(it => it.map(note => note.pitch).sorted())
  expect beats.is_sorted() and layout.stretches.sum(it => it.slips.size) == layout.cost.slips
}
