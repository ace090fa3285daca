import ./helpers { cell, entry, opus_33a, top_row_entries }
import ./row { Row }

test "a note in a finished matrix is traced to three notes of the top row" {
  reason = for_note(judge(top_row_entries(opus_33a())), cell(3, 5))
  expect reason.causes == [entry(0, 0, 10), entry(0, 3, 11), entry(0, 5, 6)]
  step = Step { from: entry(0, 3, 11), to: entry(0, 5, 6), start: entry(3, 3, 10) }
  expect reason.because == :step(step)
  expect step.semitones() == 7 and step.end() == entry(3, 5, 5)
}

test "the twelfth note of a line is the only one left" {
  across = top_row_entries(opus_33a())[..11]
  down = across.map(it => Entry { ..it, cell: it.cell.mirrored() })
  expect for_note(judge(across), cell(0, 11)).because == :last_in_row
  expect for_note(judge(down), cell(11, 0)).because == :last_in_column
  expect for_note(judge(across), cell(4, 11)).because == :combined
}

test "each kind of clash gets its own objection" {
  top = top_row_entries(opus_33a())
  expect for_clash(judge(top), entry(4, 1, 5)).objection == :repeat(entry(0, 1, 5))
  expect for_clash(judge(top[..1]), entry(4, 7, 10)).objection == :repeat(entry(4, 4, 10))
  expect for_clash(judge(top), entry(4, 4, 2)).objection == :must_be(10, :diagonal)
  expect for_clash(judge(top), entry(3, 5, 0)).objection is :must_be(5, :step(_))
  expect for_clash(judge([entry(1, 2, 0)]), entry(2, 1, 3)).objection == :odd_mirror(entry(1, 2, 0))
}

test "a note can clash by forcing a repeat in another row" {
  expect for_clash(judge([entry(7, 9, 5)]), entry(2, 2, 5)).objection
    == :leads_to_repeat(entry(7, 7, 5), entry(7, 9, 5))

  // With E♭ on the diagonal, row 7 rises two semitones from column 7 to 9, and so must row 4.
  objection = for_clash(judge([entry(7, 9, 5), entry(4, 7, 1)]), entry(2, 2, 3)).objection
  expect objection == :leads_to_repeat(entry(4, 9, 3), entry(4, 4, 3))
}

test "a repeat of a deduced note is traced to that note's causes" {
  accepted = [entry(2, 4, 0), entry(2, 7, 3), entry(5, 4, 7)]
  reason = for_clash(judge(accepted), entry(5, 9, 10))
  expect reason == ClashReason { objection: :repeat_of_deduced(entry(5, 7, 10)), causes: accepted }
}

test "a deduced note isn't pointed to while another clash covers it" {
  (clash, cover) = (entry(5, 9, 10), entry(5, 7, 1))
  verdict = judge([entry(2, 4, 0), entry(2, 7, 3), entry(5, 4, 7), cover, clash])
  expect for_clash(verdict, clash).objection == :leads_to_repeat(entry(2, 9, 3), entry(2, 7, 3))
}

test "a note can clash because no gap is left for its interval" {
  // The last three places hold A, A♯ and B, and no two of those are three semitones apart.
  accepted = top_row_entries(Row.chromatic())[..9]
  expect for_clash(judge(accepted), entry(9, 10, 3)).objection == :no_room
}

test "a clash's causes are enough, and each is needed" (entries: [Entry; 16]) {
  verdict = judge(entries)
  clash = verdict.clashes.last() else return
  if verdict.accepted.any(it => it.cell == clash.cell) { return }
  shown = for_clash(verdict, clash).causes
  expect shown.all(it => verdict.accepted.has(it)) and not judge(shown).candidates.allows(clash)
  fewest = behind_clash(verdict.accepted, clash)
  expect not judge(fewest).candidates.allows(clash)
  for cause in fewest {
    expect judge(fewest.filter(it => it != cause)).candidates.allows(clash)
  }
}

test "a note's causes force it, and its step ends on it" (entries: [Entry; 16], subject: Cell) {
  verdict = judge(entries)
  pitch = verdict.candidates.forced(subject) else return
  reason = for_note(verdict, subject)
  expect judge(reason.causes).candidates.forced(subject) == pitch
  if reason.because is :step(step) { expect step.end() == Entry { cell: subject, pitch } }
  for cause in reason.causes {
    expect judge(reason.causes.filter(it => it != cause)).candidates.forced(subject) is none
  }
}

test "a deduced note isn't pointed to if it takes a later note to force it" {
  (older, clash) = (entry(7, 9, 5), entry(2, 2, 5))
  verdict = judge([older, clash, entry(4, 5, 0), entry(4, 6, 1), entry(2, 5, 4)])
  expect verdict.mark(cell(2, 6)) == :deduced(5)
  expect for_clash(verdict, clash)
    == ClashReason { objection: :leads_to_repeat(entry(7, 7, 5), older), causes: [older] }
}
