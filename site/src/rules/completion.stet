// Finishes a sheet with a row that's chosen by chance.
import ./row { Cell, Entry }
import ./sheet { Sheet }
import ./solution { judge }

// Types a note into each cell of the top row that's still open. `choose` picks a number below the
// one that it's given.
pub fn complete(sheet: Sheet, choose: fn(Size) -> Int) -> Sheet {
  claim result.signs == sheet.signs

  var verdict = judge(sheet.entries), added = List<Entry>()
  for column in 0..12 {
    cell = Cell { row: 0, column }
    choices = verdict.candidates.choices(cell)
    if choices.size < 2 { continue }
    entry = Entry { cell, pitch: choices[choose(choices.size)] }
    verdict.add(entry)
    added.push(entry)
  }

  sheet.with_entries(added)
}
