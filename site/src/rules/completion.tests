import random
import ./solution { solve }

test "a completed sheet is finished, and keeps what was typed" (entries: [Entry; 6], seed: u32) {
  sheet = Sheet().with_entries(judge(entries).accepted)
  var generator = random.new(seed)
  completed = complete(sheet, count => generator.below(count))
  expect solve(completed.entries).finished_row() is not none
  expect completed.entries[..sheet.entries.size] == sheet.entries
}
