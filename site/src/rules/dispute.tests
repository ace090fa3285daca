import ./helpers { entry }

test "insisting on a note makes it count, and starts no new clash" (entries: [Entry; 16]) {
  sheet = Sheet().with_entries(entries)
  before = judge(sheet.entries)
  clash = before.clashes.last() else return
  after = judge(insist(sheet, clash).entries)
  expect after.accepted.has(clash)
  expect after.clashes.all(entry => before.clashes.has(entry))
}

test "a note isn't cleared for disagreeing with an older clash" {
  // The second C♯ clashes only while the rival is there, and it disagrees with the bystander.
  (rival, kept, bystander) = (entry(4, 2, 0), entry(4, 0, 0), entry(2, 0, 7))
  sheet = Sheet().with_entries([rival, kept, entry(2, 5, 1), entry(5, 4, 1), bystander])
  expect judge(sheet.entries).clashes == [kept, entry(5, 4, 1)]
  expect opponents(sheet, kept) == [rival]
  expect judge(insist(sheet, kept).entries).accepted == [kept, entry(2, 5, 1), bystander]
}
