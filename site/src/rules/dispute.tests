test "insisting on a note makes it count, and starts no new clash" (entries: [Entry; 16]) {
  sheet = Sheet().with_entries(entries)
  before = judge(sheet.entries)
  clash = before.clashes.last() else return
  after = judge(insist(sheet, clash).entries)
  expect after.accepted.has(clash)
  expect after.clashes.all(entry => before.clashes.has(entry))
}
