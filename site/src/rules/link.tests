import ./helpers { entry }

test "a sheet comes back from its code, in the same order" (entries: List<Entry>) {
  sheet = Sheet().with_entries(entries)
  expect decode(encode(sheet)) == sheet
}

test "a code that's cut short or damaged is refused" {
  expect decode("1ab")?.entries == [entry(1, 10, 11)]
  expect decode(each("1a", "1ab0", "1ac", "1é")) is none
}
