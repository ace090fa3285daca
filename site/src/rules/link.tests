import ./helpers { entry, sharps_of }

test "a sheet comes back from its code, in the same order" (entries: List<Entry>, signs: Signs) {
  sheet = Sheet(signs: signs).with_entries(entries)
  expect decode(encode(sheet)) == sheet
}

test "a code that's cut short or damaged is refused" {
  expect decode("1ab")?.entries == [entry(1, 10, 11)]
  expect decode(each("1a", "1ab0", "1ac", "1é", "1ab-", "1ab-2", "1ab-c", "1ab-1-3", "1a-1"))
    is none
}

test "a code lists the sharps after its notes, and an old one has flats" {
  expect decode("000016-6a").map(it => sharps_of(it)) == some([6, 10])
  expect decode("000016")?.signs == all_flat
}
