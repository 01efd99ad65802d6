// Sheets that are already saved have these bytes.
expect Entry { number: 12, text: "café: So." }.record() == "2108dbc4 ruling 12 café: So.\n"

expect Entry { number: 13, text: "café: So.", withdraws: 12 }.record()
  == "042a2825 withdrawal 13 12 café: So.\n"

expect Entry {
  number: Int.max_value(),
  text: "x".repeat(2000),
  withdraws: Int.max_value(),
}.record().size <= max_record_size

test "an entry is read back as it was saved" (entry: Entry) {
  expect Entry.of_record(entry.record()) == entry
}

test "a record that's cut short, or has a wrong bit, isn't read" {
  var record = Entry { number: 12, text: "pear: So." }.record().into_bytes()
  at = each(0..record.size)
  expect Entry.of_record(record[..at]) is none
  record[at] ^= u8(1) << each(0..8)
  expect Entry.of_record(record) is none
}

test parse_record_start {
  "042a2825 withdrawal 13 ", 13       => some(:heading)
  "042a2825 withdrawal 13 1", 13      => some(:withdrawal_digits(1))
  "042a2825 withdrawal 13 12 ", 13    => some(:withdrawal(12))
  "2108dbc4 ruling 12 caf", 12        => some(:ruling(['c', 'a', 'f']))
  "2108dbc4 ruling 12 caf", 13        => none
  "2108dbc ruling", 12                => none
  "2108dbc4a", 12                     => none
  "2108dbc4 ruling 12 café: So. ", 12 => none
}
