test "a filter reads back as it was written" (positions: List<Position>) {
  filter = Filter.decode(Filter.of(positions).encode()) else panic("it didn't decode")
  expect positions.all(position => filter.has_bit(position))
  expect filter.set_count == Set.of(positions).size
}

test "the lowest bit of the first byte is position 0" {
  var bytes = List.filled(32_768, u8(0))
  bytes[0] = 0x01
  bytes[1] = 0x02
  bytes[32_767] = 0x80
  expect Filter.of([0, 9, 262_143]).encode() == codec.base64(bytes)
}

test "a filter of any other size is refused" {
  expect Filter.decode(codec.base64(List.filled(each(0, 32_767, 32_769), u8(1)))) is none
}

expect Filter.decode("not base64!") is none

// The SHA-256 of "abc" begins ba7816bf 8f01cfea 414140de 5dae2223 (FIPS 180-4).
expect fingerprint("ABC") == [0x016bf, 0x1cfea, 0x140de, 0x22223]

test "a chapter's filter contains any phrase that it uses" (
  before: Text,
  phrase: Text,
  after: Text,
) {
  expect Filter.of_text("{before} {phrase}, {after}").contains(fingerprint(phrase))
}

test "a chapter's filter doesn't contain a phrase whose words it only uses apart" {
  filter = Filter.of_text("The spider left its web at the building site.")
  expect filter.contains(fingerprint("building site"))
  expect not filter.contains(fingerprint(each("web site", "building-site", "spiders")))
}

fn filter_with(set_count: Size) -> Filter { Filter.of(List.filled_by(set_count, i => Position(i))) }

expect not filter_with(87_381).is_overfull()
expect filter_with(87_382).is_overfull()
expect [0, 1, 87_382, 262_144].map(count => filter_with(count).percent_full()) == [0, 1, 34, 100]
