// Bloom filters. They all have the same size, so that any two can be merged.
part bloom_lemmas

import bitset { BitSet }
import codec
import sha256
import ./words

pub const bit_count = 1 << 18
pub const byte_count = bit_count / 8
const bits_per_term = 4

// The bits are frozen, so copies of a filter share them.
pub type Filter { bits: Frozen<BitSet>, pub readonly set_count: Size }
  claim is_in_range(@bits)
  claim @set_count == count_below(@bits, bit_count)

spec fn count_below(bits: BitSet, end: Int) -> Int {
  opaque

  range_list(0, end).count(position => bits.has(position))
}

spec fn is_in_range(bits: BitSet) -> Bool {
  every position: Int {
    if bits.has(position) { 0 <= position < bit_count }
  }
}

// The longest ruling's forms have over a million of these, so their size matters.
pub type Position = u32 where it < bit_count

// The positions of the bits that a text sets, whether it's a whole chapter or one form of a word.
pub type Fingerprint = List<Position>

// A term sets the first four big-endian 32-bit numbers of its SHA-256, each modulo 262,144.
spec fn sets_bit(term: Str, position: Int) -> Bool {
  opaque

  any at in [0, 4, 8, 12] {
    sha256.sha256(term).be32(at) is some(number) and number % 262_144 == position
  }
}

fn term_positions(term: Str) -> [Position; bits_per_term] {
  claim every position: Position { result.has(position) == sets_bit(term, position) }

  digest = sha256.sha256(term)
  [position_at(digest, 0), position_at(digest, 4), position_at(digest, 8), position_at(digest, 12)]
}

fn position_at(digest: [u8; 32], at: Int) -> Position {
  number = digest.be32(at) else panic("a digest holds eight numbers")
  number % bit_count
}

pub fn fingerprint(text: Str) -> Fingerprint {
  claim every position: Position {
    result.has(position) == any term in words.terms(text) { sets_bit(term, position) }
  }

  claim result.is_empty() == words.terms(text).is_empty()

  positions_of(words.terms(text))
}

fn positions_of(terms: Set<Text>) -> Fingerprint {
  claim every position: Position {
    result.has(position) == any term in terms { sets_bit(term, position) }
  }

  claim result.is_empty() == terms.is_empty()

  var positions = List<Position>()
  for term in terms { positions.extend(term_positions(term)) }

  positions
}

fn Filter.of_bits(take bits: BitSet) -> Filter {
  proved require is_in_range(bits)

  // Proofs can't follow `bits.count()`, which adds up the same numbers.
  proof words_count_the_bits(bits)
  Filter { set_count: bits.key().sum(word => word.count_ones()), bits: Frozen.of(bits) }
}

pub fn Filter.of(positions: [Position]) -> Filter {
  claim every position: Int {
    result.has_bit(position) == positions.any(given => given == position)
  }

  var bits = BitSet.new()
  for position in positions { bits.add(position) }

  Filter.of_bits(bits)
}

pub fn Filter.of_text(text: Str) -> Filter { Filter.of(fingerprint(text)) }

// A chapter's filter contains any form whose words and pairs were all found in the chapter.
pub proof fn used_form_is_contained(chapter: Str, form: Str) {
  claim if words.terms(chapter).has_all(words.terms(form)) {
    Filter.of_text(chapter).contains(fingerprint(form))
  }
}

pub fn Filter.has_bit(self, position: Int) -> Bool { @bits.has(position) }

pub fn Filter.first_bit_from(self, position: Int) -> Size? { @bits.first_from(position) }

pub fn Filter.contains(self, form: Fingerprint) -> Bool { form.all(position => @has_bit(position)) }

// For a form that's looked for in just one filter. It hashes no more terms than it has to.
pub fn Filter.contains_text(self, form: Str) -> Bool {
  claim result == @contains(fingerprint(form))

  words.terms(form).all(term => term_positions(term).all(position => @has_bit(position)))
}

pub fn Filter.contains_any(self, forms: [Fingerprint]) -> Bool {
  claim result == any form in forms {
    every position in form { @has_bit(position) }
  }

  forms.any(form => @contains(form))
}

// With a third of its bits set, a filter contains about one in 80 of the words that it shouldn't.
pub fn Filter.is_overfull(self) -> Bool {
  claim result == (3 * count_below(@bits, 262_144) > 262_144)

  @set_count > bit_count / 3
}

// This rounds up, so that an overfull filter never shows as under a third.
pub fn Filter.percent_full(self) -> Int {
  claim (result - 1) * 262_144 < 100 * count_below(@bits, 262_144) <= result * 262_144
  claim 0 <= result <= 100 and if @is_overfull() { result >= 34 }

  (100 * @set_count).ceil_div(bit_count)
}

pub fn Filter.union(self, other: Filter) -> Filter {
  claim every position: Int {
    result.has_bit(position) == (@has_bit(position) or other.has_bit(position))
  }

  var bits = copy @bits.value
  bits.add_all(other.bits.value)
  Filter.of_bits(bits)
}

// How many bits the union would have set.
pub fn Filter.union_count(self, other: Filter) -> Int {
  @set_count + other.set_count - @bits.count_shared(other.bits.value)
}

// A filter is sent as base64. Position n is bit n % 8 of byte n / 8, and bit 0 is the lowest.
pub spec fn is_set_in(bytes: [u8], position: Int) -> Bool {
  0 <= position < 8 * bytes.size and has_bit(bytes[position / 8], position % 8)
}

pub fn Filter.encode(self) -> Text {
  claim codec.from_base64(result) is some(bytes)
    and bytes.size == 32_768
    and every position in 0..262_144 { is_set_in(bytes, position) == @has_bit(position) }

  words = @bits.key()
  proof words_fit(@bits)
  var bytes = List<u8>()
  for at, word in words {
    invariant bytes.size == 8 * at
    invariant every i in 0..at { words[i] == bytes.le64(8 * i) }

    bytes.put_le64(word)
  }

  proof words_have_their_bytes(words, bytes)
  prove every n: Int { is_set_in(bytes, n) == @has_bit(n) }
  bytes.grow_to(byte_count, 0)
  codec.base64(bytes)
}

pub fn Filter.decode(text: Str) -> Filter? {
  // Any 32,768 bytes are a filter, which has just the bits that were sent.
  claim (result is not none) == (codec.from_base64(text) is some(bytes) and bytes.size == 32_768)
  claim if result is some(filter) and codec.from_base64(text) is some(bytes) {
    every position: Int { filter.has_bit(position) == is_set_in(bytes, position) }
  }

  bytes = try codec.from_base64(text)
  if bytes.size != byte_count { return none }
  var words = List<u64>()
  for at in 0..byte_count / 8 { words.push(try bytes.le64(8 * at)) }

  proof words_have_their_bytes(words, bytes)
  Filter.of_bits(BitSet.of_words(words))
}
