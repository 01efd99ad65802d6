// Lemmas that relate a filter's bits to the 64-bit words and the bytes that hold them.
part of bloom

proof fn word_has_its_bytes(bytes: [u8], at: Size, word: u64, k: Int) {
  require bytes.size <= byte_count, 0 <= k < 64, bytes.le64(at) == word
  claim has_bit(word, k) == is_set_in(bytes, 8 * at + k)
}

proof fn words_have_their_bytes(words: [u64], bytes: [u8]) {
  require bytes.size == 8 * words.size <= byte_count
  require every i in 0..words.size { words[i] == bytes.le64(8 * i) }
  claim every n in 0..64 * words.size { has_bit(words[n / 64], n % 64) == is_set_in(bytes, n) } by {
    word_has_its_bytes(bytes, 8 * (n / 64), words[n / 64], n % 64)
  }
}

// The last word is never 0, so it has a bit, and that has to be in range.
proof fn words_fit(bits: BitSet) {
  require is_in_range(bits)
  claim 64 * bits.key().size <= bit_count
}

proof fn words_count_the_bits(bits: BitSet) {
  require is_in_range(bits)
  claim bits.key().sum(word => word.count_ones()) == count_below(bits, bit_count)

  first_words_count(bits, bits.key(), bits.key().size)
  gap_adds_nothing(bits, 64 * bits.key().size)
}

proof fn first_words_count(bits: BitSet, words: [u64], size: Int) {
  require 0 <= size <= words.size and 64 * words.size <= bit_count
  require every n in 0..64 * words.size { bits.has(n) == has_bit(words[n / 64], n % 64) }
  claim count_below(bits, 64 * size) == words[..size].sum(word => word.count_ones())

  if size > 0 {
    first_words_count(bits, words, size - 1)
    word_count(bits, 64 * (size - 1), words[size - 1])
  }
}

proof fn word_count(bits: BitSet, start: Size, word: u64) {
  require every k in 0..64 { bits.has(start + k) == has_bit(word, k) }
  claim count_below(bits, start + 64) == count_below(bits, start) + word.count_ones()

  prove word.count_ones() == range_list(0, 64).count(k => has_bit(word, k))

  low_bits_count(bits, start, word, 64)
}

proof fn low_bits_count(bits: BitSet, start: Size, word: u64, size: Int) {
  require 0 <= size <= 64, every k in 0..64 { bits.has(start + k) == has_bit(word, k) }
  claim count_below(bits, start + size)
    == count_below(bits, start) + range_list(0, size).count(k => has_bit(word, k))

  if size > 0 { low_bits_count(bits, start, word, size - 1) }
}

proof fn gap_adds_nothing(bits: BitSet, start: Int) {
  require 0 <= start <= bit_count, every n in start..bit_count { not bits.has(n) }
  claim count_below(bits, start) == count_below(bits, bit_count)
}
