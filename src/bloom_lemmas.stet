// Lemmas that relate a filter's bits to the 64-bit words and the bytes that hold them.
part of bloom

proof fn word_has_its_bytes(bytes: [u8], at: Size, word: u64, k: Int) {
  require bytes.size <= byte_count, 0 <= k < 64, bytes.le64(at) == word
  claim has_bit(word, k) == is_set_in(bytes, 8 * at + k)
}

proof fn words_have_their_bytes(words: [u64], bytes: [u8]) {
  require bytes.size == 8 * words.size <= byte_count
  require every i in 0..words.size { words[i] == bytes.le64(8 * i) }
  claim every n in 0..64 * words.size { has_bit(words[n / 64], n % 64) == is_set_in(bytes, n) } by {
    word_has_its_bytes(bytes, 8 * (n / 64), words[n / 64], n % 64)
  }
}

// The last word is never 0, so it has a bit, and that has to be in range.
proof fn words_fit(bits: BitSet) {
  require is_in_range(bits)
  claim 64 * bits.key().size <= bit_count

  if bits.key().last() is some(word) {
    prove word != 0
    prove has_bit(word, word.trailing_zeros())
    prove bits.has(64 * (bits.key().size - 1) + word.trailing_zeros())
  }
}
