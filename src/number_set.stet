// A set of entries' numbers. It takes about a bit for each entry on the sheet at most, and nothing
// for a long stretch of the sheet where it has none.
import bitset { BitSet }

const page_size = 1024

pub type NumberSet { pages: Map<Int, BitSet> = Map() }

pub fn NumberSet.new() -> NumberSet {
  claim every number: Int { not result.has(number) }

  NumberSet {}
}

pub fn NumberSet.is_empty(self) -> Bool { @pages.is_empty() }

pub fn NumberSet.has(self, number: Int) -> Bool {
  @pages.get(number.floor_div(page_size)) is some(page) and page.has(number.floor_mod(page_size))
}

pub fn NumberSet.add(edit self, number: Int) {
  claim every other: Int { @has(other) == (other == number or (old self).has(other)) }

  @pages.get_or_insert(number.floor_div(page_size), BitSet()).add(number.floor_mod(page_size))
}
