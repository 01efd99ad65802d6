// A sketch is a small sample of a filter (a MinHash), by which a newcomer can be compared with
// every editor quickly. It only decides where a filter sits in the tree, and never who gets a
// ruling.
import ./bloom { Filter }

const sample_count = 256

// Each sample is the first bit that's set at or after one of some evenly spaced positions.
pub type Sketch { samples: Frozen<[u32; sample_count]> }

pub fn Sketch.of(filter: Filter) -> Sketch {
  var samples = [u32(0); sample_count]
  for i in 0..sample_count {
    start = i * (bloom.bit_count / sample_count)
    samples[i] = u32(filter.first_bit_from(start) else bloom.bit_count)
  }

  Sketch { samples: Frozen.of(samples) }
}

// Estimates what share of their set bits two filters have in common, from 0 to 256.
pub fn Sketch.likeness(self, other: Sketch) -> Int {
  var shared_count = 0
  for i in 0..sample_count {
    shared_count += Int(@samples.value[i] == other.samples.value[i])
  }

  shared_count
}
