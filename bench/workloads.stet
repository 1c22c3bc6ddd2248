// The keys, queries and ranges that the benchmarks use.

import random

// The last three are unusual, and are here to catch a change that only suits the first three.
pub type Shape = timestamps | addresses | scattered | uneven_regions | clusters | every_scale

pub const walk_length = 100
pub const common_shapes: List<Shape> = [:timestamps, :addresses, :scattered]
const regions: [u64; 4] = [0x40_0000, 0x5555_5555_4000, 0x7f3a_1c00_0000, 0xffff_8880_0000_0000]

// Returns keys in the order that they arrive. A few may repeat.
pub fn arrivals(shape: Shape, count: Size) -> List<u64> {
  var rng = random.new(1), latest: u64 = 1_800_000_000_000_000_000
  List.filled_by(count, i => match shape {
    :timestamps => {
      latest += u64(rng.between(1, 20_000))
      latest - if rng.below(10) == 0 { u64(rng.below(100_000)) } else { 0 }
    }
    :addresses => regions[rng.below(4)] + 16 * u64(rng.below(8 * count))
    :scattered => rng.next()
    :uneven_regions => {
      region = rng.below(4)
      regions[region] + 16 * u64(rng.below(count << (3 * region)))
    }
    :clusters => {
      latest = if i % 200 == 0 { rng.next() } else { latest +% 1 }
      latest
    }
    :every_scale => rng.next() >> rng.below(64)
  })
}

// Returns queries that each fall between one of these sorted keys and the next.
pub fn draw_queries(edit rng: random.Rng, sorted: [u64], count: Size) -> List<u64> {
  List.filled_by(count, _ => {
    at = rng.below(sorted.size)
    gap = sorted[min(at + 1, sorted.size - 1)] - sorted[at]
    sorted[at] + gap.mul_high(rng.next())
  })
}

// Returns ranges that each have `walk_length` of these sorted keys, or as many as are left.
pub fn draw_ranges(edit rng: random.Rng, sorted: [u64], count: Size) -> List<(u64, u64)> {
  List.filled_by(count, _ => {
    at = rng.below(sorted.size)
    (sorted[at], sorted[min(at + walk_length, sorted.size) - 1])
  })
}
