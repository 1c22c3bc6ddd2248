// Chooses the lengths of the prefixes that the trie files.
//
// One level is the main one, where every search begins. It has a long digit, which ends about where
// most representatives do, so that its prefixes are few and usually settle the search. The levels
// above and below it have short digits, so that an odd representative costs little memory.

must only panic explicitly

part proofs/layout

import ./prefix { Level, max_digit_bits }

pub const short_digit_bits = 4

// The main level, and the short digits that cover 60 more bits in two runs.
pub const max_levels = 17

// Costs are counted in the cells of the main level's nodes. A block that the first probe doesn't
// find costs about as much time as this many more cells do, by crowding the cache. It also caps
// their memory, since no level is chosen that costs more than missing every block.
pub const miss_cost = 128
const node_cost = 128

// `levels[..size]` go from the empty prefix to the one whose digit ends the key.
pub data Layout { levels: [Level; max_levels], size: Int, main: Int }

// Returns how many bits follow the prefixes of level `at`. Past the last level, there are none.
pub spec fn Layout.suffix_bits(self, at: Int) -> Int {
  if 0 <= at < min(@size, max_levels) { @levels[at].suffix_bits() } else { 0 }
}

// The levels cover a key's 64 bits, and there are at most 15 on each side of the main one.
pub spec fn Layout.is_valid(self) -> Bool {
  0 <= @main < @size <= max_levels
    and @main <= 15
    and @size - @main <= 16
    and @suffix_bits(0) == 64
    and (every at in 0..@size { @levels[at].low_bits == @suffix_bits(at + 1) })
    and every at in 0..@size { at == @main or @levels[at].digit_bits <= short_digit_bits }
}

// These return the lowest and highest keys that share the prefix of `key` at level `at`. Those for
// `at + 1` share its cell at that level.
pub spec fn Layout.start(self, at: Int, key: u64) -> u64 { prefix.start_of(key, @suffix_bits(at)) }
pub spec fn Layout.end(self, at: Int, key: u64) -> u64 { prefix.end_of(key, @suffix_bits(at)) }

pub spec fn Layout.shares(self, at: Int, key: u64, other: u64) -> Bool {
  @start(at, key) <= other <= @end(at, key)
}

// Whether this is the code of a prefix at one of the levels.
pub spec fn Layout.is_code(self, code: u64) -> Bool {
  opaque

  any at in 0..min(@size, max_levels), key: u64 { @levels[at].spec_code(key) == code }
}

pub const top_level = Level(short_digit_bits, 64 - short_digit_bits)

pub fn Layout.around(main: Level) -> Layout {
  proved require main.digit_bits >= short_digit_bits
  claim result.is_valid() and result.levels[result.main] == main

  above = main.length().ceil_div(short_digit_bits)
  below = main.low_bits.ceil_div(short_digit_bits)
  var levels = [main; max_levels]
  for at in reverse 0..above {
    invariant every k in above..max_levels { levels[k] == main }
    invariant levels[at].suffix_bits() == min(64, main.suffix_bits() + 4 * (above - at))
    invariant every k in at..above {
      levels[k].low_bits == levels[k + 1].suffix_bits() and levels[k].digit_bits <= 4
    }

    low_bits = levels[at + 1].low_bits + levels[at + 1].digit_bits
    levels[at] = Level(min(short_digit_bits, 64 - low_bits), low_bits)
  }

  for at in above..above + below {
    invariant levels[0].suffix_bits() == 64 and levels[above] == main
    invariant levels[at].low_bits == max(0, main.low_bits - 4 * (at - above))
    invariant every k in 0..at { levels[k].low_bits == levels[k + 1].suffix_bits() }
    invariant every k in 0..=at { k == above or levels[k].digit_bits <= 4 }

    digit_bits = min(short_digit_bits, levels[at].low_bits)
    levels[at + 1] = Level(digit_bits, levels[at].low_bits - digit_bits)
  }

  Layout { levels, size: above + 1 + below, main: above }
}

// Returns the best main level for these sorted representatives, which begin with 0. That's
// `current` unless another is clearly better, since a change means filing them all again.
pub fn best_main_level(representatives: [u64], current: Level) -> Level {
  proved require representatives.size > 0
  proved require every at in 1..representatives.size {
    representatives[at - 1] < representatives[at]
  }

  claim result == current or result.digit_bits >= short_digit_bits

  counts = BitCounts.of(representatives)
  var best = current, best_cost = counts.cost(current) * 7 / 8
  for low_bits in reverse 0..=top_level.low_bits {
    // Of the levels that would miss every block, the top one is the cheapest.
    if counts.round[low_bits] == 0 and low_bits < top_level.low_bits { continue }
    for digit_bits in short_digit_bits..=min(max_digit_bits, 64 - low_bits) {
      level = Level(digit_bits, low_bits)
      cost = counts.cost(level)
      if cost < best_cost { (best, best_cost) = (level, cost) }
    }

    // Once every representative is round enough, longer prefixes gain nothing.
    if counts.round[low_bits] == counts.size { break }
  }

  best
}

// For each number of bits, these count the representatives that end in at least that many zeros,
// that differ from the one before above those bits, and that are at least that far from it.
type BitCounts { size: Int, round: [Int; 65], apart: [Int; 65], far: [Int; 65] }

spec fn BitCounts.is_bounded(self) -> Bool {
  0 <= @size <= 1 << 48 and every bits in 0..65 {
    0 <= @round[bits] <= @size and 0 <= @apart[bits] <= @size and 0 <= @far[bits] <= @size
  }
}

// Whether these are counts of `total` things, and those from `bits` on include all that follow.
spec fn is_summed_from(counts: [Int], bits: Int, total: Int) -> Bool {
  0 <= bits < counts.size
    and (every count in counts { 0 <= count <= total })
    and counts[..bits].sum() + counts[bits] == total
}

fn BitCounts.of(representatives: [u64]) -> BitCounts {
  proved require representatives.size > 0
  proved require every at in 1..representatives.size {
    representatives[at - 1] < representatives[at]
  }

  claim result.is_bounded()

  var counts = BitCounts {
    size: representatives.size - 1,
    round: [0; 65],
    apart: [0; 65],
    far: [0; 65],
  }

  for at in 1..representatives.size {
    invariant is_summed_from(counts.round, 64, at - 1)
    invariant is_summed_from(counts.apart, 64, at - 1)
    invariant is_summed_from(counts.far, 64, at - 1)

    (previous, representative) = (representatives[at - 1], representatives[at])
    counts.round[representative.trailing_zeros()] += 1
    counts.apart[(previous ^ representative).bit_width() - 1] += 1
    counts.far[(representative - previous).bit_width() - 1] += 1
  }

  for bits in reverse 0..64 {
    invariant is_summed_from(counts.round, bits, counts.size)
    invariant is_summed_from(counts.apart, bits, counts.size)
    invariant is_summed_from(counts.far, bits, counts.size)

    counts.round[bits] += counts.round[bits + 1]
    counts.apart[bits] += counts.apart[bits + 1]
    counts.far[bits] += counts.far[bits + 1]
  }

  counts
}

// A first probe misses if its digit is too coarse for a representative, or if a block is so wide
// that the prefixes inside it aren't filed.
fn BitCounts.cost(self, level: Level) -> Int {
  proved require @is_bounded()
  claim 0 <= result <= 5000 << 48

  node_bits = level.low_bits + level.digit_bits
  misses = @size - @round[level.low_bits] + @far[node_bits]
  misses * miss_cost + (1 + @apart[node_bits]) * (level.digit_values() + node_cost)
}
