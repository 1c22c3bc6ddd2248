// Chooses the lengths of the prefixes that the trie files.
//
// One level is the main one, where every search begins. It has a long digit, which ends about where
// most representatives do, so that its prefixes are few and usually settle the search. The levels
// above and below it have short digits, so that an odd representative costs little memory.

import ./prefix { Level, max_digit_bits }

pub const short_digit_bits = 4

// The main level, and the short digits that cover 60 more bits in two runs.
pub const max_levels = 17

// Costs are counted in the cells of the main level's nodes. A block that the first probe doesn't
// find costs about as much time as this many more cells do, by crowding the cache. It also caps
// their memory, since no level is chosen that costs more than missing every block.
pub const miss_cost = 128
const node_cost = 128

// `levels[..size]` go from the empty prefix to the one whose digit ends the key.
pub data Layout { levels: [Level; max_levels], size: Int, main: Int }

pub const top_level = Level(short_digit_bits, 64 - short_digit_bits)

pub fn Layout.around(main: Level) -> Layout {
  above = main.length().ceil_div(short_digit_bits)
  below = main.low_bits.ceil_div(short_digit_bits)
  var levels = [main; max_levels]
  for at in reverse 0..above {
    low_bits = levels[at + 1].low_bits + levels[at + 1].digit_bits
    levels[at] = Level(min(short_digit_bits, 64 - low_bits), low_bits)
  }

  for at in above..above + below {
    digit_bits = min(short_digit_bits, levels[at].low_bits)
    levels[at + 1] = Level(digit_bits, levels[at].low_bits - digit_bits)
  }

  Layout { levels, size: above + 1 + below, main: above }
}

// Returns the best main level for these sorted representatives, which begin with 0. That's
// `current` unless another is clearly better, since a change means filing them all again.
pub fn best_main_level(representatives: [u64], current: Level) -> Level {
  census = Census.of(representatives)
  var best = current, best_cost = census.cost(current) * 7 / 8
  for low_bits in reverse 0..=top_level.low_bits {
    // Of the levels that would miss every block, the top one is the cheapest.
    if census.round[low_bits] == 0 and low_bits < top_level.low_bits { continue }
    for digit_bits in short_digit_bits..=min(max_digit_bits, 64 - low_bits) {
      level = Level(digit_bits, low_bits)
      cost = census.cost(level)
      if cost < best_cost { (best, best_cost) = (level, cost) }
    }

    // Once every representative is round enough, longer prefixes gain nothing.
    if census.round[low_bits] == census.size { break }
  }

  best
}

// For each number of bits, these count the representatives that end in at least that many zeros,
// that differ from the one before above those bits, and that are at least that far from it.
type Census { size: Int, round: [Int; 65], apart: [Int; 65], far: [Int; 65] }

fn Census.of(representatives: [u64]) -> Census {
  var census = Census {
    size: representatives.size - 1,
    round: [0; 65],
    apart: [0; 65],
    far: [0; 65],
  }

  for at in 1..representatives.size {
    (previous, representative) = (representatives[at - 1], representatives[at])
    census.round[representative.trailing_zeros()] += 1
    census.apart[(previous ^ representative).bit_width() - 1] += 1
    census.far[(representative - previous).bit_width() - 1] += 1
  }

  for bits in reverse 0..64 {
    census.round[bits] += census.round[bits + 1]
    census.apart[bits] += census.apart[bits + 1]
    census.far[bits] += census.far[bits + 1]
  }

  census
}

// A first probe misses if its digit is too coarse for a representative, or if a block is so wide
// that the prefixes inside it aren't filed.
fn Census.cost(self, level: Level) -> Int {
  node_bits = level.low_bits + level.digit_bits
  misses = @size - @round[level.low_bits] + @far[node_bits]
  misses * miss_cost + (1 + @apart[node_bits]) * (level.digit_values() + node_cost)
}
