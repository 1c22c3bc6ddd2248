// Walks over a range of keys, a block at a time.

part of yfast

// `leg.run` has the keys that are left in the current block, and `leg.next` is where the rest of
// the range begins. `end` is the range's far end.
pub type Ascending { set: read PredecessorSet, leg: Leg, end: u64 }
pub type Descending { set: read PredecessorSet, leg: Leg, end: u64 }

type Leg { run: Run = Run {}, next: u64? }

const only_largest: [u64] = [largest]

// Walks up through the keys from `low` to `high`, including both. There are none if `low > high`.
pub fn PredecessorSet.range(self, low: u64 = 0, high: u64 = u64.max_value()) -> Ascending {
  Ascending { set: self, leg: Leg { next: if low <= high { low } else { none } }, end: high }
}

// Walks down through the same keys as `range(low, high)`.
pub fn PredecessorSet.range_descending(
  self,
  low: u64 = 0,
  high: u64 = u64.max_value(),
) -> Descending {
  Descending { set: self, leg: Leg { next: if low <= high { high } else { none } }, end: low }
}

pub Ascending is Iterator {
  inline fn next(edit self) -> u64? {
    loop {
      if @leg.run.pop_first() is some(key) { return key }
      @leg = @set.first_leg(try @leg.next, @end)
    }
  }
}

pub Descending is Iterator {
  inline fn next(edit self) -> u64? {
    loop {
      if @leg.run.pop_last() is some(key) { return key }
      @leg = @set.last_leg(@end, try @leg.next)
    }
  }
}

// Returns the part of a range that's in its first block.
simd fn PredecessorSet.first_leg(self, low: u64, high: u64) -> Leg {
  simd512.enable()
  if low == largest { return Leg { run: @largest_run(), next: none } }
  id = @trie.find(low)
  top = min(min(high, largest - 1), @blocks.span(id).high)
  Leg { run: @blocks.between(id, low, top), next: if top < high { top + 1 } else { none } }
}

// Returns the part of a range that's in its last block.
simd fn PredecessorSet.last_leg(self, low: u64, high: u64) -> Leg {
  simd512.enable()
  if high == largest {
    return Leg { run: @largest_run(), next: if low < high { high - 1 } else { none } }
  }

  id = @trie.find(high)
  bottom = max(low, @blocks.span(id).low)
  Leg { run: @blocks.between(id, bottom, high), next: if low < bottom { bottom - 1 } else { none } }
}

fn PredecessorSet.largest_run(self) -> Run { Run { wide: only_largest[..Int(@has_largest)] } }
