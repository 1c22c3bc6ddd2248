// What a block's lanes mean.

part of block

spec fn capacity_of(lane_count: Int) -> Int {
  if lane_count == 64 { narrow_capacity } else { wide_capacity }
}

// Each key's lane is above those before it, and only padding follows padding.
spec fn is_in_order<T: Lane, n>(lanes: [T; n]) -> Bool {
  every later in 0..capacity_of(n) {
    every earlier in 0..later {
      lanes[later] == T.padding or lanes[earlier].spec_widen() < lanes[later].spec_widen()
    }
  }
}

spec fn bound_in<T: Lane, n>(lanes: [T; n], side: Int) -> Int {
  require 0 <= side <= 1

  at = capacity_of(n) + 2
  if n != 64 { return lanes[at + side].spec_widen() }
  lanes[at + 2 * side].spec_widen() + lanes[at + 2 * side + 1].spec_widen() * (1 << 32)
}

spec fn base_of<T: Lane, n>(lanes: [T; n]) -> Int {
  if n == 64 { lanes[n - 1].spec_widen() * (1 << 32) } else { 0 }
}

spec fn key_in<T: Lane, n>(lanes: [T; n], lane: T) -> u64? {
  if lane == T.padding { none } else { u64(base_of(lanes) + lane.spec_widen()) }
}

// Whether a narrow block that has `member` can hold `key`.
spec fn fits_beside(member: u64, key: u64) -> Bool {
  key >> 32 == member >> 32 and u32.wrap(key) != u32.padding
}

spec fn size_of<T: Lane, n>(lanes: [T; n]) -> Int {
  opaque

  claim 0 <= result <= capacity_of(n)
  claim if is_in_order(lanes) {
    every k in 0..capacity_of(n) { (lanes[k] != T.padding) == (k < result) }
  }

  lanes[..capacity_of(n)].find_where(lane => lane == T.padding) else capacity_of(n)
}

spec fn keys_of<T: Lane, n>(lanes: [T; n]) -> List<u64> {
  opaque

  claim result.size == size_of(lanes)
  claim every k in 0..result.size { result[k] == base_of(lanes) + lanes[k].spec_widen() }

  lanes[..size_of(lanes)].map(lane => u64(base_of(lanes) + lane.spec_widen()))
}

internal spec fn Block.view(self) -> View {
  claim is_rising(result.keys) and result.keys.size <= capacity_of(n) and result.low <= result.high

  View {
    keys: keys_of(@lanes),
    low: u64(bound_in(@lanes, 0)),
    high: u64(bound_in(@lanes, 1)),
    before: key_in(@lanes, @lanes[capacity_of(n)]),
    after: key_in(@lanes, @lanes[capacity_of(n) + 1]),
  }
}

proof fn has_keys<T: Lane, n>(lanes: [T; n], keys: [u64]) {
  require is_in_order(lanes), keys.size <= capacity_of(n)
  require every k in 0..keys.size {
    lanes[k] != T.padding and keys[k] == base_of(lanes) + lanes[k].spec_widen()
  }

  require keys.size == capacity_of(n) or lanes[keys.size] == T.padding
  claim keys_of(lanes) == keys
}

proof fn is_kept_or_dropped<T: Lane, n>(lanes: [T; n], member: u64, key: u64) {
  require base_of(lanes) == if n == 64 { (member >> 32) << 32 } else { 0 }
  claim lane_beside<T>(member, key) == T.padding
    or key_in(lanes, lane_beside<T>(member, key)) == key
}
