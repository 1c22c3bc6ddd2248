// Searches and changes a short sorted array without branches, so that each call is a few vector
// instructions. A branch would have to wait for the array to arrive from memory, and the processor
// couldn't get on with the caller's next call meanwhile.
//
// These have to be inlined into a `simd fn`, where `count` has to be a constant.

must only panic explicitly

// What a key is stored as. `padding` is the largest value, and marks a lane that has no key.
pub trait Lane: Plain + Ordered {
  const padding: Self

  wrap(key: u64) -> Self
    claim every other: Self { key != 0 or result <= other <= Self.padding }

  widen(self) -> u64
    claim result == @spec_widen()

  // The twin of `widen`, since a `proved require` can't call code (see yfast.stet). It also stands
  // for what `<` compares.
  spec spec_widen(self) -> u64

  plus(self, other: Self) -> Self
  minus(self, other: Self) -> Self
}

pub u32 is Lane {
  padding = 0xffff_ffff
  fn wrap(key: u64) -> u32 { u32.wrap(key) }
  fn widen(self) -> u64 { self }
  spec fn spec_widen(self) -> u64 { self }
  fn plus(self, other: u32) -> u32 { self +% other }
  fn minus(self, other: u32) -> u32 { self -% other }
}

pub u64 is Lane {
  padding = 0xffff_ffff_ffff_ffff
  fn wrap(key: u64) -> u64 { key }
  fn widen(self) -> u64 { self }
  spec fn spec_widen(self) -> u64 { self }
  fn plus(self, other: u64) -> u64 { self +% other }
  fn minus(self, other: u64) -> u64 { self -% other }
}

// Returns how far it is up from `target` to one of `lanes[..count]`, which needn't be sorted.
internal inline fn distance_up<T: Lane, n>(lanes: [T; n], count: Int, target: T) -> T {
  require 0 < count <= n
  claim every k in 0..count { result <= lanes[k].minus(target) }
  claim lanes[..count].any(lane => result == lane.minus(target))

  least_distance(lanes, count, lane => lane.minus(target))
}

// The same, going down. If none is at most `target`, it wraps around to the largest.
internal inline fn distance_down<T: Lane, n>(lanes: [T; n], count: Int, target: T) -> T {
  require 0 < count <= n
  claim every k in 0..count { result <= target.minus(lanes[k]) }
  claim lanes[..count].any(lane => result == target.minus(lane))

  least_distance(lanes, count, lane => target.minus(lane))
}

// The loops are separate, since a single one is only partly vectorized.
inline fn least_distance<T: Lane, n>(lanes: [T; n], count: Int, distance_to: fn(T) -> T) -> T {
  require 0 < count <= n

  prove every lane: T { T.wrap(0) <= lane <= T.padding }
  var distances = [T.padding; n], least = T.padding
  for k in 0..n { distances[k] = distance_to(lanes[k]) }

  for k in 0..n {
    distances[k] = if k < count { distances[k] } else { T.padding }
  }

  for k in 0..n {
    invariant k == 0 or distances[..min(k, count)].has(least)
    invariant k > 0 or least == T.padding

    least = min(least, distances[k])
  }

  least
}

// Whether `value` is one of the sorted `lanes[..count]`, and what follows it isn't `unwanted`.
// Padding follows the last of them.
internal inline fn has_not_before<T: Lane, n>(
  lanes: [T; n],
  count: Int,
  value: T,
  unwanted: T,
) -> Bool {
  require n % 4 == 0, 0 < count <= n
  claim result == any k in 0..count {
    lanes[k] == value and (if k + 1 < count { lanes[k + 1] } else { T.padding }) != unwanted
  }

  var old_lanes = [T.padding; n], hits = [T.padding; n]
  for k in 0..n { old_lanes[k] = lanes[k] }
  for k in 0..n {
    after = if k + 1 < count { old_lanes[k + 1] } else { T.padding }
    hits[k] = if after == unwanted { T.padding } else { old_lanes[k].minus(value) }
  }

  for k in 0..n {
    hits[k] = if k < count { hits[k] } else { T.padding }
  }

  var found: u32 = 0
  for k in 0..n / 4 {
    invariant (found != 0) == any j in 0..k {
      hits[j] == T.wrap(0)
        or hits[j + n / 4] == T.wrap(0)
        or hits[j + n / 2] == T.wrap(0)
        or hits[j + 3 * n / 4] == T.wrap(0)
    }

    least = min(min(hits[k], hits[k + n / 4]), min(hits[k + n / 2], hits[k + 3 * n / 4]))
    found |= if least == T.wrap(0) { u32(1) << k } else { 0 }
  }

  found != 0
}

// Returns how many of `lanes[..count]` are less than `target`.
internal inline fn rank<T: Lane, n>(lanes: [T; n], count: Int, target: T) -> Int {
  require n % 4 == 0, n * 3 / 4 <= count <= n
  proved require n <= 64, is_sorted(lanes[..count])
  claim 0 <= result <= count
  claim every k in 0..count { (lanes[k] < target) == (k < result) }

  // A mask for each vector takes fewer instructions than one for the whole array.
  spec boundary = lanes[..count].find_where(lane => lane >= target) else count
  var total = 0
  for quarter in 0..4 {
    invariant total == min(boundary, quarter * (n / 4))

    start = quarter * (n / 4)
    spec (counted, smaller) = (min(count - start, n / 4), max(0, min(boundary - start, n / 4)))
    var below: u32 = 0
    for k in 0..n / 4 {
      invariant below & ones(counted) == ones(min(smaller, k)) and below <= ones(k)

      proof next_bit(below, k, counted, smaller, lanes[start + k] < target)
      below |= if lanes[start + k] < target { u32(1) << k } else { 0 }
    }

    proof ones_are_counted(below, counted, smaller)
    total += (if start + n / 4 <= count {
      below
    } else {
      below & ((u32(1) << (count - start)) - 1)
    }).count_ones()
  }

  total
}

type MaskBits = Int where 0 <= it <= 16

spec fn ones(count: MaskBits) -> u32 { (u32(1) << count) - 1 }

// Of a mask's first `counted` bits, just the first `smaller` are set.
proof fn next_bit(mask: u32, k: MaskBits, counted: MaskBits, smaller: MaskBits, is_set: Bool) {
  require k < 16, smaller <= counted, k >= counted or is_set == (k < smaller)
  require mask & ones(counted) == ones(min(smaller, k)), mask <= ones(k)

  spec next = mask | if is_set { u32(1) << k } else { 0 }

  claim next & ones(counted) == ones(min(smaller, k + 1)) and next <= ones(k + 1) by bits
}

proof fn ones_are_counted(mask: u32, counted: MaskBits, smaller: MaskBits) {
  claim ones(smaller).count_ones() == smaller by bits
  claim if mask <= ones(counted) { mask & ones(counted) == mask } by bits
}

// Adds `value` to the sorted `lanes[..count]`, and drops the last of them.
internal inline fn insert<T: Lane, n>(edit lanes: [T; n], count: Int, value: T) {
  require 0 < count <= n
  spec was = old lanes

  // Smaller values stay, the new one follows them, and the rest move up by one.
  claim if is_sorted(was[..count]) {
    every k in 0..count {
      lanes[k]
        == if was[k] < value {
          was[k]
        } else if k == 0 or was[k - 1] < value {
          value
        } else {
          was[k - 1]
        }
    }
  }

  claim if is_sorted(was[..count]) { is_sorted(lanes[..count]) }
  claim every k in count..n { lanes[k] == was[k] }

  var old_lanes = [T.padding; n], new_lanes = [T.padding; n]
  for k in 0..n { old_lanes[k] = lanes[k] }
  for k in 0..n {
    before = if k == 0 { T.wrap(0) } else { old_lanes[k - 1] }
    new_lanes[k] = if k < count { max(before, min(old_lanes[k], value)) } else { old_lanes[k] }
  }

  for k in 0..n { lanes[k] = new_lanes[k] }
}

// Removes `value` from the sorted `lanes[..count]`, which have to have it, and pads their end.
internal inline fn remove<T: Lane, n>(edit lanes: [T; n], count: Int, value: T) {
  require 0 < count <= n
  spec was = old lanes

  // Values before it stay, and those after it move down by one.
  claim every at in 0..count {
    if is_sorted(was[..count]) and was[at] == value and (at == 0 or was[at - 1] < value) {
      every k in 0..count {
        lanes[k] == if k < at { was[k] } else if k + 1 < count { was[k + 1] } else { T.padding }
      }
    }
  }

  claim if is_sorted(was[..count]) { is_sorted(lanes[..count]) }
  claim every k in count..n { lanes[k] == was[k] }

  var old_lanes = [T.padding; n], new_lanes = [T.padding; n]
  for k in 0..n { old_lanes[k] = lanes[k] }
  for k in 0..n {
    after = if k + 1 < count {
      old_lanes[k + 1]
    } else if k < count {
      T.padding
    } else {
      old_lanes[k]
    }

    new_lanes[k] = if old_lanes[k] < value { old_lanes[k] } else { after }
  }

  for k in 0..n { lanes[k] = new_lanes[k] }
}

// Padding repeats, so this allows equal values.
internal spec fn is_sorted<T: Lane>(values: [T]) -> Bool {
  every later in 0..values.size {
    every earlier in 0..later { values[earlier].spec_widen() <= values[later].spec_widen() }
  }
}
