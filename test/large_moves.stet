// Checks a built program's moves at size: that a small one is quick however wide its range is and
// however many keys there are, and that a large one keeps every key and value.

import yfast { MoveRefusal, PredecessorMap, PredecessorSet }
import ./common { Mismatch }

const largest = u64.max_value()
const round_count = 100_000
const time_limit = 10s

fn check(what: Str, is_right: Bool) {
  if not is_right { fail Mismatch { what } }
}

// Checks that each of many rounds is right, and that together they're within the time limit.
fn repeat(what: Str, round: fn() -> Bool fails MoveRefusal) {
  start = Clock.monotonic()
  for _ in 0..round_count {
    check(what, round())
    check("the time for {what}", Clock.monotonic() - start < time_limit)
  }
}

// Whether both have just these keys plus `distance`, and each value names the key that it began at.
fn are_at(set: PredecessorSet, map: PredecessorMap<Text>, keys: [u64], distance: u64) -> Bool {
  set.size == keys.size
    and map.size == keys.size
    and set.range().list() == keys.map(key => key + distance)
    and keys.all(key => map.get(key + distance) == "{key}")
}

fn main() {
  keys = List.filled_by(1_000_000, k => 10 * u64(k))
  var set = PredecessorSet.of(keys), map = PredecessorMap.of(keys.map(key => (key, "{key}")))
  repeat("a set's last key", () => {
    set.move_range(9_999_990, largest, 10_000_000) == 1
      and set.move_range(10_000_000, largest, 9_999_990) == 1
  })

  repeat("a map's last key", () => {
    map.move_range(9_999_990, largest, 10_000_000) == 1
      and map.move_range(10_000_000, largest, 9_999_990) == 1
  })

  check("the last key", set.size == 1_000_000 and set.last() == 9_999_990)

  // Two keys land on either side of nearly all the others.
  (low, high): (u64, u64) = (20_000_000, 29_999_990)
  repeat("a set's two far keys", () => {
    set.insert(low)
      and set.insert(high)
      and set.move_range(low, high, 5) == 2
      and set.remove(5)
      and set.remove(9_999_995)
  })

  repeat("a map's two far keys", () => {
    map.put(low, "low") is none
      and map.put(high, "high") is none
      and map.move_range(low, high, 5) == 2
      and map.remove(5) == "low"
      and map.remove(9_999_995) == "high"
  })

  check("the other keys", are_at(set, map, keys, 0))

  // Every key goes onto its neighbor, across 2^32, as high as it can, and then back to its start.
  var low_now: u64 = 0
  for destination in [10, (1 << 32) - 5_000_000, largest - 9_999_990, 0] {
    check("a set's count", set.move_range(low_now, largest, destination) == keys.size)
    check("a map's count", map.move_range(low_now, largest, destination) == keys.size)
    check("the keys at {destination}", are_at(set, map, keys, destination))
    low_now = destination
  }
}
