// What it means to list a set's keys in order. The walks, loading, the map and the moves all rest
// on this.

part of yfast

spec fn is_increasing(keys: [u64]) -> Bool {
  every later in 0..keys.size {
    every earlier in 0..later { keys[earlier] < keys[later] }
  }
}

// Whether this lists the stored keys from `low` to `high`.
spec fn lists_keys(list: [u64], keys: SpecSet<u64>, low: Int, high: Int) -> Bool {
  opaque

  is_increasing(list) and every key: u64 { list.has(key) == (keys.has(key) and low <= key <= high) }
}

// Whether the first `count` of these keys are the ones below `limit`.
spec fn is_rank(list: [u64], limit: Int, count: Int) -> Bool {
  0 <= count <= list.size and every at, key in list { (key < limit) == (at < count) }
}

proof fn has_bounds(list: [u64], keys: SpecSet<u64>, low: Int, high: Int) {
  require lists_keys(list, keys, low, high)
  claim every key in list { low <= key <= high }
}

proof fn lists_block(core: Core, key: u64) {
  spec view = core.view_at(key)

  require core.is_valid()

  claim lists_keys(view.keys, core.keys, view.low, view.high)
  claim every other in view.keys { view.covers(other) }
}

proof fn lists_both(
  lower: [u64],
  upper: [u64],
  keys: SpecSet<u64>,
  low: Int,
  middle: Int,
  high: Int,
) {
  require low <= middle <= high,
    lists_keys(lower, keys, low, middle - 1),
    lists_keys(upper, keys, middle, high)
  claim lists_keys(lower + upper, keys, low, high)
}
