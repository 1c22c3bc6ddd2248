// Why a walk visits each key in its range once, in order.

part of yfast

spec fn is_increasing(keys: [u64]) -> Bool {
  every later in 0..keys.size {
    every earlier in 0..later { keys[earlier] < keys[later] }
  }
}

// Returns the keys that have been copied, and not yet visited.
spec fn Batch.waiting(self) -> [u64] {
  if 0 <= @start <= @end <= batch_size { @keys[@start..@end] } else { [] }
}

spec fn Batch.is_in_order(self) -> Bool {
  0 <= @start <= @end <= batch_size and is_increasing(@waiting())
}

spec fn Batch.is_ascending(self) -> Bool {
  @is_in_order()
    and if @next is some(next) {
      next <= @limit and every key in @waiting() { key < next }
    }
}

spec fn Batch.is_descending(self) -> Bool {
  @is_in_order()
    and if @next is some(next) {
      @limit <= next and every key in @waiting() { next < key }
    }
}

// Whether just the stored keys from `low` to `high` are waiting.
spec fn Batch.has_keys(self, keys: SpecSet<u64>, low: Int, high: Int) -> Bool {
  @is_in_order() and every key: u64 {
    @waiting().has(key) == (keys.has(key) and low <= key <= high)
  }
}

// Whether this lists the stored keys from `low` to `high`.
spec fn lists_keys(list: [u64], keys: SpecSet<u64>, low: Int, high: Int) -> Bool {
  opaque

  is_increasing(list) and every key: u64 { list.has(key) == (keys.has(key) and low <= key <= high) }
}

// Whether the first `count` of these keys are the ones below `limit`.
spec fn is_rank(list: [u64], limit: Int, count: Int) -> Bool {
  0 <= count <= list.size and every at, key in list { (key < limit) == (at < count) }
}

proof fn has_bounds(list: [u64], keys: SpecSet<u64>, low: Int, high: Int) {
  require lists_keys(list, keys, low, high)
  claim every key in list { low <= key <= high }
}

proof fn lists_block(core: Core, key: u64) {
  spec view = core.view_at(key)

  require core.is_valid()

  claim lists_keys(view.keys, core.keys, view.low, view.high)
  claim every other in view.keys { view.covers(other) }
}

proof fn lists_both(
  lower: [u64],
  upper: [u64],
  keys: SpecSet<u64>,
  low: Int,
  middle: Int,
  high: Int,
) {
  require low <= middle <= high,
    lists_keys(lower, keys, low, middle - 1),
    lists_keys(upper, keys, middle, high)
  claim lists_keys(lower + upper, keys, low, high)
}

proof fn lists_part(
  list: [u64],
  keys: SpecSet<u64>,
  bottom: Int,
  top: Int,
  low: Int,
  high: Int,
  start: Int,
  end: Int,
) {
  require lists_keys(list, keys, bottom, top), bottom <= low <= high + 1, high <= top
  require is_rank(list, low, start), is_rank(list, high + 1, end)
  claim start <= end and lists_keys(list[start..end], keys, low, high)
}

// Returns how many keys are in the blocks from the one for `low` to just before the one for `high`.
spec fn Core.count_before(self, low: u64, high: u64) -> Int {
  decreases high - low
  claim result >= 0

  view = @view_at(low)
  if not low <= view.high < high { return 0 }
  view.keys.size + @count_before(view.high + 1, high)
}

proof fn takes_an_end(keys: [u64]) {
  spec last = keys.size - 1

  require is_increasing(keys), keys.size > 0

  claim keys.has(keys[0])
    and keys.has(keys[last])
    and every key in keys { keys[0] <= key <= keys[last] }
  claim every key: u64 { keys[1..].has(key) == (keys.has(key) and key != keys[0]) }
  claim every key: u64 {
    keys[..last].has(key) == (keys.has(key) and key != keys[last])
  }
}

proof fn lists_largest(list: [u64], keys: SpecSet<u64>, low: u64) {
  require lists_keys(list, keys, low, largest), not keys.has(largest)
  claim lists_keys(list + [largest], keys.with_key(largest), low, largest)
}
