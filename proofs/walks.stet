// Why a walk visits each key in its range once, in order.

part of yfast

// Returns the keys that have been copied, and not yet visited.
spec fn Batch.waiting(self) -> [u64] {
  if 0 <= @start <= @end <= batch_size { @keys[@start..@end] } else { [] }
}

spec fn Batch.is_in_order(self) -> Bool {
  0 <= @start <= @end <= batch_size and is_increasing(@waiting())
}

spec fn Batch.is_ascending(self) -> Bool {
  @is_in_order()
    and if @next is some(next) {
      next <= @limit and every key in @waiting() { key < next }
    }
}

spec fn Batch.is_descending(self) -> Bool {
  @is_in_order()
    and if @next is some(next) {
      @limit <= next and every key in @waiting() { next < key }
    }
}

// Whether just the stored keys from `low` to `high` are waiting.
spec fn Batch.has_keys(self, keys: SpecSet<u64>, low: Int, high: Int) -> Bool {
  @is_in_order() and every key: u64 {
    @waiting().has(key) == (keys.has(key) and low <= key <= high)
  }
}

proof fn lists_part(
  list: [u64],
  keys: SpecSet<u64>,
  bottom: Int,
  top: Int,
  low: Int,
  high: Int,
  start: Int,
  end: Int,
) {
  require lists_keys(list, keys, bottom, top), bottom <= low <= high + 1, high <= top
  require is_rank(list, low, start), is_rank(list, high + 1, end)
  claim start <= end and lists_keys(list[start..end], keys, low, high)
}

// Returns how many keys are in the blocks from the one for `low` to just before the one for `high`.
spec fn Core.count_before(self, low: u64, high: u64) -> Int {
  decreases high - low
  claim result >= 0

  view = @view_at(low)
  if not low <= view.high < high { return 0 }
  view.keys.size + @count_before(view.high + 1, high)
}

proof fn lists_largest(list: [u64], keys: SpecSet<u64>, low: u64) {
  require lists_keys(list, keys, low, largest), not keys.has(largest)
  claim lists_keys(list + [largest], keys.with_key(largest), low, largest)
}
