// Walks over a range of keys. They're copied out a few blocks at a time, so that the caller's loop
// seldom has a branch to mispredict.

part of yfast

// Copying a block needs room for all of its lanes, so none is begun past this many keys.
const max_keys_before_block = 128
const batch_size = max_keys_before_block + max_lanes

const max_prefetched_cells = 16

// A walk is inlined into its caller, whose build has to see from this that its indexes are safe.
type BatchIndex = Int where 0 <= it <= batch_size

// `keys[start..end]` are yet to be visited, and the rest of the range runs from `next` to `limit`.
// A walk over a long range is often dropped after a few keys, so its first batch is just one block.
type Batch {
  keys: [u64; batch_size] = [0; batch_size],
  start: BatchIndex = 0,
  end: BatchIndex = 0,
  is_first: Bool = true,
  next: u64?,
  limit: u64,
}

pub type Ascending { set: read PredecessorSet, batch: Batch }
  claim @batch.is_ascending()

pub type Descending { set: read PredecessorSet, batch: Batch }
  claim @batch.is_descending()

// These say whether a walk has yet to visit a key, for claims.
pub spec fn Ascending.will_visit(self, key: u64) -> Bool {
  @batch.waiting().has(key)
    or (@batch.next is some(next) and next <= key <= @batch.limit and @set.keys().has(key))
}

pub spec fn Descending.will_visit(self, key: u64) -> Bool {
  @batch.waiting().has(key)
    or (@batch.next is some(next) and @batch.limit <= key <= next and @set.keys().has(key))
}

// Whether a walk that was `was` has given the smallest key that it had left, or none if it had
// none.
pub spec fn Ascending.has_given(self, was: Ascending, given: u64?) -> Bool {
  (every key: u64 { @will_visit(key) == (was.will_visit(key) and given != key) })
    and if given is some(key) {
      was.will_visit(key) and every other: u64 {
        if was.will_visit(other) { key <= other }
      }
    } else {
      every key: u64 { not was.will_visit(key) }
    }
}

// The same, for the largest.
pub spec fn Descending.has_given(self, was: Descending, given: u64?) -> Bool {
  (every key: u64 { @will_visit(key) == (was.will_visit(key) and given != key) })
    and if given is some(key) {
      was.will_visit(key) and every other: u64 {
        if was.will_visit(other) { key >= other }
      }
    } else {
      every key: u64 { not was.will_visit(key) }
    }
}

// These return how many integers a walk has yet to pass. That falls with each key, which is how a
// caller's loop is proved to end.
pub spec fn Ascending.distance_left(self) -> Int {
  claim result >= 0

  lowest = @batch.waiting().first() else @batch.next
  if lowest is some(key) { largest - key + 1 } else { 0 }
}

pub spec fn Descending.distance_left(self) -> Int {
  claim result >= 0

  highest = @batch.waiting().last() else @batch.next
  if highest is some(key) { key + 1 } else { 0 }
}

// Walks up through the keys from `low` to `high`, including both. There are none if `low > high`.
pub fn PredecessorSet.range(self, low: u64 = 0, high: u64 = u64.max_value()) -> Ascending {
  claim every key: u64 {
    result.will_visit(key) == (@keys().has(key) and low <= key <= high)
  }

  Ascending { set: self, batch: Batch { next: if low <= high { low } else { none }, limit: high } }
}

// Walks down through the same keys as `range(low, high)`.
pub fn PredecessorSet.range_descending(
  self,
  low: u64 = 0,
  high: u64 = u64.max_value(),
) -> Descending {
  claim every key: u64 {
    result.will_visit(key) == (@keys().has(key) and low <= key <= high)
  }

  Descending { set: self, batch: Batch { next: if low <= high { high } else { none }, limit: low } }
}

pub Ascending is Iterator {
  inline fn next(edit self) -> u64? {
    spec was = old self

    claim @has_given(was, result)
    claim result is none or @distance_left() < was.distance_left()
    claim terminates

    while @batch.start >= @batch.end {
      invariant @batch.is_ascending() and every key: u64 { @will_visit(key) == was.will_visit(key) }
      decreases if @batch.next is some(next) { @batch.limit - next + 1 } else { 0 }

      @set.fill_upward(edit @batch, try @batch.next)
    }

    spec waiting = @batch.waiting()
    @batch.start += 1
    prove @batch.waiting() == waiting[1..]
    @batch.keys[@batch.start - 1]
  }
}

pub Descending is Iterator {
  inline fn next(edit self) -> u64? {
    spec was = old self

    claim @has_given(was, result)
    claim result is none or @distance_left() < was.distance_left()
    claim terminates

    while @batch.start >= @batch.end {
      invariant @batch.is_descending()
        and every key: u64 { @will_visit(key) == was.will_visit(key) }
      decreases if @batch.next is some(next) { next - @batch.limit + 1 } else { 0 }

      @set.fill_downward(edit @batch, try @batch.next)
    }

    spec waiting = @batch.waiting()
    @batch.end -= 1
    prove @batch.waiting() == waiting[..waiting.size - 1]
    @batch.keys[@batch.end]
  }
}

// Fills a batch with the first of the keys from `low` up to its limit.
simd fn PredecessorSet.fill_upward(self, edit batch: Batch, low: u64) {
  proved require low <= batch.limit
  claim batch.is_ascending() and batch.limit == old batch.limit
  claim if batch.next is some(next) {
    low < next and batch.has_keys(@keys(), low, next - 1)
  } else {
    batch.has_keys(@keys(), low, batch.limit)
  }

  simd512.enable()
  high = batch.limit
  is_first = replace(edit batch.is_first, false)
  reads_ahead = not is_first or @core.trie.is_short(low, high)
  if reads_ahead {
    @prefetch(@core.trie.cells_up_from(low, high).first_items(max_prefetched_cells))
  }

  batch.next =
    @copy_keys(low, high, if reads_ahead { max_keys_before_block } else { 0 }, edit batch)
}

// Fills a batch with the last of the keys from its limit up to `high`.
simd fn PredecessorSet.fill_downward(self, edit batch: Batch, high: u64) {
  proved require batch.limit <= high
  claim batch.is_descending() and batch.limit == old batch.limit
  claim if batch.next is some(next) {
    next < high and batch.has_keys(@keys(), next + 1, high)
  } else {
    batch.has_keys(@keys(), batch.limit, high)
  }

  claim terminates

  simd512.enable()
  proof has_block(@core, high)
  low = batch.limit
  is_first = replace(edit batch.is_first, false)
  reads_ahead = not is_first or @core.trie.is_short(low, high)
  if reads_ahead {
    @prefetch(@core.trie.cells_down_from(high, low).last_items(max_prefetched_cells))
  }

  // Blocks can only be copied in rising order, so this has to know where to start. A short range
  // usually fits whole.
  batch.next = none
  if is_first and reads_ahead and @copy_keys(low, high, max_keys_before_block, edit batch) is none {
    return
  }

  var bottom = @core.blocks.span(@core.trie.find(high)).low, count = 0
  while reads_ahead and bottom > low {
    invariant bottom <= high and @core.view_at(bottom).low == bottom
    invariant count == @core.count_before(max(bottom, low), high) and count <= max_keys_before_block
    decreases bottom

    proof has_block(@core, bottom - 1)
    id = @core.trie.find(bottom - 1)
    count += @core.blocks.size(id)
    if count > max_keys_before_block { break }
    bottom = @core.blocks.span(id).low
  }

  _ = @copy_keys(max(bottom, low), high, max_keys_before_block, edit batch)
  if bottom > low { batch.next = bottom - 1 }
}

inline fn PredecessorSet.prefetch(self, ids: [BlockId]) {
  for id in ids { @core.blocks.prefetch(id) }
}

// These two start to fetch the blocks that a walk's next batch is likely to need, and return their
// ids, so that a map can fetch their rows too. Some of those may be no block's.
fn PredecessorSet.prefetch_after(self, walk: Ascending) -> [BlockId] {
  from self

  next = walk.batch.next else return []
  ids = @core.trie.cells_up_from(next, walk.batch.limit).first_items(max_prefetched_cells)
  @prefetch(ids)
  ids
}

fn PredecessorSet.prefetch_before(self, walk: Descending) -> [BlockId] {
  from self

  next = walk.batch.next else return []
  ids = @core.trie.cells_down_from(next, walk.batch.limit).last_items(max_prefetched_cells)
  @prefetch(ids)
  ids
}

// Puts the keys from `low` to `high` in a batch, but stops after a block that takes it past
// `enough`. Returns where it stopped, or none if it didn't.
simd fn PredecessorSet.copy_keys(
  self,
  low: u64,
  high: u64,
  enough: Int,
  edit batch: Batch,
) -> u64? {
  proved require low <= high, 0 <= enough <= max_keys_before_block
  claim if result is some(next) {
    low < next <= high and batch.has_keys(@keys(), low, next - 1)
  } else {
    batch.has_keys(@keys(), low, high)
  }

  claim result is none or @core.count_before(low, high) > enough
  claim terminates

  simd512.enable()
  spec bottom = @core.view_at(low).low
  spec var from = low
  proof has_block(@core, low)
  var id = @core.trie.find(low), end = 0
  batch.start = @core.blocks.rank(id, low)
  loop {
    spec view = @core.blocks.view(id)

    invariant low <= from <= high and id == @core.trie.owner(from) and 0 <= end <= enough
    invariant end + @core.count_before(from, high) == @core.count_before(low, high)
    invariant is_rank(batch.keys[..end] + view.keys, low, batch.start)
    decreases high - from

    proof has_block(@core, from)
    proof lists_block(@core, from)
    spec earlier = batch.keys[..end]
    proof has_bounds(earlier, @core.keys, bottom, view.low - 1)
    proof lists_both(earlier, view.keys, @core.keys, bottom, view.low, view.high)
    size = @core.blocks.copy_keys(id, edit batch.keys[end..])
    prove batch.keys[..end + size] == earlier + view.keys
    top = @core.blocks.span(id).high
    if top >= high { break }
    end += size
    if end > enough {
      batch.end = end
      proof lists_part(batch.keys[..end], @core.keys, bottom, top, low, top, batch.start, end)
      prove lists_keys(batch.waiting(), @keys(), low, top)
      return top + 1
    }

    proof has_neighbors(@core, id)
    proof lists_block(@core, top + 1)
    spec from = top + 1
    id = @core.trie.find(top + 1)
  }

  batch.end = end + @core.blocks.rank(id, high.saturating_add(1))
  spec copied = batch.keys[..end + @core.blocks.view(id).keys.size]
  proof lists_part(
    copied,
    @core.keys,
    bottom,
    @core.blocks.view(id).high,
    low,
    high,
    batch.start,
    batch.end,
  )
  spec part = copied[batch.start..batch.end]
  prove batch.waiting() == part
  if high == largest and @has_largest {
    batch.keys[batch.end] = largest
    batch.end += 1
    proof lists_largest(part, @core.keys, low)
  }

  prove lists_keys(batch.waiting(), @keys(), low, high)

  none
}
