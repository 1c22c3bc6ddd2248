// Walks over a range of keys. They're copied out a few blocks at a time, so that the caller's loop
// seldom has a branch to mispredict.

part of yfast

// Copying a block needs room for all of its lanes, so none is begun past this many keys.
const max_keys_before_block = 128
const batch_size = max_keys_before_block + max_lanes

const max_prefetched_cells = 16

// `keys[start..end]` are yet to be visited, and the rest of the range runs from `next` to `limit`.
// A walk over a long range is often dropped after a few keys, so its first batch is just one block.
type Batch {
  keys: [u64; batch_size] = [0; batch_size],
  start: Int = 0,
  end: Int = 0,
  is_first: Bool = true,
  next: u64?,
  limit: u64,
}

pub type Ascending { set: read PredecessorSet, batch: Batch }
pub type Descending { set: read PredecessorSet, batch: Batch }

// Walks up through the keys from `low` to `high`, including both. There are none if `low > high`.
pub fn PredecessorSet.range(self, low: u64 = 0, high: u64 = u64.max_value()) -> Ascending {
  Ascending { set: self, batch: Batch { next: if low <= high { low } else { none }, limit: high } }
}

// Walks down through the same keys as `range(low, high)`.
pub fn PredecessorSet.range_descending(
  self,
  low: u64 = 0,
  high: u64 = u64.max_value(),
) -> Descending {
  Descending { set: self, batch: Batch { next: if low <= high { high } else { none }, limit: low } }
}

pub Ascending is Iterator {
  inline fn next(edit self) -> u64? {
    while @batch.start == @batch.end { @set.fill_upward(edit @batch, try @batch.next) }
    @batch.start += 1
    @batch.keys[@batch.start - 1]
  }
}

pub Descending is Iterator {
  inline fn next(edit self) -> u64? {
    while @batch.start == @batch.end { @set.fill_downward(edit @batch, try @batch.next) }
    @batch.end -= 1
    @batch.keys[@batch.end]
  }
}

// Fills a batch with the first of the keys from `low` up to its limit.
simd fn PredecessorSet.fill_upward(self, edit batch: Batch, low: u64) {
  simd512.enable()
  high = batch.limit
  is_first = replace(edit batch.is_first, false)
  reads_ahead = not is_first or @core.trie.is_short(low, high)
  if reads_ahead {
    @prefetch(@core.trie.cells_up_from(low, high).first_items(max_prefetched_cells))
  }

  batch.next =
    @copy_keys(low, high, if reads_ahead { max_keys_before_block } else { 0 }, edit batch)
}

// Fills a batch with the last of the keys from its limit up to `high`.
simd fn PredecessorSet.fill_downward(self, edit batch: Batch, high: u64) {
  simd512.enable()
  low = batch.limit
  is_first = replace(edit batch.is_first, false)
  reads_ahead = not is_first or @core.trie.is_short(low, high)
  if reads_ahead {
    @prefetch(@core.trie.cells_down_from(high, low).last_items(max_prefetched_cells))
  }

  // Blocks can only be copied in rising order, so this has to know where to start. A short range
  // usually fits whole.
  batch.next = none
  if is_first and reads_ahead and @copy_keys(low, high, max_keys_before_block, edit batch) is none {
    return
  }

  var bottom = @core.blocks.span(@core.trie.find(high)).low, count = 0
  while reads_ahead and bottom > low {
    id = @core.trie.find(bottom - 1)
    count += @core.blocks.size(id)
    if count > max_keys_before_block { break }
    bottom = @core.blocks.span(id).low
  }

  _ = @copy_keys(max(bottom, low), high, max_keys_before_block, edit batch)
  if bottom > low { batch.next = bottom - 1 }
}

inline fn PredecessorSet.prefetch(self, ids: [BlockId]) {
  for id in ids { @core.blocks.prefetch(id) }
}

// Puts the keys from `low` to `high` in a batch, but stops after a block that takes it past
// `enough`. Returns where it stopped, or none if it didn't.
simd fn PredecessorSet.copy_keys(
  self,
  low: u64,
  high: u64,
  enough: Int,
  edit batch: Batch,
) -> u64? {
  simd512.enable()
  var id = @core.trie.find(low), end = 0
  batch.start = @core.blocks.rank(id, low)
  loop {
    size = @core.blocks.copy_keys(id, edit batch.keys[end..])
    top = @core.blocks.span(id).high
    if top >= high { break }
    end += size
    if end > enough {
      batch.end = end
      return top + 1
    }

    id = @core.trie.find(top + 1)
  }

  batch.end = end + @core.blocks.rank(id, high.saturating_add(1))
  if high == largest and @has_largest {
    batch.keys[batch.end] = largest
    batch.end += 1
  }

  none
}
