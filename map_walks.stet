// Walks over a range of a map's entries. The set's walk gives the keys, and each row is found once
// and then read in step with them.

part of yfast

// `values` belong to the next keys that `keys` will give, as far as the end of their block.
pub type AscendingEntries<V: Owned> { map: read PredecessorMap<V>, keys: Ascending, values: [V] }

pub type DescendingEntries<V: Owned> { map: read PredecessorMap<V>, keys: Descending, values: [V] }

// Walks up through the entries whose keys are from `low` to `high`, including both. There are none
// if `low > high`.
pub fn PredecessorMap.range(
  self,
  low: u64 = 0,
  high: u64 = u64.max_value(),
) -> AscendingEntries<V> {
  AscendingEntries { map: self, keys: @set.range(low, high), values: [] }
}

// Walks down through the same entries as `range(low, high)`.
pub fn PredecessorMap.range_descending(
  self,
  low: u64 = 0,
  high: u64 = u64.max_value(),
) -> DescendingEntries<V> {
  DescendingEntries { map: self, keys: @set.range_descending(low, high), values: [] }
}

pub AscendingEntries<V> is Iterator {
  inline fn next(edit self) -> (u64, read V)? {
    key = try if @values.is_empty() { @start_row() } else { @keys.next() }
    values = @values
    value = values.first() else return @map.entry(key)
    @values = values[1..]
    (key, value)
  }
}

pub DescendingEntries<V> is Iterator {
  inline fn next(edit self) -> (u64, read V)? {
    key = try if @values.is_empty() { @start_row() } else { @keys.next() }
    values = @values
    value = values.last() else return @map.entry(key)
    @values = values[..values.size - 1]
    (key, value)
  }
}

// Takes the next key, and finds its value and those that follow it in its row. The largest integer
// has no row. With each new batch, this also starts to fetch what the walk will soon need.
fn AscendingEntries.start_row(edit self) -> u64? {
  starts_batch = @keys.batch.start >= @keys.batch.end
  if @keys.batch.is_first { @map.prefetch_upward(@keys.batch) }
  key = try @keys.next()
  if starts_batch {
    @map.prefetch_values(@keys.batch)
    @map.prefetch_upward(@keys.batch)
  }

  if @map.set.core.place_of(key) is some(place) { @values = @map.rows.at(place.id)[place.at..] }
  key
}

fn DescendingEntries.start_row(edit self) -> u64? {
  starts_batch = @keys.batch.start >= @keys.batch.end
  if @keys.batch.is_first { @map.prefetch_downward(@keys.batch) }
  key = try @keys.next()
  if starts_batch {
    @map.prefetch_values(@keys.batch)
    @map.prefetch_downward(@keys.batch)
  }

  if @map.set.core.place_of(key) is some(place) { @values = @map.rows.at(place.id)[..place.at + 1] }
  key
}

// These two start to fetch the blocks and rows that are likely to come after a batch.
fn PredecessorMap.prefetch_upward(self, batch: Batch) {
  next = batch.next else return
  @prefetch(@set.core.trie.cells_up_from(next, batch.limit).first_items(max_prefetched_cells))
}

fn PredecessorMap.prefetch_downward(self, batch: Batch) {
  next = batch.next else return
  @prefetch(@set.core.trie.cells_down_from(next, batch.limit).last_items(max_prefetched_cells))
}

inline fn PredecessorMap.prefetch(self, ids: [BlockId]) {
  for id in ids {
    @rows.prefetch(id)
    @set.core.blocks.prefetch(id)
  }
}

// Starts to fetch the values of a batch's keys, so that the walk waits for them all at once.
simd fn PredecessorMap.prefetch_values(self, batch: Batch) {
  simd512.enable()
  var at = batch.start
  while at < batch.end and @set.core.place_of(batch.keys[at]) is some(place) {
    @rows.prefetch_values(place.id)
    at += @set.core.blocks.size(place.id) - place.at
  }
}
