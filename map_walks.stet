// Walks over a range of a map's entries. The set's walk gives the keys, and each row is found once
// and then read in step with them.

part of yfast

// `values` belong to the next keys that `keys` will give, as far as the end of their block.
pub type AscendingEntries<V: Owned> { map: read PredecessorMap<V>, keys: Ascending, values: [V] }

pub type DescendingEntries<V: Owned> { map: read PredecessorMap<V>, keys: Descending, values: [V] }

// Walks up through the entries whose keys are from `low` to `high`, including both. There are none
// if `low > high`.
pub fn PredecessorMap.range(
  self,
  low: u64 = 0,
  high: u64 = u64.max_value(),
) -> AscendingEntries<V> {
  AscendingEntries { map: self, keys: @set.range(low, high), values: [] }
}

// Walks down through the same entries as `range(low, high)`.
pub fn PredecessorMap.range_descending(
  self,
  low: u64 = 0,
  high: u64 = u64.max_value(),
) -> DescendingEntries<V> {
  DescendingEntries { map: self, keys: @set.range_descending(low, high), values: [] }
}

pub AscendingEntries<V> is Iterator {
  inline fn next(edit self) -> (u64, read V)? {
    starts_batch = @keys.batch.start >= @keys.batch.end
    key = try @keys.next()
    if @values.is_empty() {
      if starts_batch { @map.prefetch_upward(@keys.batch) }
      if key == largest { return @map.entry(key) }
      place = try @map.set.core.place_of(key)
      @values = @map.rows.at(place.id)[place.at..]
    }

    values = @values
    @values = values[1..]
    (key, values[0])
  }
}

pub DescendingEntries<V> is Iterator {
  inline fn next(edit self) -> (u64, read V)? {
    starts_batch = @keys.batch.start >= @keys.batch.end
    key = try @keys.next()
    if @values.is_empty() {
      if starts_batch { @map.prefetch_downward(@keys.batch) }
      if key == largest { return @map.entry(key) }
      place = try @map.set.core.place_of(key)
      @values = @map.rows.at(place.id)[..place.at + 1]
    }

    values = @values
    @values = values[..values.size - 1]
    (key, values[values.size - 1])
  }
}

// These start to fetch a new batch's values, so that the walk waits for them all at once, and the
// addresses of the next batch's.

fn PredecessorMap.prefetch_upward(self, batch: Batch) {
  @prefetch_values(batch.keys[batch.start..batch.end])
  next = batch.next else return
  ids = @set.core.trie.cells_up_from(next, batch.limit)
  for id in ids.first_items(max_prefetched_cells) { @rows.prefetch(id) }
}

fn PredecessorMap.prefetch_downward(self, batch: Batch) {
  @prefetch_values(batch.keys[batch.start..batch.end])
  next = batch.next else return
  ids = @set.core.trie.cells_down_from(next, batch.limit)
  for id in ids.last_items(max_prefetched_cells) { @rows.prefetch(id) }
}

simd fn PredecessorMap.prefetch_values(self, keys: [u64]) {
  simd512.enable()
  var at = 0
  while at < keys.size and keys[at] != largest {
    id = @set.core.trie.find(keys[at])
    @rows.prefetch_values(id)
    at += @set.core.blocks.size(id) - @set.core.blocks.rank(id, keys[at])
  }
}
