// Walks over a range of a map's entries. The set's walk gives the keys, and each row is found once
// and then read in step with them.

part of yfast

// `values` belong to the next keys that `keys` will give, as far as the end of their block. Only
// claims use `progress`.
pub type AscendingEntries<V: Owned> {
  map: read PredecessorMap<V>,
  keys: Ascending,
  values: [V],
  progress: ProofOnly<Progress>,
}
  claim every key: u64 { @keys.will_visit(key) == @progress.awaits(@map.keys(), key) }
  claim @map.has_run(@progress.run, @values, @progress.low, @progress.run_end)

pub type DescendingEntries<V: Owned> {
  map: read PredecessorMap<V>,
  keys: Descending,
  values: [V],
  progress: ProofOnly<Progress>,
}
  claim every key: u64 { @keys.will_visit(key) == @progress.awaits(@map.keys(), key) }
  claim @map.has_run(@progress.run, @values, @progress.run_end, @progress.high)

// Walks up through the entries whose keys are from `low` to `high`, including both. There are none
// if `low > high`.
pub fn PredecessorMap.range(
  self,
  low: u64 = 0,
  high: u64 = u64.max_value(),
) -> AscendingEntries<V> {
  claim identical(result.map, self) and every key: u64 {
    result.keys.will_visit(key) == (@keys().has(key) and low <= key <= high)
  }

  spec progress = Progress { low, high }
  AscendingEntries {
    map: self,
    keys: @set.range(low, high),
    values: [],
    progress: proof_only(progress),
  }
}

// Walks down through the same entries as `range(low, high)`.
pub fn PredecessorMap.range_descending(
  self,
  low: u64 = 0,
  high: u64 = u64.max_value(),
) -> DescendingEntries<V> {
  claim identical(result.map, self) and every key: u64 {
    result.keys.will_visit(key) == (@keys().has(key) and low <= key <= high)
  }

  spec progress = Progress { low, high }
  DescendingEntries {
    map: self,
    keys: @set.range_descending(low, high),
    values: [],
    progress: proof_only(progress),
  }
}

pub AscendingEntries<V> is Iterator {
  inline fn next(edit self) -> (u64, read V)? {
    claim @keys.has_given((old self).keys, result?.0)
    claim identical(@map, old @map) and @map.is_entry(result)
    claim result is none or @keys.distance_left() < (old self).keys.distance_left()
    claim terminates

    values = @values
    value = values.first() else return @start_row()
    key = try @keys.next()
    proof takes_first(@map, @progress, values, key)
    @values = values[1..]
    @progress = proof_only(Progress { ..@progress, low: key + 1, run: @progress.run[1..] })
    (key, value)
  }
}

pub DescendingEntries<V> is Iterator {
  inline fn next(edit self) -> (u64, read V)? {
    claim @keys.has_given((old self).keys, result?.0)
    claim identical(@map, old @map) and @map.is_entry(result)
    claim result is none or @keys.distance_left() < (old self).keys.distance_left()
    claim terminates

    values = @values
    value = values.last() else return @start_row()
    key = try @keys.next()
    proof takes_last(@map, @progress, values, key)
    @values = values[..values.size - 1]
    @progress =
      proof_only(Progress { ..@progress, high: key - 1, run: @progress.run[..@values.size] })
    (key, value)
  }
}

// Returns the next entry, and finds the values that follow it in its row. With each new batch of
// keys, this also starts to fetch what the walk will soon need.
fn AscendingEntries.start_row(edit self) -> (u64, read V)? {
  proved require @values.is_empty()
  claim @keys.has_given((old self).keys, result?.0)
  claim identical(@map, old @map) and @map.is_entry(result)
  claim result is none or @keys.distance_left() < (old self).keys.distance_left()

  (map, starts_batch) = (@map, @keys.batch.start >= @keys.batch.end)
  if @keys.batch.is_first { map.rows.prefetch(map.set.prefetch_after(@keys)) }
  key = try @keys.next()
  @progress = proof_only(Progress { ..@progress, low: key + 1 })
  if starts_batch {
    map.prefetch_values(@keys.batch)
    map.rows.prefetch(map.set.prefetch_after(@keys))
  }

  place = map.place_of(key) else return map.entry(key)
  spec view = map.set.core.blocks.view(place.id)
  proof splits_row(map, place.id, place.at)
  (_, value, later) = map.rows.around(place.id, place.at)
  @values = later
  @progress = proof_only(
    Progress { ..@progress, run: view.keys[place.at + 1..], run_end: view.keys[view.keys.size - 1] }
  )
  (key, value)
}

fn DescendingEntries.start_row(edit self) -> (u64, read V)? {
  proved require @values.is_empty()
  claim @keys.has_given((old self).keys, result?.0)
  claim identical(@map, old @map) and @map.is_entry(result)
  claim result is none or @keys.distance_left() < (old self).keys.distance_left()

  (map, starts_batch) = (@map, @keys.batch.start >= @keys.batch.end)
  if @keys.batch.is_first { map.rows.prefetch(map.set.prefetch_before(@keys)) }
  key = try @keys.next()
  @progress = proof_only(Progress { ..@progress, high: key - 1 })
  if starts_batch {
    map.prefetch_values(@keys.batch)
    map.rows.prefetch(map.set.prefetch_before(@keys))
  }

  place = map.place_of(key) else return map.entry(key)
  spec view = map.set.core.blocks.view(place.id)
  proof splits_row(map, place.id, place.at)
  (earlier, value, _) = map.rows.around(place.id, place.at)
  @values = earlier
  @progress =
    proof_only(Progress { ..@progress, run: view.keys[..place.at], run_end: view.keys[0] })
  (key, value)
}

// Starts to fetch the values of a batch's keys, so that the walk waits for them all at once.
fn PredecessorMap.prefetch_values(self, batch: Batch) {
  claim terminates

  var keys = batch.keys[min(batch.start, batch.end)..batch.end]
  while @set.skip_block(keys) is some((id, rest)) {
    decreases keys.size

    @rows.prefetch_values(id)
    keys = rest
  }
}

// Returns the block of the first of these sorted keys, and those of them that are beyond it. It
// isn't generic or `inline`, for the reason that places.stet gives.
simd fn PredecessorSet.skip_block(self, keys: [u64]) -> (BlockId, [u64])? {
  from keys

  claim if result is some((id, rest)) { @core.blocks.has(id) and rest.size < keys.size }

  simd512.enable()
  key = try keys.first()
  id = @core.trie.find(key)
  skipped = max(@core.blocks.size(id) - @core.blocks.rank(id, key), 1)
  (id, keys[min(skipped, keys.size)..])
}
