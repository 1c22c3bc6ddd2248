// Walks over a range of a map's entries. The set's walk gives the keys, and each row is found once
// and then read in step with them.

part of yfast

// `values` belong to the next keys that `keys` will give, as far as the end of their block.
pub type AscendingEntries<V: Owned> { map: read PredecessorMap<V>, keys: Ascending, values: [V] }

pub type DescendingEntries<V: Owned> { map: read PredecessorMap<V>, keys: Descending, values: [V] }

// Walks up through the entries whose keys are from `low` to `high`, including both. There are none
// if `low > high`.
pub fn PredecessorMap.range(
  self,
  low: u64 = 0,
  high: u64 = u64.max_value(),
) -> AscendingEntries<V> {
  AscendingEntries { map: self, keys: @set.range(low, high), values: [] }
}

// Walks down through the same entries as `range(low, high)`.
pub fn PredecessorMap.range_descending(
  self,
  low: u64 = 0,
  high: u64 = u64.max_value(),
) -> DescendingEntries<V> {
  DescendingEntries { map: self, keys: @set.range_descending(low, high), values: [] }
}

pub AscendingEntries<V> is Iterator {
  inline fn next(edit self) -> (u64, read V)? {
    key = try @keys.next()
    if @values.is_empty() {
      if key == largest { return @map.entry(key) }
      place = try @map.set.core.place_of(key)
      @values = @map.rows.at(place.id)[place.at..]
    }

    values = @values
    @values = values[1..]
    (key, values[0])
  }
}

pub DescendingEntries<V> is Iterator {
  inline fn next(edit self) -> (u64, read V)? {
    key = try @keys.next()
    if @values.is_empty() {
      if key == largest { return @map.entry(key) }
      place = try @map.set.core.place_of(key)
      @values = @map.rows.at(place.id)[..place.at + 1]
    }

    values = @values
    @values = values[..values.size - 1]
    (key, values[values.size - 1])
  }
}
