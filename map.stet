// A sorted map from 64-bit integers to values of any type.
//
// Its keys are in a set, which decides where each one goes. The values are in a row for each of the
// set's blocks, and are dealt out again whenever the set splits or merges those.

part of yfast

// The largest integer isn't in any block, so its value isn't in a row.
pub type PredecessorMap<V: Owned> {
  pub readonly size: Size,
  set: PredecessorSet,
  rows: Rows<V>,
  largest_value: V?,
}
  claim @size == @set.size and (@largest_value is not none) == @set.has_largest
  claim has_rows(@set.core, @rows)

// Returns the stored keys, for claims.
pub spec fn PredecessorMap.keys(self) -> SpecSet<u64> {
  claim result.size() == @size

  @set.keys()
}

// Returns a key's value, for claims.
pub spec fn PredecessorMap.value_of(self, key: u64) -> V? {
  if key == largest { @largest_value } else { value_in(@set.core, @rows, key) }
}

// Whether this is none, or a key together with its value.
pub spec fn PredecessorMap.is_entry(self, entry: (u64, read V)?) -> Bool {
  (key, value) = entry else return true
  identical(@value_of(key), some(value))
}

// Whether every other key has the value that it had.
pub spec fn PredecessorMap.changes_only(self, was: PredecessorMap<V>, key: u64) -> Bool {
  every other: u64 {
    other == key or identical(@value_of(other), was.value_of(other))
  }
}

// Returns the value of the last pair that has this key.
pub spec fn last_value<V: Owned>(pairs: [(u64, V)], key: u64) -> V? {
  pairs.filter(pair => pair.0 == key).last()?.1
}

// Returns an empty map. The seed does what a set's does, and never changes an answer.
pub fn PredecessorMap.new(seed: u64 = 0) -> PredecessorMap<V> {
  claim result.keys().is_empty() and every key: u64 { result.value_of(key) is none }
  claim terminates

  set = PredecessorSet.new(seed)
  proof has_no_keys(set.core)
  PredecessorMap { size: 0, rows: Rows.new(set.core.blocks), set, largest_value: none }
}

// Returns a map of these pairs, which may be in any order. If a key repeats, its last pair wins.
pub fn PredecessorMap.of(take pairs: List<(u64, V)>, seed: u64 = 0) -> PredecessorMap<V> {
  claim every key: u64 {
    result.keys().has(key) == (old pairs).any(pair => pair.0 == key)
  }

  claim every key: u64 { identical(result.value_of(key), last_value(old pairs, key)) }
  claim terminates

  // Keys are stored fastest in order. The sort is stable, so a key's last pair is still its last.
  pairs.sort_by_int(pair => sort_key(pair.0))
  spec sorted = pairs
  proof keeps_last_values(old pairs, sorted)
  var map = PredecessorMap<V>.new(seed)
  for _at, (key, value) in take pairs {
    invariant every other: u64 {
      identical(map.value_of(other), last_value(sorted[.._at], other))
    }

    invariant every other: u64 {
      map.keys().has(other) == sorted[.._at].any(pair => pair.0 == other)
    }

    _ = map.put(key, value)
  }

  map
}

inline fn sort_key(key: u64) -> Int { Int(i128(key) - (1 << 63)) }

pub fn PredecessorMap.is_empty(self) -> Bool {
  claim result == @keys().is_empty()
  claim terminates

  @set.is_empty()
}

pub fn PredecessorMap.has(self, key: u64) -> Bool {
  claim result == @keys().has(key) and result == (@value_of(key) is not none)
  claim terminates

  proof has_row(@set.core, @rows, key)
  @set.has(key)
}

// Returns a key's value, and not a copy, so `if edit map.get(key) is some(value)` can change it.
pub inline fn PredecessorMap.get(self, key: u64) -> edit V? {
  if key == largest { return try @largest_value }
  place = try @place_of(key)
  @rows.value(place.id, place.at)
}

// These six return the key that the set's method of the same name does, together with its value.

pub fn PredecessorMap.first(self) -> (u64, read V)? {
  claim is_ceiling(@keys(), 0, result?.0) and @is_entry(result)
  claim terminates

  @entry(try @set.first())
}

pub fn PredecessorMap.last(self) -> (u64, read V)? {
  claim is_floor(@keys(), largest, result?.0) and @is_entry(result)
  claim terminates

  @entry(try @set.last())
}

pub inline fn PredecessorMap.floor(self, query: u64) -> (u64, read V)? {
  claim is_floor(@keys(), query, result?.0) and @is_entry(result)
  claim Trie.find.calls.size <= 3
  claim terminates
  claim never panics except ["deep recursion"]

  (key, place) = @set.probe_floor(query) else return @entry(try @set.floor(query))
  proof has_entry(@set.core, @rows, place.id, place.at)
  (key, @rows.read(place.id, place.at))
}

pub inline fn PredecessorMap.ceiling(self, query: u64) -> (u64, read V)? {
  claim is_ceiling(@keys(), query, result?.0) and @is_entry(result)
  claim Trie.find.calls.size <= 3
  claim terminates
  claim never panics except ["deep recursion"]

  (key, place) = @set.probe_ceiling(query) else return @entry(try @set.ceiling(query))
  proof has_entry(@set.core, @rows, place.id, place.at)
  (key, @rows.read(place.id, place.at))
}

pub fn PredecessorMap.predecessor(self, query: u64) -> (u64, read V)? {
  claim is_floor(@keys(), query - 1, result?.0) and @is_entry(result)
  claim terminates

  @floor(try query.checked_sub(1))
}

pub fn PredecessorMap.successor(self, query: u64) -> (u64, read V)? {
  claim is_ceiling(@keys(), query + 1, result?.0) and @is_entry(result)
  claim terminates

  @ceiling(try query.checked_add(1))
}

fn PredecessorMap.entry(self, key: u64) -> (u64, read V)? {
  claim @is_entry(result) and result?.0 == if @keys().has(key) { some(key) } else { none }
  claim Trie.find.calls.size <= 1
  claim never panics

  if key == largest { return (key, try @largest_value) }
  place = try @place_of(key)
  (key, @rows.read(place.id, place.at))
}

// Stores a value. Returns the one that it replaces, or none if the key is new.
pub fn PredecessorMap.put(edit self, key: u64, take value: V) -> ignorable V? {
  spec was = old self

  claim identical(result, was.value_of(key)) and identical(@value_of(key), some(old value))
  claim @keys() == was.keys().with_key(key) and @changes_only(was, key)
  claim terminates

  if key == largest {
    _ = @set.set_has_largest(true)
    @size = @set.size
    return replace(edit @largest_value, some(value))
  }

  proof has_row(@set.core, @rows, key)
  (Place { id, at }, is_stored) = @set.locate(key)
  if is_stored {
    replaced = @rows.replace(id, at, value)
    proof replaces_value(@set.core, was.rows, @rows, key, at)
    return replaced
  }

  spec view = @set.core.blocks.view(id)
  spec (keys, span) =
    (view.keys[..at] + [key] + view.keys[at..], Span { low: view.low, high: view.high })
  @rows.insert(id, at, value)
  spec grown = @rows
  repacked = @set.insert_for_map(id, key)
  proof lists_new_key(was.set.core, @set.core, key, at)
  if repacked is some(whole) {
    @set.deal(edit @rows, id, whole, proof_only(keys))
    proof follows_split(was.set.core, was.rows, grown, @set.core, @rows, id, keys)
  } else {
    proof keeps_rows(was.set.core, was.rows, @set.core, @rows, id, keys)
  }

  proof adds_value(was.set.core, was.rows, @set.core, @rows, key, at, old value)
  @size = @set.size
  none
}

// Removes a key. Returns its value, or none if it wasn't there.
pub fn PredecessorMap.remove(edit self, key: u64) -> ignorable V? {
  spec was = old self

  claim identical(result, was.value_of(key)) and @value_of(key) is none
  claim @keys() == was.keys().without(key) and @changes_only(was, key)
  claim terminates

  if key == largest {
    _ = @set.set_has_largest(false)
    @size = @set.size
    return @largest_value.take()
  }

  Place { id, at } = try @place_of(key)
  spec view = @set.core.blocks.view(id)
  spec keys = view.keys[..at] + view.keys[at + 1..]
  value = @rows.remove(id, at)
  spec shrunk = @rows
  merged = @set.remove_for_map(id, key)
  proof lists_other_keys(was.set.core, @set.core, key, at)
  if merged is some(merger) {
    spec both = joined(was.set.core, merger, id, keys)
    proof lists_pair(was.set.core, was.rows, shrunk, @set.core, merger, id, keys)
    kept_id = @rows.merge(merger.lower_id, merger.upper_id, merger.absorbed_id)
    spec merged_rows = @rows
    @set.deal(edit @rows, kept_id, merger.whole, proof_only(both))
    proof follows_merger(
      was.set.core, was.rows, shrunk, merged_rows, @set.core, @rows, merger, id, kept_id, keys,
    )
  } else {
    proof keeps_rows(was.set.core, was.rows, @set.core, @rows, id, keys)
  }

  proof drops_value(was.set.core, was.rows, @set.core, @rows, key, at)
  @size = @set.size
  value
}

// The map's own copies of `insert_into` and `remove_from`. Those have to stay `inline`, or the
// set's `insert_any` and `remove_any` get small enough to be inlined, and slow its common changes
// down. These two aren't generic or `inline`, for the reason that places.stet gives.
simd fn PredecessorSet.insert_for_map(edit self, id: BlockId, key: u64) -> Span? {
  proved require key != largest, id == @core.trie.owner(key), not @core.keys.has(key)

  simd512.enable()
  @insert_into(id, key)
}

simd fn PredecessorSet.remove_for_map(edit self, id: BlockId, key: u64) -> Merger? {
  proved require id == @core.trie.owner(key), @core.keys.has(key)

  simd512.enable()
  @remove_from(id, key)
}

// The largest integer has no place.
inline fn PredecessorMap.place_of(self, key: u64) -> Place? {
  claim (result is not none) == @set.core.keys.has(key)
  claim if result is some(place) {
    key != largest
      and place.id == @set.core.trie.owner(key)
      and @set.has_at(place, key)
      and place.at < @rows.row(place.id).size
      and identical(@value_of(key), item(@rows.row(place.id), place.at))
  } else {
    key == largest or @value_of(key) is none
  }

  proof has_row(@set.core, @rows, key)
  (place, is_stored) = @set.locate(key)
  if is_stored { place } else { none }
}

// Gives each block of a span its values, after the span has been packed again. They're all in the
// row of `old_id`, which is the block that it had before. Only claims use `keys`.
fn PredecessorSet.deal<V: Owned>(
  self,
  edit rows: Rows<V>,
  old_id: BlockId,
  span: Span,
  keys: ProofOnly<List<u64>>,
) {
  spec was = old rows
  spec all = was.row(old_id)

  proved require @core.lists_span(keys, span.low, span.high), all.size == keys.size
  proved require was.census().has(old_id),
    was.census().without(old_id).is_within(@core.blocks.census())
  claim has_dealt(@core, was, rows, old_id, span, keys)

  var values = rows.exchange(old_id, []), high = span.high
  rows.follow(@core.blocks, old_id)
  spec followed = rows
  loop {
    invariant values.size <= all.size and identical(values, all[..values.size])
    invariant high <= span.high and @core.lists_span(keys[..values.size], span.low, high)
    invariant rows.census() == @core.blocks.census()
    invariant every key: u64 {
      if high < key <= span.high { is_dealt(@core, rows, key, keys, all) }
    }

    invariant every id: BlockId {
      span.low <= @core.blocks.view(id).low <= span.high
        or identical(rows.row(id), followed.row(id))
    }

    decreases high

    proof has_block(@core, high)
    proof ends_list(@core, keys[..values.size], span.low, high)
    spec (before, end) = (rows, values.size)
    Extent { id, size, low } = @block_at(high)
    rows.fill(id, edit values, size)
    prove every key: u64 {
      if low <= key <= span.high { is_dealt(@core, rows, key, keys, all) }
    } by {
      if key <= high {
        deals_block(@core, rows, id, span, keys, all, values.size, end, key)
      } else {
        has_block(@core, key)
        prove @core.trie.owner(key) != id and is_dealt(@core, before, key, keys, all)
      }
    }

    if low <= span.low { return }
    high = low - 1
  }
}
