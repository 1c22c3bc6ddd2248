// A sorted map from 64-bit integers to values of any type.
//
// Its keys are in a set, which decides where each one goes. The values are in a row for each of the
// set's blocks, and are dealt out again whenever the set splits or merges those.

part of yfast

// The largest integer isn't in any block, so its value isn't in a row.
pub type PredecessorMap<V: Owned> {
  pub readonly size: Size,
  set: PredecessorSet,
  rows: Rows<V>,
  largest_value: V?,
}

// Returns an empty map. The seed does what a set's does, and never changes an answer.
pub fn PredecessorMap.new(seed: u64 = 0) -> PredecessorMap<V> {
  set = PredecessorSet.new(seed)
  PredecessorMap { size: 0, rows: Rows.new(set.core.blocks), set, largest_value: none }
}

// Returns a map of these pairs, which may be in any order. If a key repeats, its last pair wins.
pub fn PredecessorMap.of(take pairs: List<(u64, V)>, seed: u64 = 0) -> PredecessorMap<V> {
  // Keys are stored fastest in order. The sort is stable, so a key's last pair is still its last.
  pairs.sort_by_int(pair => Int(i128(pair.0) - (1 << 63)))
  var map = PredecessorMap<V>.new(seed)
  for (key, value) in take pairs { _ = map.put(key, value) }
  map
}

pub fn PredecessorMap.is_empty(self) -> Bool { @set.is_empty() }

pub fn PredecessorMap.has(self, key: u64) -> Bool { @set.has(key) }

// Returns a key's value, and not a copy, so `if edit map.get(key) is some(value)` can change it.
pub inline fn PredecessorMap.get(self, key: u64) -> edit V? {
  if key == largest { return try @largest_value }
  place = try @set.core.place_of(key)
  @rows.at(place.id)[place.at]
}

// These six return the key that the set's method of the same name does, together with its value.

pub fn PredecessorMap.first(self) -> (u64, read V)? { @entry(try @set.first()) }

pub fn PredecessorMap.last(self) -> (u64, read V)? { @entry(try @set.last()) }

pub simd fn PredecessorMap.floor(self, query: u64) -> (u64, read V)? {
  simd512.enable()
  id = @set.core.trie.probe(query)
  if id != divided and query != largest {
    at = @set.core.blocks.rank(id, query + 1) - 1
    if at >= 0 { return (@set.core.blocks.key_at(id, at), @rows.at(id)[at]) }
  }

  @search(query, :below)
}

pub simd fn PredecessorMap.ceiling(self, query: u64) -> (u64, read V)? {
  simd512.enable()
  id = @set.core.trie.probe(query)
  if id != divided {
    at = @set.core.blocks.rank(id, query)
    if @rows.at(id).get(at) is some(value) { return (@set.core.blocks.key_at(id, at), value) }
  }

  @search(query, :above)
}

pub fn PredecessorMap.predecessor(self, query: u64) -> (u64, read V)? {
  @floor(try query.checked_sub(1))
}

pub fn PredecessorMap.successor(self, query: u64) -> (u64, read V)? {
  @ceiling(try query.checked_add(1))
}

// Answers a query that one probe and one block don't. Inlining it would slow the others down.
fn PredecessorMap.search(self, query: u64, side: Side) -> (u64, read V)? {
  hint.no_inline()
  @entry(try if side is :below { @set.floor(query) } else { @set.ceiling(query) })
}

fn PredecessorMap.entry(self, key: u64) -> (u64, read V)? { (key, try @get(key)) }

// Stores a value. Returns the one that it replaces, or none if the key is new.
pub simd fn PredecessorMap.put(edit self, key: u64, take value: V) -> ignorable V? {
  simd512.enable()
  if key == largest {
    @size += Int(@set.set_has_largest(true))
    return replace(edit @largest_value, some(value))
  }

  id = @set.core.trie.find(key)
  at = @set.core.blocks.rank(id, key)
  if @set.core.blocks.ceiling(id, key) == key { return replace(edit @rows.at(id)[at], value) }

  @rows.at(id).insert(at, value)
  if @set.insert_into(id, key) is some(span) { @set.core.deal(edit @rows, id, span) }
  @size += 1
  none
}

// Removes a key. Returns its value, or none if it wasn't there.
pub simd fn PredecessorMap.remove(edit self, key: u64) -> ignorable V? {
  simd512.enable()
  if key == largest {
    @size -= Int(@set.set_has_largest(false))
    return @largest_value.take()
  }

  Place { id, at } = try @set.core.place_of(key)
  value = @rows.remove(id, at)
  if @set.remove_from(id, key) is some(merger) {
    kept_id = @rows.merge(merger.lower_id, merger.upper_id, merger.absorbed_id)
    @set.core.deal(edit @rows, kept_id, merger.whole)
  }

  @size -= 1
  value
}

// A key's block, and its position there.
data Place { id: BlockId, at: Int }

simd fn Core.place_of(self, key: u64) -> Place? {
  simd512.enable()
  id = @trie.find(key)
  if @blocks.ceiling(id, key) == key { Place { id, at: @blocks.rank(id, key) } } else { none }
}

// Gives each block of a span its values, after the span has been packed again. They're all in the
// row of `old_id`, which is the block that it had before.
simd fn Core.deal<V: Owned>(self, edit rows: Rows<V>, old_id: BlockId, span: Span) {
  simd512.enable()
  var values = rows.at(old_id).take(), high = span.high
  rows.follow(@blocks, old_id)
  loop {
    id = @trie.find(high)
    rows.at(id) = values.split_off(values.size - @blocks.size(id))
    low = @blocks.span(id).low
    if low == span.low { return }
    high = low - 1
  }
}
