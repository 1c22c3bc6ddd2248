// A sorted set of 64-bit integers that finds the nearest key on either side of a query, and a
// map (map.stet) that also keeps a value with each key.
//
// It's a y-fast trie. The keys are kept in small sorted blocks, and a few probes of a hash table
// find the block for any query, however many keys there are. Usually the first probe does.
//
// Each common call first tries that one probe and one block, and leaves every other case to a
// function of its own. The fewer instructions it has, the more calls can wait for memory at once.

pub module

// An importer that has either of these lines proves its loops and sums by this package's claims. It
// can't if a `proved require` calls code that's also built, even through a spec function. So where
// such a rule needs a function `f`, it calls a twin named `spec_f`. The twin follows `f`, which
// claims to agree with it. Keep the two apart, however alike they look. For the same reason,
// claims say `largest` and not `u64.max_value()`. slow/importer.sh checks the outcome.
must only panic explicitly
must terminate

part fences, loading, map, map_walks, moves, packing, places, walks
part proofs/changes, proofs/core, proofs/lists, proofs/loading, proofs/map, proofs/map_walks
part proofs/moves, proofs/packing, proofs/rules, proofs/walks

import cpu/simd512
import sorted/numbers
import ./src/block {
  BlockId, Contents, Span, View, is_rising, max_lanes, min_block_size, narrow_capacity,
}
import ./src/blocks { Blocks, fits_in_block }
import ./src/prefix { largest }
import ./src/prefix_table { PrefixTable }
import ./src/rows { Rows, item }
import ./src/trie { Trie, are_ends, divided, is_cut }

// The largest integer is a block's padding, so `has_largest` stores that key. A block is empty only
// if it's the only one.
pub type PredecessorSet { pub readonly size: Size, core: Core, has_largest: Bool }
  claim @core.is_valid() and @size == @core.keys.size() + Int(@has_largest)

// The other keys. It's a type of its own, so that its methods can break the set's rules partway
// through a change. Only claims use `keys`, which is what the blocks should hold.
type Core { blocks: Blocks, trie: Trie, keys: ProofOnly<SpecSet<u64>> = proof_only(SpecSet<u64>()) }

// Returns the stored keys, for claims.
pub spec fn PredecessorSet.keys(self) -> SpecSet<u64> {
  claim result.size() == @size

  if @has_largest { @core.keys.with_key(largest) } else { @core.keys }
}

// Whether `answer` is the largest of these keys that's at most `query`, or none if there isn't one.
pub spec fn is_floor(keys: SpecSet<u64>, query: Int, answer: u64?) -> Bool {
  floor = answer else return every key: u64 { not (keys.has(key) and key <= query) }
  keys.has(floor)
    and floor <= query
    and every key: u64 { not (keys.has(key) and floor < key <= query) }
}

// The same, for the smallest that's at least `query`.
pub spec fn is_ceiling(keys: SpecSet<u64>, query: Int, answer: u64?) -> Bool {
  ceiling = answer else return every key: u64 { not (keys.has(key) and query <= key) }
  keys.has(ceiling)
    and query <= ceiling
    and every key: u64 { not (keys.has(key) and query <= key < ceiling) }
}

// Returns an empty set. The seed varies the hash function, and never changes an answer. Pass a
// random one if someone might choose keys that collide, to slow you down.
pub fn PredecessorSet.new(seed: u64 = 0) -> PredecessorSet {
  claim result.keys().is_empty()
  claim terminates

  var blocks = Blocks.new()
  span = Span { low: 0, high: largest }
  id = blocks.put(Contents { keys: [], span, before: none, after: none }, none)
  core = Core { blocks, trie: Trie.new(id, seed) }
  prove core.is_mapped(divided)
  prove core.is_valid()
  PredecessorSet { size: 0, core, has_largest: false }
}

// Returns a set of these keys, which may be in any order and may repeat.
pub fn PredecessorSet.of(keys: [u64], seed: u64 = 0) -> PredecessorSet {
  claim every key: u64 { result.keys().has(key) == keys.has(key) }
  claim terminates

  var set = PredecessorSet.new(seed)
  set.load(keys)
  set
}

pub fn PredecessorSet.is_empty(self) -> Bool {
  claim result == @keys().is_empty()
  claim terminates
  claim never panics

  @size == 0
}

pub fn PredecessorSet.has(self, key: u64) -> Bool {
  claim result == @keys().has(key)
  claim terminates
  claim never panics except ["deep recursion"]

  @ceiling(key) == key
}

// Returns the smallest key.
pub fn PredecessorSet.first(self) -> u64? {
  claim is_ceiling(@keys(), 0, result)
  claim terminates
  claim never panics

  proof has_block(@core, 0)
  @core.blocks.first(@core.trie.ends.first) else @largest_key()
}

// Returns the largest key.
pub simd fn PredecessorSet.last(self) -> u64? {
  claim is_floor(@keys(), largest, result)
  claim terminates
  claim never panics

  proof has_block(@core, largest)
  @largest_key() else @core.blocks.last(@core.trie.ends.last)
}

fn PredecessorSet.largest_key(self) -> u64? {
  if @has_largest { largest } else { none }
}

// Returns the largest key that's at most `query`.
pub simd fn PredecessorSet.floor(self, query: u64) -> u64? {
  claim is_floor(@keys(), query, result)
  claim Trie.find.calls.size <= 2
  claim PrefixTable.get_if_home.calls.size <= 3 and PrefixTable.get.calls.size <= 10
  claim terminates
  claim never panics except ["deep recursion"]

  simd512.enable()
  proof has_block(@core, query)
  key = @core.blocks.floor(@core.trie.probe(query), query) else return @search(query, :below)
  key
}

// Returns the smallest key that's at least `query`.
pub simd fn PredecessorSet.ceiling(self, query: u64) -> u64? {
  claim is_ceiling(@keys(), query, result)
  claim Trie.find.calls.size <= 2
  claim PrefixTable.get_if_home.calls.size <= 3 and PrefixTable.get.calls.size <= 10
  claim terminates
  claim never panics except ["deep recursion"]

  simd512.enable()
  proof has_block(@core, query)
  key = @core.blocks.ceiling(@core.trie.probe(query), query) else return @search(query, :above)
  key
}

// Returns the largest key that's less than `query`.
pub fn PredecessorSet.predecessor(self, query: u64) -> u64? {
  claim is_floor(@keys(), query - 1, result)
  claim terminates
  claim never panics except ["deep recursion"]

  @floor(try query.checked_sub(1))
}

// Returns the smallest key that's greater than `query`.
pub fn PredecessorSet.successor(self, query: u64) -> u64? {
  claim is_ceiling(@keys(), query + 1, result)
  claim terminates
  claim never panics except ["deep recursion"]

  @ceiling(try query.checked_add(1))
}

// Adds a key. Returns false if it was already there.
pub simd fn PredecessorSet.insert(edit self, key: u64) -> ignorable Bool {
  claim result == not (old self).keys().has(key)
  claim @keys() == (old self).keys().with_key(key)
  claim terminates

  simd512.enable()
  spec was = @core
  proof has_block(was, key)
  proof block_answers(was.view_at(key), was.keys, key)
  id = @core.trie.probe(key)
  if not @core.blocks.insert_if_simple(id, key, @core.trie.ends) {
    proof simple_change_is_valid(was, @core, id, key, false)
    return @insert_any(key)
  }

  @core.keys = proof_only(was.keys.with_key(key))
  proof simple_change_is_valid(was, @core, id, key, true)
  @size += 1
  true
}

// Removes a key. Returns false if it wasn't there.
pub simd fn PredecessorSet.remove(edit self, key: u64) -> ignorable Bool {
  claim result == (old self).keys().has(key)
  claim @keys() == (old self).keys().without(key)
  claim terminates

  simd512.enable()
  spec was = @core
  id = @core.trie.probe(key)
  if not @core.blocks.remove_if_simple(id, key, @core.trie.ends) {
    proof simple_change_is_valid(was, @core, id, key, false)
    return @remove_any(key)
  }

  @core.keys = proof_only(was.keys.without(key))
  proof simple_change_is_valid(was, @core, id, key, true)
  @size -= 1
  true
}

type Side = below | above

// Returns the floor or the ceiling of any query. Being recursive keeps this from being inlined,
// which would make the common queries a third slower.
simd fn PredecessorSet.search(self, query: u64, side: Side) -> u64? {
  // A block always answers a query that's at the far end of its span.
  spec view = @core.view_at(query)
  spec may_go_on = query != if side is :below { view.high } else { view.low }

  decreases Int(may_go_on)
  claim Trie.find.calls.size <= 1 + Int(may_go_on)
  claim PrefixTable.get_if_home.calls.size <= 1 + Int(may_go_on)
  claim PrefixTable.get.calls.size <= 5 + 5 * Int(may_go_on)
  claim if side is :below {
    is_floor(@keys(), query, result)
  } else {
    is_ceiling(@keys(), query, result)
  }

  claim terminates

  simd512.enable()
  proof has_block(@core, query)
  proof block_answers(@core.view_at(query), @core.keys, query)
  proof has_extremes(@core.view_at(query), @core.keys)
  if query == largest and @has_largest { return largest }
  proof has_neighbors(@core, @core.trie.owner(query))
  id = @core.trie.find(query)
  match side {
    :below => {
      if @core.blocks.floor(id, query) is some(key) { return key }
      if @core.blocks.last(id) is some(last) and last <= query { return last }

      // allow(deep-input): it goes at most one call deeper, as the claim on its calls shows.
      @search(try @core.blocks.span(id).low.checked_sub(1), side)
    }
    :above => {
      if @core.blocks.ceiling(id, query) is some(key) { return key }
      if @core.blocks.first(id) is some(first) and first >= query { return first }
      next = @core.blocks.span(id).high.checked_add(1) else return @largest_key()
      @search(next, side)
    }
  }
}

simd fn PredecessorSet.insert_any(edit self, key: u64) -> Bool {
  claim result == not (old self).keys().has(key)
  claim @keys() == (old self).keys().with_key(key)

  simd512.enable()
  if key == largest { return @set_has_largest(true) }
  proof has_block(@core, key)
  id = @core.trie.find(key)
  if @core.blocks.ceiling(id, key) == key { return false }
  _ = @insert_into(id, key)
  true
}

// Adds a new key to its block. If that had to be packed again, this returns the span that it had.
inline fn PredecessorSet.insert_into(edit self, id: BlockId, key: u64) -> Span? {
  spec was = old @core

  proved require key != largest, id == was.trie.owner(key), not was.keys.has(key)
  claim @core.keys == was.keys.with_key(key) and @has_largest == old @has_largest
  claim if result is some(span) {
    @core.has_repacked(was, id, span)
      and span.low == was.blocks.view(id).low
      and span.high == was.blocks.view(id).high
  } else {
    @core.has_spans_of(was)
  }

  proof has_block(was, key)
  @core.keys = proof_only(was.keys.with_key(key))
  proof begins_change_of(was, @core, id, key)
  proof has_extremes(was.blocks.view(id), was.keys)
  if @core.blocks.first(id) is some(first) and key < first { @core.announce_first(id, key) }
  if @core.blocks.last(id) is some(last) and key > last { @core.announce_last(id, key) }
  prove @core.is_announced(id)
  @size += 1
  if not @core.blocks.has_room_for(id, key) { return @core.repack_with(id, key) }

  spec announced = @core
  @core.blocks.insert(id, key)
  proof keeps_announced(announced, @core, id)
  proof ends_change(@core, id)
  none
}

simd fn PredecessorSet.remove_any(edit self, key: u64) -> Bool {
  claim result == (old self).keys().has(key)
  claim @keys() == (old self).keys().without(key)

  simd512.enable()
  if key == largest { return @set_has_largest(false) }
  proof has_block(@core, key)
  id = @core.trie.find(key)
  if @core.blocks.ceiling(id, key) != key { return false }
  _ = @remove_from(id, key)
  true
}

// Removes a key from its block. If that had to be merged, this says how.
inline fn PredecessorSet.remove_from(edit self, id: BlockId, key: u64) -> Merger? {
  spec was = old @core

  proved require id == was.trie.owner(key), was.keys.has(key)
  claim @core.keys == was.keys.without(key) and @has_largest == old @has_largest
  claim if result is some(merger) {
    @core.has_merged(was, merger)
      and was.is_pair(merger)
      and (merger.lower_id == id or merger.upper_id == id)
  } else {
    @core.has_spans_of(was)
  }

  proof has_block(was, key)
  @core.blocks.remove(id, key)
  @core.keys = proof_only(was.keys.without(key))
  proof begins_change_of(was, @core, id, key)
  proof has_extremes(@core.blocks.view(id), @core.keys)
  if @core.blocks.first(id) is some(first) and key < first { @core.announce_first(id, first) }
  if @core.blocks.last(id) is some(last) and key > last { @core.announce_last(id, last) }
  prove @core.is_announced(id)
  proof is_sole_or_not(@core, id)
  proof if is_large_enough(@core.blocks.view(id)) { ends_change(@core, id) }
  @size -= 1
  if not @core.blocks.is_too_small(id) or @core.blocks.count() <= 1 { return none }

  spec announced = @core
  merger = @core.refill(id)
  proof keeps_pair(was, announced, id, merger)
  merger
}

// Returns whether that was a change.
fn PredecessorSet.set_has_largest(edit self, has_largest: Bool) -> Bool {
  claim result == (has_largest != old @has_largest) and @has_largest == has_largest
  claim identical(@core, old @core)

  if @has_largest == has_largest { return false }
  @has_largest = has_largest
  if has_largest { @size += 1 } else { @size -= 1 }
  true
}
