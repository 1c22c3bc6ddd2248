// A sorted set of 64-bit integers that finds the nearest key on either side of a query.
//
// It's a y-fast trie. The keys are kept in small sorted blocks, and four probes of a hash table
// find the block for any query, however many keys there are.

pub module

part walks

import ./src/block { Block }
import ./src/dense_list { DenseList }
import ./src/prefix
import ./src/trie { BlockId, Span, Trie }

// A block with fewer keys than this is merged with a neighbor, if it has one.
const min_block_size = block.max_size / 4

// A merged block with more keys than this is split again, so that it has room to grow.
const max_merged_size = block.max_size * 3 / 4

// A block and its place among the others. Its keys are all in `span`, and the span's lowest key is
// its representative. A block is empty only if the whole set is.
type Leaf { span: Span, previous: BlockId?, next: BlockId?, block: Block }

pub type PredecessorSet { pub readonly size: Size, leaves: DenseList<Leaf>, trie: Trie }

// Returns an empty set. The seed varies the hash function, and never changes an answer. Pass a
// random one if someone might choose keys that collide, to slow you down.
pub fn PredecessorSet.new(seed: u64 = 0) -> PredecessorSet {
  everything = Span { low: 0, high: u64.max_value() }
  leaf = Leaf { span: everything, previous: none, next: none, block: Block.new() }
  PredecessorSet { size: 0, leaves: DenseList.of(leaf), trie: Trie.new(0, seed) }
}

// Returns a set of these keys, which may be in any order and may repeat.
pub fn PredecessorSet.of(keys: [u64], seed: u64 = 0) -> PredecessorSet {
  var set = PredecessorSet.new(seed)
  for key in keys { set.insert(key) }
  set
}

pub fn PredecessorSet.is_empty(self) -> Bool { @size == 0 }

pub fn PredecessorSet.has(self, key: u64) -> Bool {
  leaf = @leaves.at(@trie.find(key))
  leaf.block.has_at(leaf.block.rank(key), key)
}

// Returns the smallest key.
pub fn PredecessorSet.first(self) -> u64? { @ceiling(0) }

// Returns the largest key.
pub fn PredecessorSet.last(self) -> u64? { @floor(u64.max_value()) }

// Returns the largest key that's at most `query`.
pub fn PredecessorSet.floor(self, query: u64) -> u64? {
  leaf = @leaves.at(@trie.find(query))
  at = leaf.block.rank(query)
  if leaf.block.has_at(at, query) { query } else { @key_before(leaf, at) }
}

// Returns the smallest key that's at least `query`.
pub fn PredecessorSet.ceiling(self, query: u64) -> u64? {
  leaf = @leaves.at(@trie.find(query))
  at = leaf.block.rank(query)
  if at < leaf.block.size { return leaf.block.keys()[at] }
  @leaves.at(try leaf.next).block.keys()[0]
}

// Returns the largest key that's less than `query`.
pub fn PredecessorSet.predecessor(self, query: u64) -> u64? {
  leaf = @leaves.at(@trie.find(query))
  @key_before(leaf, leaf.block.rank(query))
}

// Returns the smallest key that's greater than `query`.
pub fn PredecessorSet.successor(self, query: u64) -> u64? { @ceiling(try query.checked_add(1)) }

// Adds a key. Returns false if it was already there.
pub fn PredecessorSet.insert(edit self, key: u64) -> ignorable Bool {
  id = @trie.find(key)
  edit leaf = @leaves.at(id)
  at = leaf.block.rank(key)
  if leaf.block.has_at(at, key) { return false }

  if leaf.block.size < block.max_size {
    leaf.block.insert(at, key)
  } else {
    var keys = copy leaf.block.keys()
    keys.insert(at, key)
    @split(id, keys)
  }

  @size += 1
  true
}

// Removes a key. Returns false if it wasn't there.
pub fn PredecessorSet.remove(edit self, key: u64) -> ignorable Bool {
  id = @trie.find(key)
  edit leaf = @leaves.at(id)
  at = leaf.block.rank(key)
  if not leaf.block.has_at(at, key) { return false }

  leaf.block.remove(at)
  if leaf.block.size < min_block_size { @refill(id) }
  @size -= 1
  true
}

// Returns the key before a position in a block, which may be in the block before.
inline fn PredecessorSet.key_before(self, leaf: Leaf, at: Int) -> u64? {
  if at > 0 { return leaf.block.keys()[at - 1] }
  keys = @leaves.at(try leaf.previous).block.keys()
  keys[keys.size - 1]
}

// Shares `keys` between a block and a new one after it. They replace the keys that it had.
fn PredecessorSet.split(edit self, id: BlockId, keys: [u64]) {
  representative = choose_representative(keys)
  cut = keys.partition_point(key => key < representative)

  edit lower = @leaves.at(id)
  span = Span { low: representative, high: lower.span.high }
  var upper = Leaf { span, previous: id, next: lower.next, block: Block.new() }
  upper.block.set_keys(keys[cut..])
  lower.block.set_keys(keys[..cut])
  lower.span.high = representative - 1

  upper_id = @leaves.push(upper)
  @link_neighbors(upper_id)
  @trie.split(span, upper_id)
}

// Returns a number that leaves at least 3/8 of these sorted keys on each side. It's as round as can
// be, since the trie doesn't file a representative's trailing zeros.
fn choose_representative(keys: [u64]) -> u64 {
  margin = keys.size * 3 / 8
  prefix.roundest_between(keys[margin - 1], keys[keys.size - margin])
}

// Brings a block that's too small back within its limits, with the keys of a neighbor.
fn PredecessorSet.refill(edit self, id: BlockId) {
  lower_id = @leaves.at(id).previous else id
  upper_id = @leaves.at(lower_id).next else return
  keys = @leaves.at(lower_id).block.keys() + @leaves.at(upper_id).block.keys()

  merged_id = @join_spans(lower_id, upper_id)
  if keys.size <= max_merged_size {
    @leaves.at(merged_id).block.set_keys(keys)
  } else {
    @split(merged_id, keys)
  }
}

// Gives the upper block's span to the lower one, and discards the upper block with its keys.
// Returns the lower block's id, which may have changed.
fn PredecessorSet.join_spans(edit self, lower_id: BlockId, upper_id: BlockId) -> BlockId {
  (upper_span, next) = (@leaves.at(upper_id).span, @leaves.at(upper_id).next)
  edit lower = @leaves.at(lower_id)
  lower.span.high = upper_span.high
  lower.next = next
  @trie.merge(lower.span, upper_span.low, lower_id)
  @link_neighbors(lower_id)

  if @leaves.swap_remove(upper_id) {
    // Another block has taken over the discarded one's id.
    @link_neighbors(upper_id)
    @trie.assign(@leaves.at(upper_id).span, upper_id)
  }

  if lower_id < @leaves.size() { lower_id } else { upper_id }
}

// Makes a block's two neighbors refer to it.
fn PredecessorSet.link_neighbors(edit self, id: BlockId) {
  (previous, next) = (@leaves.at(id).previous, @leaves.at(id).next)
  if previous is some(other) { @leaves.at(other).next = id }
  if next is some(other) { @leaves.at(other).previous = id }
}
