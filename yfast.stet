// A sorted set of 64-bit integers that finds the nearest key on either side of a query.
//
// It's a y-fast trie. The keys are kept in small sorted blocks, and a few probes of a hash table
// find the block for any query, however many keys there are. Usually the first probe does.

pub module

part walks

import ./src/block { Block, BlockId, Span, is_rising, max_block_size }
import ./src/dense_list { DenseList }
import ./src/prefix
import ./src/trie { Trie }

// A block with fewer keys than this is merged with a neighbor, if it has one.
const min_block_size = max_block_size / 4

// A merged block with more keys than this is split again, so that it has room to grow.
const max_merged_size = max_block_size * 3 / 4

// A block is empty only if the whole set is.
pub type PredecessorSet {
  pub readonly size: Size,
  blocks: DenseList<Block>,
  last_id: BlockId,
  trie: Trie,
}

// Returns an empty set. The seed varies the hash function, and never changes an answer. Pass a
// random one if someone might choose keys that collide, to slow you down.
pub fn PredecessorSet.new(seed: u64 = 0) -> PredecessorSet {
  block = Block.new(Span { low: 0, high: u64.max_value() })
  PredecessorSet { size: 0, blocks: DenseList.of(block), last_id: 0, trie: Trie.new(0, seed) }
}

// Returns a set of these keys, which may be in any order and may repeat.
pub fn PredecessorSet.of(keys: [u64], seed: u64 = 0) -> PredecessorSet {
  var set = PredecessorSet.new(seed)
  for key in keys { set.insert(key) }
  set
}

pub fn PredecessorSet.is_empty(self) -> Bool { @size == 0 }

pub fn PredecessorSet.has(self, key: u64) -> Bool {
  block = @blocks.at(@trie.find(key))
  block.has_at(block.rank(key), key)
}

// Returns the smallest key.
pub fn PredecessorSet.first(self) -> u64? { @ceiling(0) }

// Returns the largest key.
pub fn PredecessorSet.last(self) -> u64? { @floor(u64.max_value()) }

// Returns the largest key that's at most `query`.
pub fn PredecessorSet.floor(self, query: u64) -> u64? {
  block = @blocks.at(@trie.find(query))
  at = block.rank(query)
  if block.has_at(at, query) { query } else { @key_before(block, at) }
}

// Returns the smallest key that's at least `query`.
pub fn PredecessorSet.ceiling(self, query: u64) -> u64? {
  block = @blocks.at(@trie.find(query))
  at = block.rank(query)
  if at < block.size { return block.keys()[at] }
  @blocks.at(try block.next).keys()[0]
}

// Returns the largest key that's less than `query`.
pub fn PredecessorSet.predecessor(self, query: u64) -> u64? {
  block = @blocks.at(@trie.find(query))
  @key_before(block, block.rank(query))
}

// Returns the smallest key that's greater than `query`.
pub fn PredecessorSet.successor(self, query: u64) -> u64? { @ceiling(try query.checked_add(1)) }

// Adds a key. Returns false if it was already there.
pub fn PredecessorSet.insert(edit self, key: u64) -> ignorable Bool {
  // Keys such as timestamps mostly arrive in order, and those don't need the trie.
  id = if key >= @blocks.at(@last_id).span.low { @last_id } else { @trie.find(key) }
  edit block = @blocks.at(id)
  at = block.rank(key)
  if block.has_at(at, key) { return false }

  if block.size < max_block_size {
    block.insert(at, key)
  } else {
    var keys = copy block.keys()
    keys.insert(at, key)
    @split(id, keys)
  }

  @size += 1
  true
}

// Removes a key. Returns false if it wasn't there.
pub fn PredecessorSet.remove(edit self, key: u64) -> ignorable Bool {
  id = @trie.find(key)
  edit block = @blocks.at(id)
  at = block.rank(key)
  if not block.has_at(at, key) { return false }

  block.remove(at)
  if block.size < min_block_size { @refill(id) }
  @size -= 1
  true
}

// Returns the key before a position in a block, which may be in the block before.
inline fn PredecessorSet.key_before(self, block: Block, at: Int) -> u64? {
  if at > 0 { return block.keys()[at - 1] }
  keys = @blocks.at(try block.previous).keys()
  keys[keys.size - 1]
}

// Shares `keys` between a block and a new one after it. They replace the keys that it had.
fn PredecessorSet.split(edit self, id: BlockId, keys: [u64]) {
  representative = choose_representative(keys)
  cut = keys.partition_point(key => key < representative)

  edit lower = @blocks.at(id)
  span = Span { low: representative, high: lower.span.high }
  var upper = Block.new(span)
  upper.previous = id
  upper.next = lower.next
  upper.set_keys(keys[cut..])
  lower.set_keys(keys[..cut])
  lower.span.high = representative - 1

  upper_id = @blocks.push(upper)
  @link_neighbors(upper_id)
  @trie.add_representative(span.low)
  @trie.assign(span, upper_id)
  @trie.adapt()
}

// Returns a number that leaves at least 3/8 of these sorted keys on each side. It's as round as can
// be, since the trie doesn't file a representative's trailing zeros.
fn choose_representative(keys: [u64]) -> u64 {
  require keys.size > max_merged_size

  // Neither side is left under the size limit.
  claim if is_rising(keys) {
    keys[min_block_size - 1] < result <= keys[keys.size - min_block_size]
  }

  margin = keys.size * 3 / 8
  prefix.roundest_between(keys[margin - 1], keys[keys.size - margin])
}

// Brings a block that's too small back within its limits, with the keys of a neighbor.
fn PredecessorSet.refill(edit self, id: BlockId) {
  lower_id = @blocks.at(id).previous else id
  upper_id = @blocks.at(lower_id).next else return
  keys = @blocks.at(lower_id).keys() + @blocks.at(upper_id).keys()

  merged_id = @join_spans(lower_id, upper_id)
  if keys.size <= max_merged_size {
    @blocks.at(merged_id).set_keys(keys)
    @trie.adapt()
  } else {
    @split(merged_id, keys)
  }
}

// Gives the upper block's span to the lower one, and discards the upper block with its keys.
// Returns the lower block's id, which may have changed.
fn PredecessorSet.join_spans(edit self, lower_id: BlockId, upper_id: BlockId) -> BlockId {
  (upper_span, next) = (@blocks.at(upper_id).span, @blocks.at(upper_id).next)
  edit lower = @blocks.at(lower_id)
  lower.span.high = upper_span.high
  lower.next = next
  @trie.assign(upper_span, lower_id)
  @trie.remove_representative(upper_span.low, lower.span)
  @link_neighbors(lower_id)

  if @blocks.swap_remove(upper_id) {
    // Another block has taken over the discarded one's id.
    @link_neighbors(upper_id)
    @trie.assign(@blocks.at(upper_id).span, upper_id)
  }

  if lower_id < @blocks.size() { lower_id } else { upper_id }
}

// Makes a block's two neighbors refer to it, and notes if it's the last block.
fn PredecessorSet.link_neighbors(edit self, id: BlockId) {
  (previous, next) = (@blocks.at(id).previous, @blocks.at(id).next)
  if previous is some(other) { @blocks.at(other).next = id }
  if next is some(other) { @blocks.at(other).previous = id } else { @last_id = id }
}
