// A small sorted run of keys, stored inline, and its links to the runs on either side.

// Blocks of 128 keys were up to a third slower to search once a set outgrew the cache.
pub const max_block_size = 64

const keys_per_cache_line = 8

// Fills the places past a block's last key, so that a search needn't look at the size. It's also a
// valid key, which does no harm, because a search only counts the keys that are below its target.
const padding: u64 = 0xffff_ffff_ffff_ffff

pub type Count = Int where 0 <= it <= max_block_size
pub type BlockId = u32

// The keys from `low` to `high`. It includes both, so that it can end at the largest key.
pub data Span { low: u64, high: u64 } where low <= high

// A block's keys are all in `span`, and the span's lowest key is its representative. The other
// fields share one cache line, so a block takes nine. Wrapping it in a record would add a tenth.
pub type Block {
  pub span: Span,
  pub previous: BlockId?,
  pub next: BlockId?,
  pub readonly size: Count,
  places: [u64; max_block_size],
}

// Returns a block with no keys and no neighbors.
pub fn Block.new(span: Span) -> Block {
  claim result.size == 0 and result.is_in_order()

  Block { span, previous: none, next: none, size: 0, places: [padding; max_block_size] }
}

pub fn Block.keys(self) -> [u64] { @places[..@size] }

// Returns how many keys are less than `key`, which is also where it is or would go.
pub inline fn Block.rank(self, key: u64) -> Count {
  claim if @is_in_order() {
    result <= @size and every at, other in @keys() { (other < key) == (at < result) }
  }

  // The whole block is requested at once. Otherwise each step would wait for its own cache miss.
  for line in 0..max_block_size / keys_per_cache_line {
    @places.prefetch(line * keys_per_cache_line)
  }

  @places.partition_point(other => other < key)
}

pub fn Block.has_at(self, at: Count, key: u64) -> Bool {
  claim if @is_in_order() and at == @rank(key) { result == @keys().has(key) }

  at < @size and @places[at] == key
}

// `at` has to be the key's rank, for the block to stay sorted.
pub fn Block.insert(edit self, at: Count, key: u64) {
  require at <= @size < max_block_size
  claim @keys() == (old self).keys()[..at] + [key] + (old self).keys()[at..]
  claim if (old self).is_in_order()
      and at == (old self).rank(key)
      and not (old self).has_at(at, key) {
    @is_in_order()
  }

  @places.copy_items(at, at + 1, @size - at)
  @places[at] = key
  @size += 1
}

pub fn Block.remove(edit self, at: Count) {
  require at < @size
  claim @keys() == (old self).keys()[..at] + (old self).keys()[at + 1..]
  claim if (old self).is_in_order() { @is_in_order() }

  @places.copy_items(at + 1, at, @size - at - 1)
  @size -= 1
  @places[@size] = padding
}

// Replaces the block's keys with these, which have to be sorted.
pub fn Block.set_keys(edit self, keys: [u64]) {
  require keys.size <= max_block_size
  claim @keys() == keys
  claim if is_rising(keys) { @is_in_order() }

  @places[..keys.size].copy_from(keys)
  @places[keys.size..].fill(padding)
  @size = keys.size
}

pub spec fn is_rising(keys: [u64]) -> Bool {
  every later in 0..keys.size {
    every earlier in 0..later { keys[earlier] < keys[later] }
  }
}

// Whether the keys are sorted with no repeats, and only padding follows them.
pub spec fn Block.is_in_order(self) -> Bool {
  is_rising(@keys()) and every at in @size..max_block_size { @places[at] == padding }
}
