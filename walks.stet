// Walks over a range of keys. Only the first block is looked up, and links lead to the rest.

part of yfast

// `keys` is what's left of the current block, and `next_id` is the block to go on to.
pub type Ascending { set: read PredecessorSet, keys: [u64], next_id: BlockId?, high: u64 }
pub type Descending { set: read PredecessorSet, keys: [u64], next_id: BlockId?, low: u64 }

// Walks up through the keys from `low` to `high`, including both. There are none if `low > high`.
pub fn PredecessorSet.range(self, low: u64 = 0, high: u64 = u64.max_value()) -> Ascending {
  block = @blocks.at(@trie.find(low))
  Ascending { set: self, keys: block.keys()[block.rank(low)..], next_id: block.next, high }
}

// Walks down through the same keys as `range(low, high)`.
pub fn PredecessorSet.range_descending(
  self,
  low: u64 = 0,
  high: u64 = u64.max_value(),
) -> Descending {
  block = @blocks.at(@trie.find(high))
  at = block.rank(high)
  end = at + Int(block.has_at(at, high))
  Descending { set: self, keys: block.keys()[..end], next_id: block.previous, low }
}

pub Ascending is Iterator {
  fn next(edit self) -> u64? {
    if @keys.is_empty() {
      block = @set.blocks.at(try @next_id)
      @keys = block.keys()
      @next_id = block.next
    }

    key = @keys[0]
    if key > @high { return none }
    @keys = @keys[1..]
    key
  }
}

pub Descending is Iterator {
  fn next(edit self) -> u64? {
    if @keys.is_empty() {
      block = @set.blocks.at(try @next_id)
      @keys = block.keys()
      @next_id = block.previous
    }

    key = @keys[@keys.size - 1]
    if key < @low { return none }
    @keys = @keys[..@keys.size - 1]
    key
  }
}
