// Walks over a range of keys. Only the first block is looked up, and links lead to the rest.

part of yfast

// `keys` is what's left of the current block, and `next_id` is the block to go on to.
pub type Ascending { set: read PredecessorSet, keys: [u64], next_id: BlockId?, high: u64 }
pub type Descending { set: read PredecessorSet, keys: [u64], next_id: BlockId?, low: u64 }

// Walks up through the keys from `low` to `high`, including both. There are none if `low > high`.
pub fn PredecessorSet.range(self, low: u64 = 0, high: u64 = u64.max_value()) -> Ascending {
  leaf = @leaves.at(@trie.find(low))
  Ascending { set: self, keys: leaf.block.keys()[leaf.block.rank(low)..], next_id: leaf.next, high }
}

// Walks down through the same keys as `range(low, high)`.
pub fn PredecessorSet.range_descending(
  self,
  low: u64 = 0,
  high: u64 = u64.max_value(),
) -> Descending {
  leaf = @leaves.at(@trie.find(high))
  at = leaf.block.rank(high)
  end = at + Int(leaf.block.has_at(at, high))
  Descending { set: self, keys: leaf.block.keys()[..end], next_id: leaf.previous, low }
}

pub Ascending is Iterator {
  fn next(edit self) -> u64? {
    if @keys.is_empty() {
      leaf = @set.leaves.at(try @next_id)
      @keys = leaf.block.keys()
      @next_id = leaf.next
    }

    key = @keys[0]
    if key > @high { return none }
    @keys = @keys[1..]
    key
  }
}

pub Descending is Iterator {
  fn next(edit self) -> u64? {
    if @keys.is_empty() {
      leaf = @set.leaves.at(try @next_id)
      @keys = leaf.block.keys()
      @next_id = leaf.previous
    }

    key = @keys[@keys.size - 1]
    if key < @low { return none }
    @keys = @keys[..@keys.size - 1]
    key
  }
}
