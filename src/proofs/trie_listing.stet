// Why a review lists every span.

part of trie

// Whether this lists the spans of the keys below `end`.
spec fn Listing.lists(self, trie: Trie, end: Int) -> Bool {
  @blocks.size == @representatives.size
    and (every later, key in @representatives {
      key < end
        and @blocks[later] == trie.owner(key)
        and every earlier in 0..later { @representatives[earlier] < key }
    })
    and (every key: u64 {
      key >= end or @representatives.has(key) == trie.representatives.has(key)
    })
    and 0 <= end <= 1 << 64
    and @blocks.last() == if end > 0 { some(trie.owner(u64(end - 1))) } else { none }
}

// Keys that no representative comes between have the same block.
proof fn span_has_one_block(trie: Trie, low: u64, key: u64) {
  require trie.is_settled(), low <= key, not is_cut(trie.representatives, low, key)
  decreases key - low
  claim trie.owner(key) == trie.owner(low)

  if low < key { span_has_one_block(trie, low, key - 1) }
}

proof fn cell_is_listed(trie: Trie, was: Listing, listing: Listing, low: u64, high: u64) {
  spec block = trie.owner(low)

  require trie.is_settled(), trie.representatives.has(0), was.lists(trie, low)
  require low <= high, not is_cut(trie.representatives, low, high), trie.owner(high) == block
  require listing.representatives
    == was.representatives + if was.blocks.last() != block { [low] } else { [] }
  require listing.blocks == was.blocks + if was.blocks.last() != block { [block] } else { [] }

  claim listing.lists(trie, high + 1)
}
