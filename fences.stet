// Keeps each block's copies of its neighbors' nearest keys up to date.

part of yfast

// Returns the last key of the block before this one.
inline fn Core.key_before(self, id: BlockId) -> u64? {
  spec low = @blocks.view(id).low

  proved require @is_mapped(divided), @blocks.has(id), @can_look_before(id)
  claim is_floor(@keys, low - 1, result)
  claim if result is some(key) {
    @view_at(low - 1).keys.has(key) and @trie.owner(key) == @trie.owner(low - 1)
  } else {
    low == 0
  }

  proof has_neighbors(self, id)
  proof if low > 0 { has_extremes(@view_at(low - 1), @keys) }

  @blocks.before(id) else @blocks.last(@trie.find(try @blocks.span(id).low.checked_sub(1)))
}

// Returns the first key of the block after this one.
inline fn Core.key_after(self, id: BlockId) -> u64? {
  spec high = @blocks.view(id).high

  proved require @is_mapped(divided), @blocks.has(id), @can_look_after(id)
  claim is_ceiling(@keys, high + 1, result)
  claim if result is some(key) {
    @view_at(high + 1).keys.has(key) and @trie.owner(key) == @trie.owner(high + 1)
  } else {
    high == largest
  }

  proof has_neighbors(self, id)
  proof if high < largest {
    has_place(self, high + 1)
    has_extremes(@view_at(high + 1), @keys)
  }

  @blocks.after(id) else @blocks.first(@trie.find(try @blocks.span(id).high.checked_add(1)))
}

// Gives a block's new first key to the block before it, as a fence.
inline fn Core.announce_first(edit self, id: BlockId, key: u64) {
  spec was = old self

  proved require @is_changing(id), is_ceiling(@keys, @blocks.view(id).low, key)
  claim @is_changing(id) and @is_first_known(id) and @blocks.view(id) == was.blocks.view(id)
  claim if was.is_last_known(id) { @is_last_known(id) }
  claim @has_spans_of(was)

  proof knows_neighbors(self, id)

  if @key_before(id) is some(neighbor) {
    @blocks.set_after(@trie.find(neighbor), neighbor, key)
    proof keeps_changing(was, self, id, @trie.owner(neighbor))
  }
}

// Gives a block's new last key to the block after it, as a fence.
inline fn Core.announce_last(edit self, id: BlockId, key: u64) {
  spec was = old self

  proved require @is_changing(id), is_floor(@keys, @blocks.view(id).high, key)
  claim @is_changing(id) and @is_last_known(id) and @blocks.view(id) == was.blocks.view(id)
  claim if was.is_first_known(id) { @is_first_known(id) }
  claim @has_spans_of(was)

  proof knows_neighbors(self, id)

  if @key_after(id) is some(neighbor) {
    @blocks.set_before(@trie.find(neighbor), neighbor, key)
    proof keeps_changing(was, self, id, @trie.owner(neighbor))
  }
}
