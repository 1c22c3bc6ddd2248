// Keeps each block's copies of its neighbors' nearest keys up to date.

part of yfast

// Returns the last key of the block before this one.
inline fn Core.key_before(self, id: BlockId) -> u64? {
  @blocks.before(id) else @blocks.last(@trie.find(try @blocks.span(id).low.checked_sub(1)))
}

// Returns the first key of the block after this one.
inline fn Core.key_after(self, id: BlockId) -> u64? {
  @blocks.after(id) else @blocks.first(@trie.find(try @blocks.span(id).high.checked_add(1)))
}

// Gives a block's new first key to the block before it, as a fence.
inline fn Core.announce_first(edit self, id: BlockId, key: u64) {
  if @key_before(id) is some(neighbor) { @blocks.set_after(@trie.find(neighbor), neighbor, key) }
}

// Gives a block's new last key to the block after it, as a fence.
inline fn Core.announce_last(edit self, id: BlockId, key: u64) {
  if @key_after(id) is some(neighbor) { @blocks.set_before(@trie.find(neighbor), neighbor, key) }
}
