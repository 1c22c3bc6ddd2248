// NOTES.md's rules about the blocks, the table and a map's rows, for every set or map that there
// can be. Those about its answers are claims on its methods.

part of yfast

// No block is over its size limit, and none is under it unless it's the only one.
pub proof fn blocks_keep_their_limits(set: PredecessorSet, id: BlockId) {
  spec blocks = set.core.blocks

  require blocks.has(id)

  claim blocks.view(id).keys.size <= if id < 1 << 31 { 57 } else { 28 }
  claim blocks.view(id).keys.size >= 7 or blocks.count() == 1

  is_sole_or_not(set.core, id)
}

// Whether some block's span starts at this key.
spec fn PredecessorSet.has_representative(self, key: u64) -> Bool {
  any id: BlockId { @core.blocks.has(id) and @core.blocks.view(id).low == key }
}

// The table has the empty prefix, and each of a representative that leaves more than zeros after
// it. It has nothing else.
pub proof fn table_has_just_the_used_prefixes(set: PredecessorSet, code: u64) {
  claim set.core.trie.has_code(code)
    == (code == 1 or any key: u64 {
      set.has_representative(key) and set.core.trie.is_used_by(code, key)
    })

  trie.has_just_used_codes(set.core.trie, code)
  prove every key: u64 {
    set.core.trie.representatives.has(key) == set.has_representative(key)
  } by {
    has_block(set.core, key)
  }
}

// Each value that a map holds is the one that a stored key has now, so none outlasts its removal or
// replacement.
pub proof fn map_holds_no_old_value<V: Owned>(map: PredecessorMap<V>, id: BlockId, at: Int) {
  spec keys = map.set.core.blocks.view(id).keys

  claim (map.largest_value is not none) == map.keys().has(largest)
  claim if 0 <= at < map.rows.row(id).size {
    at < keys.size
      and map.keys().has(keys[at])
      and identical(map.value_of(keys[at]), some(map.rows.row(id)[at]))
  }

  if 0 <= at < map.rows.row(id).size { has_entry(map.set.core, map.rows, id, at) }
}
