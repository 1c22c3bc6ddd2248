// Says where a set keeps a key, so that a map can keep the value in the same place.
//
// These aren't generic or `inline`, since an importer's release proves the indexes in generic code
// again for each type of value, with all that's inlined there.

part of yfast

// A block, and a position among its keys.
data Place { id: BlockId, at: Size }

// Returns where a key is or would go, and whether it's there. The largest integer never is.
simd fn PredecessorSet.locate(self, key: u64) -> (Place, Bool) {
  spec keys = @core.view_at(key).keys

  claim result.0.id == @core.trie.owner(key) and is_rank(keys, key, result.0.at)
  claim result.1 == @core.keys.has(key) and result.1 == (keys.get(result.0.at) == key)
  claim Trie.find.calls.size == 1
  claim never panics

  simd512.enable()
  proof has_block(@core, key)
  id = @core.trie.find(key)
  (Place { id, at: @core.blocks.rank(id, key) }, @core.blocks.ceiling(id, key) == key)
}

// Returns the floor and its place, if the first probe finds the block that has it.
simd fn PredecessorSet.probe_floor(self, query: u64) -> (u64, Place)? {
  claim if result is some((key, place)) { is_floor(@keys(), query, key) and @has_at(place, key) }
  claim Trie.find never called
  claim never panics

  simd512.enable()
  id = @core.trie.probe(query)
  if id == divided or query == largest { return none }
  at = try Size.of(@core.blocks.rank(id, query + 1) - 1)
  proof has_floor_at(self, query, at)
  (try @core.blocks.key_at(id, at), Place { id, at })
}

// The same, for the ceiling.
simd fn PredecessorSet.probe_ceiling(self, query: u64) -> (u64, Place)? {
  claim if result is some((key, place)) { is_ceiling(@keys(), query, key) and @has_at(place, key) }
  claim Trie.find never called
  claim never panics

  simd512.enable()
  id = @core.trie.probe(query)
  if id == divided { return none }
  at = @core.blocks.rank(id, query)
  key = try @core.blocks.key_at(id, at)
  proof has_ceiling_at(self, query, at)
  (key, Place { id, at })
}

// A block, its number of keys and its representative.
data Extent { id: BlockId, size: Size, low: u64 }

simd fn PredecessorSet.block_at(self, key: u64) -> Extent {
  spec view = @core.view_at(key)

  claim result.id == @core.trie.owner(key)
  claim result.size == view.keys.size and result.low == view.low
  claim never panics

  simd512.enable()
  id = @core.trie.find(key)
  Extent { id, size: @core.blocks.size(id), low: @core.blocks.span(id).low }
}
