// How a set's blocks and trie have to fit together, and what follows for a query.

part of yfast

// Whether a block's span is one of the trie's, and the trie gives its keys to that block.
spec fn Core.is_placed(self, id: BlockId) -> Bool {
  view = @blocks.view(id)
  is_span(@trie.representatives, view.low, view.high) and every key: u64 {
    if view.covers(key) { @trie.owner(key) == id }
  }
}

spec fn is_span(representatives: SpecSet<u64>, low: u64, high: u64) -> Bool {
  are_ends(representatives, low, high) and not is_cut(representatives, low, high)
}

// Whether the trie and the blocks agree on which keys belong where. The keys that belong to `spare`
// are being packed again, so what that block holds is out of date.
spec fn Core.is_mapped(self, spare: BlockId) -> Bool {
  opaque

  @trie.is_valid()
    and not @keys.has(largest)
    and (every key: u64 {
      @trie.owner(key) == spare
        or (@blocks.has(@trie.owner(key)) and @blocks.view(@trie.owner(key)).covers(key))
    })
    and every id: BlockId {
      if @blocks.has(id) and id != spare { @is_placed(id) }
    }
}

// Whether a block has just the keys that are in its span.
spec fn has_its_keys(view: View, keys: SpecSet<u64>) -> Bool {
  opaque

  every key: u64 { view.keys.has(key) == (view.covers(key) and keys.has(key)) }
}

// A block whose span has every key is the only one.
spec fn is_large_enough(view: View) -> Bool {
  view.keys.size >= min_block_size or (view.low == 0 and view.high == largest)
}

// A fence may be left out, since a query then looks in the neighbor.
spec fn is_before_right(view: View, keys: SpecSet<u64>) -> Bool {
  view.before is none or is_floor(keys, view.low - 1, view.before)
}

spec fn is_after_right(view: View, keys: SpecSet<u64>) -> Bool {
  view.after is none or is_ceiling(keys, view.high + 1, view.after)
}

spec fn is_right(view: View, keys: SpecSet<u64>) -> Bool {
  has_its_keys(view, keys)
    and is_large_enough(view)
    and is_before_right(view, keys)
    and is_after_right(view, keys)
}

spec fn Core.is_valid_except(self, spare: BlockId) -> Bool {
  opaque

  @is_mapped(spare) and every id: BlockId {
    if @blocks.has(id) and id != spare { is_right(@blocks.view(id), @keys) }
  }
}

// No block has the id `divided`.
spec fn Core.is_valid(self) -> Bool { @is_valid_except(divided) }

spec fn Core.view_at(self, key: u64) -> View { @blocks.view(@trie.owner(key)) }

// What the rules say of the block that a key belongs to.
proof fn has_place(core: Core, key: u64) {
  require core.is_mapped(divided)
  claim core.trie.is_valid() and not core.keys.has(largest)
  claim core.blocks.has(core.trie.owner(key))
    and core.view_at(key).covers(key)
    and core.is_placed(core.trie.owner(key))
}

proof fn has_block(core: Core, key: u64) {
  require core.is_valid()
  claim core.is_mapped(divided) and core.trie.is_valid() and not core.keys.has(largest)
  claim core.blocks.has(core.trie.owner(key))
    and core.view_at(key).covers(key)
    and core.is_placed(core.trie.owner(key))
  claim is_right(core.view_at(key), core.keys) and core.view_at(key).encloses(key)
  claim core.view_at(key).keys.has(key) == core.keys.has(key)

  has_place(core, key)
}

// Each span starts where the one before it ends.
proof fn has_neighbors(core: Core, id: BlockId) {
  spec view = core.blocks.view(id)

  require core.is_mapped(divided), core.blocks.has(id)

  claim core.is_placed(id) and id != divided
  claim view.low == 0
    or (core.blocks.has(core.trie.owner(view.low - 1))
      and core.view_at(view.low - 1).high == view.low - 1)
  claim view.high == largest
    or (core.blocks.has(core.trie.owner(view.high + 1))
      and core.view_at(view.high + 1).low == view.high + 1)
}

// A block's first and last keys are the set's nearest to the ends of its span.
proof fn has_extremes(view: View, keys: SpecSet<u64>) {
  require has_its_keys(view, keys), is_rising(view.keys)
  claim if view.keys.first() is some(first) {
    is_ceiling(keys, view.low, first) and view.covers(first) and view.keys.has(first)
  }

  claim if view.keys.last() is some(last) {
    is_floor(keys, view.high, last) and view.covers(last) and view.keys.has(last)
  }

  claim if view.keys.is_empty() {
    every key: u64 { not (view.covers(key) and keys.has(key)) }
  }
}

// The nearest of a block's keys and fences is the set's nearest key.
proof fn block_answers(view: View, keys: SpecSet<u64>, query: u64) {
  require is_right(view, keys), view.covers(query)
  claim every key: u64 {
    if view.has_floor(query, key) { is_floor(keys, query, key) }
  }

  claim every key: u64 {
    if view.has_ceiling(query, key) { is_ceiling(keys, query, key) }
  }

  claim every key: u64 { view.keys.has(key) == (view.covers(key) and keys.has(key)) }
}
