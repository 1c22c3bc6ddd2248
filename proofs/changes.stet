// Why adding or removing a key leaves a set valid.

part of yfast

// Whether all is well, except perhaps for the keys of block `id` and the fences that copy them.
spec fn Core.is_changing(self, id: BlockId) -> Bool {
  opaque

  changed = @blocks.view(id)
  @is_mapped(divided) and @blocks.has(id) and every other: BlockId {
    view = @blocks.view(other)
    if @blocks.has(other) {
      (other == id or (has_its_keys(view, @keys) and is_large_enough(view)))
        and (view.low == changed.high + 1 or is_before_right(view, @keys))
        and (view.high + 1 == changed.low or is_after_right(view, @keys))
    }
  }
}

// Whether the block before this one has the right fence for it.
spec fn Core.is_first_known(self, id: BlockId) -> Bool {
  low = @blocks.view(id).low
  low == 0 or is_after_right(@view_at(low - 1), @keys)
}

// The same, for the block after.
spec fn Core.is_last_known(self, id: BlockId) -> Bool {
  high = @blocks.view(id).high
  high == largest or is_before_right(@view_at(high + 1), @keys)
}

spec fn Core.is_announced(self, id: BlockId) -> Bool {
  @is_changing(id) and @is_first_known(id) and @is_last_known(id)
}

// Whether this is `was`, except perhaps for the keys in one block's span.
spec fn Core.changes_keys_of(self, was: Core, id: BlockId) -> Bool {
  identical(@trie, was.trie)
    and @blocks.changes_only(was.blocks, id)
    and @blocks.view(id) == View { ..was.blocks.view(id), keys: @blocks.view(id).keys }
    and not @keys.has(largest)
    and every key: u64 {
      was.blocks.view(id).covers(key) or @keys.has(key) == was.keys.has(key)
    }
}

// No two spans overlap.
proof fn are_apart(core: Core, spare: BlockId, id: BlockId, other: BlockId) {
  spec a = core.blocks.view(id)
  spec b = core.blocks.view(other)

  require core.is_mapped(spare),
    core.blocks.has(id),
    core.blocks.has(other),
    id != spare,
    other != spare

  claim core.trie.owner(a.low) == id and core.trie.owner(a.high) == id
  claim core.trie.owner(b.low) == other and core.trie.owner(b.high) == other
  claim id == other or a.high < b.low or b.high < a.low
}

proof fn keeps_map(was: Core, core: Core, id: BlockId) {
  require was.is_mapped(divided),
    identical(core.trie, was.trie),
    core.blocks.changes_only(was.blocks, id)
  require core.blocks.view(id).low == was.blocks.view(id).low,
    core.blocks.view(id).high == was.blocks.view(id).high
  require not core.keys.has(largest)
  claim core.is_mapped(divided)
}

// A fence copies a key of the next block, so a change any further away doesn't affect it.
proof fn is_unaffected(was: Core, core: Core, id: BlockId, other: BlockId) {
  spec view = was.blocks.view(other)
  spec changed = was.blocks.view(id)

  require was.is_valid(), was.blocks.has(id), was.blocks.has(other), core.changes_keys_of(was, id)

  claim other == id or (has_its_keys(view, core.keys) and is_large_enough(view))
  claim view.low == changed.high + 1 or is_before_right(view, core.keys)
  claim view.high + 1 == changed.low or is_after_right(view, core.keys)

  has_block(was, 0)
  has_neighbors(was, other)
  are_apart(was, divided, id, other)
  has_block(was, view.low)
  if view.low > changed.high + 1 {
    has_block(was, view.low - 1)
    are_apart(was, divided, id, was.trie.owner(view.low - 1))
    has_extremes(was.view_at(view.low - 1), was.keys)
  }

  if view.high + 1 < changed.low {
    has_block(was, view.high + 1)
    are_apart(was, divided, id, was.trie.owner(view.high + 1))
    has_extremes(was.view_at(view.high + 1), was.keys)
  }
}

proof fn begins_change(was: Core, core: Core, id: BlockId) {
  require was.is_valid(), was.blocks.has(id), core.changes_keys_of(was, id)
  claim core.is_changing(id)

  keeps_map(was, core, id)
  prove every other: BlockId {
    view = core.blocks.view(other)
    if core.blocks.has(other) {
      (other == id or (has_its_keys(view, core.keys) and is_large_enough(view)))
        and (view.low == core.blocks.view(id).high + 1 or is_before_right(view, core.keys))
        and (view.high + 1 == core.blocks.view(id).low or is_after_right(view, core.keys))
    }
  } by {
    is_unaffected(was, core, id, other)
  }
}

// A key that comes or goes only matters to a neighbor if no other key is between them.
proof fn begins_change_of(was: Core, core: Core, id: BlockId, key: u64) {
  spec view = was.blocks.view(id)

  require was.is_valid(), id == was.trie.owner(key), key != largest
  require identical(core.trie, was.trie), core.blocks.changes_only(was.blocks, id)
  require core.blocks.view(id) == View { ..view, keys: core.blocks.view(id).keys }
  require every other: u64 { other == key or core.keys.has(other) == was.keys.has(other) }

  claim core.is_changing(id)
  claim if any other in view.keys { other < key } { core.is_first_known(id) }
  claim if any other in view.keys { other > key } { core.is_last_known(id) }

  block_answers(view, was.keys, key)
  begins_change(was, core, id)
  has_neighbors(was, id)
  if view.low > 0 { has_block(was, view.low - 1) }
  if view.high < largest { has_block(was, view.high + 1) }
}

// What's known of a block while another, or it itself, is changing.
proof fn is_known(core: Core, id: BlockId, other: BlockId) {
  spec view = core.blocks.view(other)

  require core.is_changing(id)

  claim core.is_mapped(divided) and core.blocks.has(id) and core.trie.is_valid()
  claim if core.blocks.has(other) {
    (other == id or (has_its_keys(view, core.keys) and is_large_enough(view)))
      and ((view.low == core.blocks.view(id).high + 1 and not core.is_last_known(id))
        or is_before_right(view, core.keys))
      and ((view.high + 1 == core.blocks.view(id).low and not core.is_first_known(id))
        or is_after_right(view, core.keys))
  }
}

// Whether the block before this one has its keys, and this one's fence for it is right.
spec fn Core.can_look_before(self, id: BlockId) -> Bool {
  view = @blocks.view(id)
  is_before_right(view, @keys)
    and (view.low == 0
      or (has_its_keys(@view_at(view.low - 1), @keys) and is_large_enough(@view_at(view.low - 1))))
}

spec fn Core.can_look_after(self, id: BlockId) -> Bool {
  view = @blocks.view(id)
  is_after_right(view, @keys)
    and (view.high == largest
      or (has_its_keys(@view_at(view.high + 1), @keys)
        and is_large_enough(@view_at(view.high + 1))))
}

proof fn knows_neighbors(core: Core, id: BlockId) {
  spec view = core.blocks.view(id)

  require core.is_changing(id)

  claim core.is_mapped(divided) and core.blocks.has(id) and core.trie.is_valid()
  claim core.can_look_before(id) and core.can_look_after(id)
  claim view.low == 0
    or (core.blocks.has(core.trie.owner(view.low - 1))
      and core.view_at(view.low - 1).high == view.low - 1)
  claim view.high == largest
    or (core.blocks.has(core.trie.owner(view.high + 1))
      and core.view_at(view.high + 1).low == view.high + 1)

  has_neighbors(core, id)
}

// Another block can be given a fence, if that's right.
proof fn keeps_changing(was: Core, core: Core, id: BlockId, told: BlockId) {
  spec view = core.blocks.view(told)
  spec old_view = was.blocks.view(told)

  require was.is_changing(id), identical(core.trie, was.trie), identical(core.keys, was.keys)
  require core.blocks.changes_only(was.blocks, told), told != id
  require view == View { ..old_view, before: view.before, after: view.after }
  require view.before == old_view.before or is_before_right(view, core.keys)
  require view.after == old_view.after or is_after_right(view, core.keys)

  claim core.is_changing(id)
  claim if was.is_first_known(id) { core.is_first_known(id) }
  claim if was.is_last_known(id) { core.is_last_known(id) }

  keeps_map(was, core, told)
  prove has_its_keys(view, core.keys) == has_its_keys(old_view, core.keys)
}

// The changing block's own keys can be replaced.
proof fn keeps_announced(was: Core, core: Core, id: BlockId) {
  require was.is_announced(id), identical(core.trie, was.trie), identical(core.keys, was.keys)
  require core.blocks.changes_only(was.blocks, id)
  require core.blocks.view(id) == View { ..was.blocks.view(id), keys: core.blocks.view(id).keys }
  claim core.is_announced(id)

  is_known(was, id, id)
  keeps_map(was, core, id)
}

proof fn ends_change(core: Core, id: BlockId) {
  require core.is_announced(id),
    has_its_keys(core.blocks.view(id), core.keys),
    is_large_enough(core.blocks.view(id))
  claim core.is_valid()
}

// A quick change either does nothing, or adds or removes a key that no neighbor has to hear of.
proof fn simple_change_is_valid(was: Core, core: Core, id: BlockId, key: u64, is_done: Bool) {
  spec old_view = was.blocks.view(id)
  spec view = core.blocks.view(id)

  require was.is_valid(), id == divided or id == was.trie.owner(key)
  require identical(core.trie, was.trie), core.blocks.changes_only(was.blocks, id)
  require if is_done {
    core.blocks.has(id)
      and ((view.adds(old_view, key) and core.keys == was.keys.with_key(key))
        or (old_view.adds(view, key)
          and core.keys == was.keys.without(key)
          and view.keys.size >= min_block_size))
      and (id == was.trie.ends.first or any other in old_view.keys { other < key })
      and (id == was.trie.ends.last or any other in old_view.keys { other > key })
  } else {
    view == old_view and identical(core.keys, was.keys)
  }

  claim core.is_valid()
  claim if is_done {
    key != largest and was.keys.has(key) == old_view.keys.has(key)
  }

  if is_done {
    trie.has_ends(was.trie, key)
    has_block(was, 0)
    has_block(was, largest)
    begins_change_of(was, core, id, key)
    block_answers(old_view, was.keys, key)
    ends_change(core, id)
  } else {
    keeps_map(was, core, id)
  }
}

proof fn is_sole_or_not(core: Core, id: BlockId) {
  spec view = core.blocks.view(id)

  require core.is_mapped(divided), core.blocks.has(id)

  claim (core.blocks.count() > 1) == (view.low > 0 or view.high < largest)

  blocks.has_another(core.blocks, id)
}
