// Why splitting and merging blocks leaves a set valid.

part of yfast

spec fn view_of(contents: Contents) -> View {
  View {
    keys: contents.keys,
    low: contents.span.low,
    high: contents.span.high,
    before: contents.before,
    after: contents.after,
  }
}

spec fn is_packable(contents: Contents, keys: SpecSet<u64>) -> Bool {
  is_rising(contents.keys) and is_right(view_of(contents), keys)
}

// Whether this is one of the spans that are waiting to be packed.
spec fn Core.awaits(self, spare: BlockId, span: Span) -> Bool {
  @is_valid_except(spare)
    and @blocks.has(spare)
    and is_span(@trie.representatives, span.low, span.high)
    and every key: u64 {
      if span.low <= key <= span.high { @trie.owner(key) == spare }
    }
}

// Whether it's the only one.
spec fn Core.awaits_only(self, spare: BlockId, span: Span) -> Bool {
  @awaits(spare, span) and every key: u64 {
    if @trie.owner(key) == spare { span.low <= key <= span.high }
  }
}

// Whether this is `was` with that span packed, and the others still waiting.
spec fn Core.has_packed(self, was: Core, spare: BlockId, span: Span) -> Bool {
  @is_valid_except(spare) and @blocks.has(spare) and every key: u64 {
    (@trie.owner(key) == spare)
        == (was.trie.owner(key) == spare and not span.low <= key <= span.high)
      and (span.low < key <= span.high
        or @trie.representatives.has(key) == was.trie.representatives.has(key))
  }
}

// Whether this is `was` with a span packed again, and its block `old_id` perhaps freed. It says
// where the other keys are now, so that a map can find their values.
spec fn Core.has_repacked(self, was: Core, old_id: BlockId, span: Span) -> Bool {
  was.blocks.census().without(old_id).is_within(@blocks.census()) and every key: u64 {
    (span.low <= key <= span.high
        or @trie.owner(key) == @blocks.census().id_after(old_id, was.trie.owner(key)))
      and (span.low < key <= span.high
        or @trie.representatives.has(key) == was.trie.representatives.has(key))
  }
}

// The same, for two blocks that were merged first.
spec fn Core.has_merged(self, was: Core, merger: Merger) -> Bool {
  (gone, span) = (merger.absorbed_id, merger.whole)
  left = was.blocks.census().without(gone)
  kept =
    left.id_after(gone, if gone == merger.upper_id { merger.lower_id } else { merger.upper_id })
  left.without(kept).is_within(@blocks.census()) and every key: u64 {
    (span.low <= key <= span.high
        or @trie.owner(key)
          == @blocks.census().id_after(kept, left.id_after(gone, was.trie.owner(key))))
      and (span.low < key <= span.high
        or @trie.representatives.has(key) == was.trie.representatives.has(key))
  }
}

// Whether a merger is of two blocks that are next to each other.
spec fn Core.is_pair(self, merger: Merger) -> Bool {
  (lower, upper) = (@blocks.view(merger.lower_id), @blocks.view(merger.upper_id))
  @blocks.has(merger.lower_id)
    and @blocks.has(merger.upper_id)
    and (merger.absorbed_id == merger.lower_id or merger.absorbed_id == merger.upper_id)
    and lower.low == merger.whole.low
    and lower.high + 1 == upper.low
    and upper.high == merger.whole.high
}

// Whether this has the same blocks as `was`, with the same spans.
spec fn Core.has_spans_of(self, was: Core) -> Bool {
  identical(@trie, was.trie) and @blocks.census() == was.blocks.census()
}

proof fn has_parts(core: Core, spare: BlockId, key: u64, id: BlockId) {
  require core.is_valid_except(spare)
  claim core.is_mapped(spare) and core.trie.is_valid() and not core.keys.has(largest)
  claim core.trie.owner(key) == spare
    or (core.blocks.has(core.trie.owner(key))
      and core.view_at(key).covers(key)
      and core.is_placed(core.trie.owner(key)))
  claim if core.blocks.has(id) and id != spare {
    core.is_placed(id) and is_right(core.blocks.view(id), core.keys)
  }
}

spec fn Core.is_served(self, spare: BlockId, key: u64) -> Bool {
  @trie.owner(key) == spare or (@blocks.has(@trie.owner(key)) and @view_at(key).covers(key))
}

spec fn Core.is_sound(self, spare: BlockId, id: BlockId) -> Bool {
  if @blocks.has(id) and id != spare { @is_placed(id) and is_right(@blocks.view(id), @keys) }
}

proof fn is_valid_in_parts(core: Core, spare: BlockId) {
  require core.trie.is_valid(), not core.keys.has(largest)
  require every key: u64 { core.is_served(spare, key) }
  require every id: BlockId { core.is_sound(spare, id) }
  claim core.is_valid_except(spare)
}

// Each span has its own block, so the trie can be reviewed.
proof fn is_settled(core: Core, spare: BlockId, span: Span) {
  require if spare == divided { core.is_valid() } else { core.awaits_only(spare, span) }
  claim core.trie.is_valid() and core.trie.is_settled()

  prove every key: u64 {
    key == 0
      or core.trie.representatives.has(key) == (core.trie.owner(key) != core.trie.owner(key - 1))
  } by {
    has_parts(core, spare, key, spare)
  }
}

// The trie may be filed again, and representatives may come and go among the waiting keys.
proof fn keeps_valid(was: Core, core: Core, spare: BlockId) {
  require was.is_valid_except(spare),
    identical(core.blocks, was.blocks),
    identical(core.keys, was.keys)
  require core.trie.is_valid(), core.trie.has_owners_of(was.trie)
  require every key: u64 {
    core.trie.representatives.has(key) == was.trie.representatives.has(key)
      or (key > 0 and was.trie.owner(key) == spare and was.trie.owner(key - 1) == spare)
  }

  claim core.is_valid_except(spare)

  prove every id: BlockId { core.is_sound(spare, id) } by { has_parts(was, spare, 0, id) }
}

// A waiting span has been given a block, which may be the spare one if no other is waiting.
proof fn fills_span(was: Core, core: Core, spare: BlockId, contents: Contents, id: BlockId) {
  spec span = contents.span
  spec rest = if id == spare { divided } else { spare }

  require was.awaits(spare, span), is_packable(contents, was.keys), identical(core.keys, was.keys)
  require if id == spare { was.awaits_only(spare, span) } else { not was.blocks.has(id) }
  require core.blocks.has(id), core.blocks.view(id).shows(contents)
  require every other: BlockId {
    other == id
      or (core.blocks.has(other) == was.blocks.has(other)
        and core.blocks.view(other) == was.blocks.view(other))
  }

  require core.trie.is_valid(), identical(core.trie.representatives, was.trie.representatives)
  require every key: u64 {
    core.trie.owner(key) == if span.low <= key <= span.high { id } else { was.trie.owner(key) }
  }

  claim core.is_valid_except(rest)

  has_parts(was, spare, 0, spare)
  prove every other: BlockId { core.is_sound(rest, other) }
}

proof fn discards_spare(was: Core, core: Core, spare: BlockId) {
  spec left = core.blocks.census()

  require was.is_valid_except(spare),
    was.blocks.has(spare),
    every key: u64 { was.trie.owner(key) != spare }
  require core.blocks.removes(was.blocks, spare), identical(core.keys, was.keys)
  require core.trie.is_valid(), identical(core.trie.representatives, was.trie.representatives)
  require every key: u64 {
    core.trie.owner(key) == left.id_after(spare, was.trie.owner(key))
  }

  claim core.is_valid()

  prove every id: BlockId {
    if was.blocks.has(id) and id != spare { core.is_sound(divided, left.id_after(spare, id)) }
  } by {
    has_parts(was, spare, 0, id)
  }

  prove every id: BlockId { core.is_sound(divided, id) } by {
    if core.blocks.has(id) { blocks.had_an_id(was.blocks.census(), spare, id) }
  }

  is_valid_in_parts(core, divided)
}

proof fn splits_contents(contents: Contents, keys: SpecSet<u64>, representative: u64, cut: Int) {
  spec all = contents.keys

  require is_packable(contents, keys), min_block_size <= cut <= all.size - min_block_size
  require all[cut - 1] < representative <= all[cut]

  claim contents.span.low < representative <= contents.span.high
  claim is_rising(all[..cut]) and is_rising(all[cut..])
  claim is_right(
    View { ..view_of(contents), keys: all[..cut], high: representative - 1, after: all[cut] },
    keys,
  )
  claim is_right(
    View { ..view_of(contents), keys: all[cut..], low: representative, before: all[cut - 1] },
    keys,
  )
}

// A changing block's span is waiting to be packed, once its neighbors have their fences.
proof fn awaits_packing(core: Core, id: BlockId, span: Span) {
  require core.is_announced(id),
    span.low == core.blocks.view(id).low,
    span.high == core.blocks.view(id).high
  claim core.awaits_only(id, span)

  is_known(core, id, id)

  is_valid_in_parts(core, id)
}

proof fn inserts_in_order(was: [u64], keys: [u64], at: Int, key: u64) {
  require is_rising(was), key < largest, 0 <= at <= was.size, keys.size == was.size + 1
  require every k, other in was {
    if k < at { other < key } else { other > key }
  }

  require every k, other in keys {
    other == if k < at { was[k] } else if k == at { key } else { was[k - 1] }
  }

  claim is_rising(keys) and every other: u64 { keys.has(other) == (other == key or was.has(other)) }
}

// Whether these blocks are next to each other, and all is well except perhaps for their sizes.
spec fn Core.can_merge(self, lower: BlockId, upper: BlockId) -> Bool {
  @is_mapped(divided)
    and @blocks.has(lower)
    and @blocks.has(upper)
    and lower != upper
    and @is_placed(lower)
    and @is_placed(upper)
    and @blocks.view(lower).high + 1 == @blocks.view(upper).low
    and @can_look_before(lower)
    and @can_look_after(upper)
    and has_its_keys(@blocks.view(lower), @keys)
    and has_its_keys(@blocks.view(upper), @keys)
    and @blocks.view(lower).keys.size + @blocks.view(upper).keys.size >= min_block_size
    and every id: BlockId {
      if @blocks.has(id) and id != lower and id != upper { is_right(@blocks.view(id), @keys) }
    }
}

proof fn has_partner(core: Core, id: BlockId, lower: BlockId, upper: BlockId) {
  spec view = core.blocks.view(id)

  require core.is_announced(id), has_its_keys(view, core.keys)
  require (upper == id and view.low > 0 and lower == core.trie.owner(view.low - 1))
    or (lower == id and view.high < largest and upper == core.trie.owner(view.high + 1))

  claim core.can_merge(lower, upper)

  knows_neighbors(core, id)
  has_neighbors(core, lower)
  has_neighbors(core, upper)
  prove every other: BlockId {
    if core.blocks.has(other) and other != id { is_right(core.blocks.view(other), core.keys) }
  }
}

proof fn joins_contents(lower: View, upper: View, contents: Contents, keys: SpecSet<u64>) {
  require has_its_keys(lower, keys),
    has_its_keys(upper, keys),
    is_rising(lower.keys),
    is_rising(upper.keys)
  require lower.low <= lower.high, lower.high + 1 == upper.low, upper.low <= upper.high
  require contents.keys == lower.keys + upper.keys,
    contents.span.low == lower.low,
    contents.span.high == upper.high
  claim is_rising(contents.keys) and has_its_keys(view_of(contents), keys)
}

proof fn merges_spans(
  was: Core,
  core: Core,
  lower: BlockId,
  upper: BlockId,
  gone: BlockId,
  whole: Span,
) {
  spec left = core.blocks.census()
  spec kept = left.id_after(gone, if gone == lower { upper } else { lower })

  require was.can_merge(lower, upper), gone == lower or gone == upper
  require whole.low == was.blocks.view(lower).low, whole.high == was.blocks.view(upper).high
  require core.blocks.removes(was.blocks, gone),
    identical(core.keys, was.keys),
    core.trie.is_valid()
  require core.trie.representatives == was.trie.representatives.without(was.blocks.view(upper).low)
  require every key: u64 {
    core.trie.owner(key)
      == if whole.low <= key <= whole.high {
        kept
      } else {
        left.id_after(gone, was.trie.owner(key))
      }
  }

  claim core.awaits_only(kept, whole)

  has_place(was, 0)
  prove every key: u64 {
    core.is_served(kept, key) and (core.trie.owner(key) == kept) == (whole.low <= key <= whole.high)
  } by {
    has_place(was, key)
  }

  prove every id: BlockId {
    if was.blocks.has(id) and id != lower and id != upper {
      core.is_sound(kept, left.id_after(gone, id))
    }
  } by {
    has_neighbors(was, id)
    are_apart(was, divided, id, lower)
    are_apart(was, divided, id, upper)
  }

  prove every id: BlockId { core.is_sound(kept, id) } by {
    if core.blocks.has(id) { blocks.had_an_id(was.blocks.census(), gone, id) }
  }

  is_valid_in_parts(core, kept)
}

// The trie says what each block's span is.
proof fn keeps_span(was: Core, core: Core, id: BlockId) {
  spec (old_view, view) = (was.blocks.view(id), core.blocks.view(id))

  require was.is_mapped(divided),
    core.is_mapped(divided),
    core.has_spans_of(was),
    core.blocks.has(id)

  claim was.blocks.has(id) and view.low == old_view.low and view.high == old_view.high

  has_neighbors(was, id)
  has_place(core, old_view.low)
}

proof fn keeps_pair(was: Core, core: Core, id: BlockId, merger: Merger) {
  require was.is_valid(), core.is_changing(id), core.has_spans_of(was), core.is_pair(merger)
  claim was.is_pair(merger)

  keeps_span(was, core, merger.lower_id)
}
