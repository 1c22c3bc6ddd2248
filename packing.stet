// Splits and merges blocks, to keep them within their size limits.

part of yfast

const buffer_size = 2 * max_lanes

// Adds a key to a block that has no room for it. Returns the span that the block had.
simd fn Core.repack_with(edit self, id: BlockId, key: u64) -> Span {
  spec view = (old self).blocks.view(id)

  proved require @is_announced(id),
    view.covers(key),
    not view.keys.has(key),
    @keys.has(key),
    is_large_enough(view)
  proved require every other: u64 {
    other == key or view.keys.has(other) == (view.covers(other) and @keys.has(other))
  }

  claim @is_valid() and @has_repacked(old self, id, result)
  claim result.low == view.low and result.high == view.high

  simd512.enable()
  var keys = [largest; buffer_size]
  size = @blocks.copy_keys(id, edit keys)
  at = keys[..size].partition_point(other => other < key)
  keys.copy_items(at, at + 1, size - at)
  keys[at] = key
  proof inserts_in_order(view.keys, keys[..size + 1], at, key)

  (before, after) = (@key_before(id), @key_after(id))
  span = @blocks.span(id)
  proof awaits_packing(self, id, span)
  @pack(Contents { keys: keys[..size + 1], span, before, after }, id)
  @adapt()
  span
}

// Two neighboring blocks that were packed again as one span, once `absorbed_id` had been freed.
data Merger { lower_id: BlockId, upper_id: BlockId, absorbed_id: BlockId, whole: Span }

// Brings a block that's too small back within its limits, with the keys of a neighbor.
simd fn Core.refill(edit self, id: BlockId) -> Merger {
  spec view = (old self).blocks.view(id)

  proved require @is_announced(id), has_its_keys(view, @keys), not is_large_enough(view)
  claim @is_valid() and @has_merged(old self, result)
  claim (result.lower_id == id or result.upper_id == id) and (old self).is_pair(result)

  simd512.enable()

  // The rounder of the two representatives stays, since it needs fewer prefixes. Zero is roundest.
  spec was = self
  span = @blocks.span(id)
  goes_down = span.low.trailing_zeros() < (span.high +% 1).trailing_zeros()
  (lower_id, upper_id) = if goes_down {
    (@trie.find(span.low - 1), id)
  } else {
    (id, @trie.find(span.high + 1))
  }

  proof has_partner(self, id, lower_id, upper_id)
  var keys = [largest; buffer_size]
  lower_size = @blocks.copy_keys(lower_id, edit keys)
  size = lower_size + @blocks.copy_keys(upper_id, edit keys[lower_size..])
  (before, after) = (@key_before(lower_id), @key_after(upper_id))
  (lower, upper) = (@blocks.span(lower_id), @blocks.span(upper_id))
  whole = Span { low: lower.low, high: upper.high }
  contents = Contents { keys: keys[..size], span: whole, before, after }
  proof joins_contents(@blocks.view(lower_id), @blocks.view(upper_id), contents, @keys)
  prove is_packable(contents, @keys)

  // The longer span keeps its block, since it has more cells in the trie.
  (kept, absorbed) = if lower.is_longer_than(upper) { (lower, upper) } else { (upper, lower) }
  absorbed_id = if absorbed == lower { lower_id } else { upper_id }
  @discard(absorbed_id)
  kept_id = @trie.find(kept.low)
  @trie.assign(absorbed, kept_id)
  @trie.remove_representative(upper.low, whole)
  proof merges_spans(was, self, lower_id, upper_id, absorbed_id, whole)
  @pack(contents, kept_id)
  @adapt()
  Merger { lower_id, upper_id, absorbed_id, whole }
}

// Lets the trie suit itself to the blocks.
inline fn Core.adapt(edit self) {
  proved require @is_valid()
  claim @is_valid()
  claim @trie.has_owners_of(old @trie) and @trie.representatives == old @trie.representatives

  spec was = self
  proof is_settled(self, divided, Span { low: 0, high: 0 })
  @trie.adapt()
  proof keeps_valid(was, self, divided)
}

// Stores the keys of a span in as many blocks as they need. If `old_id` is given, it's the block
// that has the whole span now, and it's reused or freed.
simd fn Core.pack(edit self, contents: Contents, old_id: BlockId?) {
  spec was = old self
  spec spare = was.trie.owner(contents.span.low)

  proved require @awaits(spare, contents.span), is_packable(contents, @keys)
  proved require old_id is none or (old_id == spare and @awaits_only(spare, contents.span))
  decreases contents.keys.size
  claim if old_id is none { @has_packed(was, spare, contents.span) } else { @is_valid() }
  claim @has_repacked(was, spare, contents.span)
  claim old_id is not none or was.blocks.census().is_within(@blocks.census())
  claim terminates

  simd512.enable()
  if fits_in_block(contents.keys) {
    id = @blocks.put(contents, old_id)
    proof if id == old_id { fills_span(was, self, spare, contents, id) }
    if id == old_id { return }
    @trie.assign(contents.span, id)
    proof fills_span(was, self, spare, contents, id)
    if old_id is some(unused) {
      spec filled = self
      @discard(unused)
      proof discards_spare(filled, self, spare)
    }

    return
  }

  representative = choose_representative(contents.keys, contents.span)
  cut = contents.keys.partition_point(key => key < representative)
  proof splits_contents(contents, @keys, representative, cut)
  @trie.add_representative(representative)
  proof keeps_valid(was, self, spare)
  (lower, upper) = contents.split_at(representative, cut)
  (longer, shorter) = if lower.span.is_longer_than(upper.span) {
    (lower, upper)
  } else {
    (upper, lower)
  }

  prove @awaits(spare, lower.span) and @awaits(spare, upper.span)

  // allow(deep-input): each part has fewer keys, and there are at most 64 to begin with.
  @pack(shorter, none)
  prove @awaits(spare, longer.span)
  @pack(longer, old_id)
}

// Returns a number that's in the middle half of these sorted keys. It's as round as can be, since
// the trie doesn't file a representative's trailing zeros.
//
// Keys that arrive in order overflow a block at one end of the set. That block keeps fewer, because
// it's about to get more, and the other never will.
fn choose_representative(keys: [u64], span: Span) -> u64 {
  require keys.size >= 4 * min_block_size
  proved require is_rising(keys)

  // Neither side is left under the size limit.
  claim keys[min_block_size - 1] < result <= keys[keys.size - min_block_size]

  (below, above) = match (span.low == 0, span.high == largest) {
    (false, true) => (keys.size / 2, min_block_size)
    (true, false) => (min_block_size, keys.size / 2)
    else => (keys.size / 4, keys.size / 4)
  }

  prefix.roundest_between(keys[below - 1], keys[keys.size - above])
}

// Frees a block that's no longer needed. Another block's id may change.
fn Core.discard(edit self, id: BlockId) {
  spec was = old self

  proved require @is_mapped(id), @blocks.has(id)
  claim @blocks.removes(was.blocks, id) and @trie.is_valid()
  claim identical(@trie.representatives, was.trie.representatives)
  claim every key: u64 {
    @trie.owner(key) == @blocks.census().id_after(id, was.trie.owner(key))
  }

  if @blocks.swap_remove(id) { @trie.assign(@blocks.span(id), id) }
}
