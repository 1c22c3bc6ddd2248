// Builds a set from a list, by sorting its keys in batches and cutting those into blocks.

part of yfast

// Keys that are nearly in order are sorted in batches that fit in the fastest cache.
const nearly_sorted_batch_size = 2048

// A longer list than this is sorted a slice of the number line at a time, to save memory.
const max_single_batch_size = 1 << 20
const slice_count = 4

// Adds these keys to an empty set.
fn PredecessorSet.load(edit self, keys: [u64]) {
  spec was = old self

  proved require @size == 0
  claim @adds(was, keys)

  var batch = List<u64>(), sample = sample_of(keys)
  if sample.is_sorted() {
    spec var done = 0
    for chunk in keys.chunks(nearly_sorted_batch_size) {
      invariant 0 <= done <= keys.size and _rest == keys[done..].chunks(nearly_sorted_batch_size)
      invariant batch.is_empty() and @adds(was, keys[..done]) and @size <= done

      prove keys[..done + chunk.size] == keys[..done] + chunk
      spec done += chunk.size
      batch.extend(chunk)
      @add_batch(edit batch)
    }
  } else if keys.size <= max_single_batch_size {
    batch.reserve_exact(keys.size)
    batch.extend(keys)
    @add_batch(edit batch)
  } else {
    sample.sort()
    @load_in_slices(keys, sample)
  }
}

// Returns evenly spaced keys. They only decide how fast a list loads, so they needn't be typical.
fn sample_of(keys: [u64]) -> List<u64> {
  count = min(keys.size / 256, 256)
  List.filled_by(count, i => keys[keys.size / count * i])
}

// The sorted sample says where to cut the number line.
fn PredecessorSet.load_in_slices(edit self, keys: [u64], sample: [u64]) {
  spec was = old self

  proved require @size == 0
  claim @adds(was, keys)

  var batch = List<u64>(), low: u64 = 0
  for slice in 1..slice_count + 1 {
    invariant batch.is_empty() and slice <= slice_count and @size <= (slice - 1) * keys.size
    invariant every key: u64 {
      @keys().has(key) == (was.keys().has(key) or (keys.has(key) and key < low))
    }

    high = sample.get(slice * sample.size / slice_count) else largest
    if high < low { continue }
    push_between(keys, low, high, edit batch)
    @add_batch(edit batch)
    low = high.checked_add(1) else return
  }
}

// Every key is stored, and only some are counted, since a branch would be unpredictable.
fn push_between(keys: [u64], low: u64, high: u64, edit batch: List<u64>) {
  spec was = old batch

  proved require low <= high
  claim batch.size <= was.size + keys.size
  claim every key: u64 {
    batch.has(key) == (was.has(key) or (keys.has(key) and low <= key <= high))
  }

  var found = [u64(0); 512]
  spec var done = 0
  for chunk in keys.chunks(found.size) {
    invariant 0 <= done <= keys.size and _rest == keys[done..].chunks(found.size)
    invariant batch == was + keys[..done].filter(key => low <= key <= high)

    spec done += chunk.size
    var count = 0
    for _at, key in chunk {
      invariant 0 <= count <= _at
        and found[..count] == chunk[.._at].filter(other => low <= other <= high)

      found[count] = key
      count += Int(key -% low <= high - low)
    }

    batch.extend(found[..count])
  }
}

// Adds any keys, and empties the list. It's fast for those that aren't below the last block's span.
simd fn PredecessorSet.add_batch(edit self, edit batch: List<u64>) {
  spec was = old self
  spec added = old batch

  proved require @size <= 1 << 55
  claim @adds(was, added) and @size <= was.size + added.size and batch.is_empty()

  simd512.enable()
  proof has_block(@core, largest)
  proof trie.has_ends(@core.trie, 0)
  id = @core.trie.ends.last
  spec view = @core.blocks.view(id)
  proof block_answers(view, @core.keys, largest)
  var held = [largest; max_lanes]
  held_count = @core.blocks.copy_keys(id, edit held)
  batch.extend(held[..held_count])
  numbers.sort_u64s(edit batch)
  batch.dedup()
  prove every key: u64 { batch.has(key) == (added.has(key) or view.keys.has(key)) }
  spec sorted = batch
  proof if not sorted.is_empty() { takes_an_end(sorted) }
  if batch.last() == largest {
    _ = @set_has_largest(true)
    batch.pop()
  }

  prove is_rising(batch) and @size + batch.size <= was.size + sorted.size
  prove every key: u64 { batch.has(key) == (sorted.has(key) and key != largest) }
  prove @has_largest == (was.has_largest or sorted.has(largest))
  span = @core.blocks.span(id)
  late_count = batch.partition_point(key => key < span.low)
  keys = batch[late_count..]
  prove is_rising(keys) and every key: u64 { keys.has(key) == (batch.has(key) and key >= span.low) }
  prove every key: u64 {
    batch[..late_count].has(key) == (batch.has(key) and key < span.low)
  }

  proof replaces_block(@core.keys, view, keys)
  @core.keys = proof_only(replacing(@core.keys, view, keys))
  proof begins_change(was.core, @core, id)
  proof has_extremes(View { ..view, keys }, @core.keys)
  if keys.first() is some(first) { @core.announce_first(id, first) }
  proof awaits_packing(@core, id, span)
  proof knows_neighbors(@core, id)
  @core.pack_rising(Contents { keys, span, before: @core.key_before(id), after: none }, id)
  @size += keys.size - held_count

  spec packed = self
  for _at, key in batch[..late_count] {
    invariant @adds(packed, batch[.._at]) and @size <= packed.size + _at

    @insert(key)
  }

  batch.clear()
}

// Does what `pack` does, a block at a time from the front, so that the trie can adapt as it goes.
inline fn Core.pack_rising(edit self, contents: Contents, old_id: BlockId) {
  proved require @awaits_only(old_id, contents.span), is_packable(contents, @keys)
  claim @is_valid()
  claim terminates

  var rest = contents
  while rest.keys.size >= narrow_capacity + min_block_size {
    invariant @awaits_only(old_id, rest.span) and is_packable(rest, @keys)
    decreases rest.keys.size

    front = rest.keys[..blocks.longest_fit(rest.keys) + 1]
    representative = prefix.roundest_between(front[front.size / 4], front[front.size - 1])
    cut = front.partition_point(key => key < representative)
    proof splits_contents(rest, @keys, representative, cut)
    (lower, upper) = rest.split_at(representative, cut)
    prove is_packable(lower, @keys) and is_packable(upper, @keys) and fits_in_block(lower.keys)

    spec whole = self
    @trie.add_representative(representative)
    proof keeps_valid(whole, self, old_id)

    spec split = self
    id = @blocks.put(lower, none)
    @trie.assign(lower.span, id)
    proof fills_span(split, self, old_id, lower, id)

    proof is_settled(self, old_id, upper.span)
    @trie.adapt()
    rest = upper
  }

  @pack(rest, old_id)
  @adapt()
}
