// Builds a set from a list, by sorting its keys in batches and cutting those into blocks.

part of yfast

// Keys that are nearly in order are sorted in batches that fit in the fastest cache.
const nearly_sorted_batch_size = 2048

// A longer list than this is sorted a slice of the number line at a time, to save memory.
const max_single_batch_size = 1 << 20
const slice_count = 4

// Adds these keys to an empty set.
fn PredecessorSet.load(edit self, keys: [u64]) {
  var batch = List<u64>(), sample = sample_of(keys)
  if sample.is_sorted() {
    for chunk in keys.chunks(nearly_sorted_batch_size) {
      batch.extend(chunk)
      @add_batch(edit batch)
    }
  } else if keys.size <= max_single_batch_size {
    batch.reserve_exact(keys.size)
    batch.extend(keys)
    @add_batch(edit batch)
  } else {
    sample.sort()
    @load_in_slices(keys, sample)
  }
}

// Returns evenly spaced keys. They only decide how fast a list loads, so they needn't be typical.
fn sample_of(keys: [u64]) -> List<u64> {
  count = min(keys.size / 256, 256)
  List.filled_by(count, i => keys[keys.size / count * i])
}

// The sorted sample says where to cut the number line.
fn PredecessorSet.load_in_slices(edit self, keys: [u64], sample: [u64]) {
  var batch = List<u64>(), low: u64 = 0
  for slice in 1..=slice_count {
    high = sample.get(slice * sample.size / slice_count) else largest
    if high < low { continue }
    push_between(keys, low, high, edit batch)
    @add_batch(edit batch)
    low = high.checked_add(1) else return
  }
}

// Every key is stored, and only some are counted, since a branch would be unpredictable.
fn push_between(keys: [u64], low: u64, high: u64, edit batch: List<u64>) {
  var found = [u64(0); 512]
  for chunk in keys.chunks(found.size) {
    var count = 0
    for key in chunk {
      found[count] = key
      count += Int(key -% low <= high - low)
    }

    batch.extend(found[..count])
  }
}

// Adds any keys, and empties the list. It's fast for those that aren't below the last block's span.
simd fn PredecessorSet.add_batch(edit self, edit batch: List<u64>) {
  simd512.enable()
  id = @core.trie.ends.last
  var held = [largest; max_lanes]
  held_count = @core.blocks.copy_keys(id, edit held)
  batch.extend(held[..held_count])
  numbers.sort_u64s(edit batch)
  batch.dedup()
  if batch.last() == largest {
    _ = @set_has_largest(true)
    batch.pop()
  }

  span = @core.blocks.span(id)
  late_count = batch.partition_point(key => key < span.low)
  keys = batch[late_count..]
  if keys.first() is some(first) { @core.announce_first(id, first) }
  @core.pack_rising(Contents { keys, span, before: @core.key_before(id), after: none }, id)
  @size += keys.size - held_count

  for key in batch[..late_count] { @insert(key) }
  batch.clear()
}

// Does what `pack` does, a block at a time from the front, so that the trie can adapt as it goes.
inline fn Core.pack_rising(edit self, contents: Contents, old_id: BlockId) {
  var rest = contents
  while rest.keys.size >= narrow_capacity + min_block_size {
    front = rest.keys[..blocks.longest_fit(rest.keys) + 1]
    representative = prefix.roundest_between(front[front.size / 4], front[front.size - 1])
    (lower, upper) =
      rest.split_at(representative, front.partition_point(key => key < representative))
    @trie.add_representative(representative)
    @trie.assign(lower.span, @blocks.put(lower, none))
    @trie.adapt()
    rest = upper
  }

  @pack(rest, old_id)
  @trie.adapt()
}
