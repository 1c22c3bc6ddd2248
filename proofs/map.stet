// Why each of a map's keys keeps its value.

part of yfast

// Whether each block has a row, with as many values as it has keys.
spec fn has_rows<V: Owned>(core: Core, rows: Rows<V>) -> Bool {
  rows.census() == core.blocks.census()
    and every id: BlockId { rows.row(id).size == core.blocks.view(id).keys.size }
}

// Returns the value that has the same position in its list as `key` does.
spec fn lookup<V: Owned>(keys: [u64], values: [V], key: u64) -> V? {
  opaque

  item(values, keys.find(key) else -1)
}

spec fn value_in<V: Owned>(core: Core, rows: Rows<V>, key: u64) -> V? {
  lookup(core.view_at(key).keys, rows.row(core.trie.owner(key)), key)
}

// These follow an item into other lists. The prover needs that for a value that holds a function.
proof fn has_item_in_part<V: Owned>(values: [V], start: Int, end: Int, at: Int) {
  require 0 <= start <= end <= values.size, 0 <= at < end - start
  claim identical(item(values[start..end], at), item(values, start + at))
}

proof fn has_item_in_either<V: Owned>(lower: [V], upper: [V], at: Int) {
  claim at >= lower.size or identical(item(lower + upper, at), item(lower, at))
  claim at < lower.size or identical(item(lower + upper, at), item(upper, at - lower.size))
}

proof fn looks_up_at<V: Owned>(keys: [u64], values: [V], at: Int) {
  require is_increasing(keys), 0 <= at < keys.size
  claim identical(lookup(keys, values, keys[at]), item(values, at))
}

proof fn looks_up_part<V: Owned>(keys: [u64], values: [V], start: Int, end: Int, key: u64) {
  require is_increasing(keys), keys.size == values.size, 0 <= start <= end <= keys.size
  require keys[start..end].has(key) == keys.has(key)
  claim identical(lookup(keys[start..end], values[start..end], key), lookup(keys, values, key))

  if keys[start..end].find(key) is some(at) { has_item_in_part(values, start, end, at) }
}

// `keys` and `values` are `fewer_keys` and `fewer_values` with one more entry, at position `at`.
proof fn looks_up_around<V: Owned>(keys: [u64], values: [V], at: Int, key: u64) {
  spec fewer_keys = keys[..at] + keys[at + 1..]
  spec fewer_values = values[..at] + values[at + 1..]

  require is_increasing(keys), keys.size == values.size, 0 <= at < keys.size

  claim if key == keys[at] {
    identical(lookup(keys, values, key), item(values, at))
      and lookup(fewer_keys, fewer_values, key) is none
  } else {
    identical(lookup(keys, values, key), lookup(fewer_keys, fewer_values, key))
  }

  looks_up_at(keys, values, at)
  looks_up_both(keys[..at], keys[at + 1..], values[..at], values[at + 1..], key)
  if key < keys[at] { looks_up_part(keys, values, 0, at, key) }
  if key > keys[at] { looks_up_part(keys, values, at + 1, keys.size, key) }
}

// The same, for lists that gain an entry there.
proof fn looks_up_added<V: Owned>(
  keys: [u64],
  values: [V],
  at: Int,
  added: u64,
  value: V,
  key: u64,
) {
  spec more_keys = keys[..at] + [added] + keys[at..]
  spec more_values = values[..at] + [value] + values[at..]

  require 0 <= at <= keys.size,
    keys.size == values.size,
    is_increasing(keys),
    is_increasing(more_keys)

  claim identical(
    lookup(more_keys, more_values, key),
    if key == added { some(value) } else { lookup(keys, values, key) },
  )

  looks_up_at([added], [value], 0)
  looks_up_both(keys[..at], [added], values[..at], [value], key)
  looks_up_both(keys[..at] + [added], keys[at..], values[..at] + [value], values[at..], key)
  if key < added { looks_up_part(keys, values, 0, at, key) }
  if key > added { looks_up_part(keys, values, at, keys.size, key) }
}

// There's only one way to list some keys in order.
proof fn lists_agree(a: [u64], b: [u64]) {
  require is_increasing(a), is_increasing(b), every key: u64 { a.has(key) == b.has(key) }
  decreases a.size
  claim a == b

  if a.size > 0 { lists_agree(a[1..], b[1..]) }
}

// A span's block has the keys that are in it.
proof fn has_list(core: Core, key: u64, low: u64, high: u64, list: [u64]) {
  spec view = core.view_at(key)

  require core.is_valid(), is_span(core.trie.representatives, low, high), low <= key <= high
  require lists_keys(list, core.keys, low, high)

  claim view.low == low and view.high == high and view.keys == list

  has_block(core, key)
  lists_agree(view.keys, list)
}

// What's known of a key's row.
proof fn has_row<V: Owned>(core: Core, rows: Rows<V>, key: u64) {
  spec (id, view) = (core.trie.owner(key), core.view_at(key))

  require core.is_valid(), has_rows(core, rows)

  claim core.trie.is_valid() and core.blocks.has(id) and rows.census().has(id)
  claim rows.row(id).size == view.keys.size and view.keys.has(key) == core.keys.has(key)
  claim (value_in(core, rows, key) is not none) == core.keys.has(key)
  claim every at, other in view.keys {
    if other == key { identical(value_in(core, rows, key), item(rows.row(id), at)) }
  } by {
    // This keeps the step from a key to its item the same for an importer's type of value.
    looks_up_at(view.keys, rows.row(id), at)
  }

  has_block(core, key)
}

// The same, for one of a block's keys.
proof fn has_entry<V: Owned>(core: Core, rows: Rows<V>, id: BlockId, at: Int) {
  spec key = core.blocks.view(id).keys[at]

  require core.is_valid(), has_rows(core, rows), 0 <= at < core.blocks.view(id).keys.size

  claim core.keys.has(key) and core.trie.owner(key) == id and key != largest
  claim at < rows.row(id).size and identical(value_in(core, rows, key), item(rows.row(id), at))

  has_parts(core, divided, key, id)
  has_row(core, rows, key)
}

spec fn PredecessorSet.has_at(self, place: Place, key: u64) -> Bool {
  @core.blocks.view(place.id).keys.get(place.at) == key
}

// The last of a block's keys that's at most a query in its span is the set's floor.
proof fn has_floor_at(set: PredecessorSet, query: u64, at: Int) {
  spec keys = set.core.view_at(query).keys

  require query < largest, at >= 0, is_rank(keys, query + 1, at + 1)

  claim is_floor(set.keys(), query, keys[at])

  has_block(set.core, query)
}

// The first that's at least the query is its ceiling.
proof fn has_ceiling_at(set: PredecessorSet, query: u64, at: Int) {
  spec keys = set.core.view_at(query).keys

  require at < keys.size, is_rank(keys, query, at)

  claim is_ceiling(set.keys(), query, keys[at])

  lists_block(set.core, query)
}

// Whether a key's row is the right size, and has what these lists do for that key.
spec fn is_dealt<V: Owned>(core: Core, rows: Rows<V>, key: u64, keys: [u64], values: [V]) -> Bool {
  rows.row(core.trie.owner(key)).size == core.view_at(key).keys.size
    and identical(value_in(core, rows, key), lookup(keys, values, key))
}

// Whether a span's keys are listed, and it begins and ends where blocks do.
spec fn Core.lists_span(self, keys: [u64], low: u64, high: u64) -> Bool {
  low <= high and are_ends(@trie.representatives, low, high) and lists_keys(keys, @keys, low, high)
}

// The last block of a span has the last of its keys.
proof fn ends_list(core: Core, keys: [u64], low: u64, high: u64) {
  spec view = core.view_at(high)
  spec cut = keys.size - view.keys.size

  require core.is_valid(), core.lists_span(keys, low, high)

  claim view.high == high and low <= view.low and cut >= 0 and keys[cut..] == view.keys
  claim view.low == low or core.lists_span(keys[..cut], low, view.low - 1)

  has_block(core, high)
  has_bounds(keys, core.keys, low, high)
  spec at = keys.find_where(key => key >= view.low) else keys.size
  has_list(core, high, view.low, high, keys[at..])
}

// A block has been given its part of a span's values.
proof fn deals_block<V: Owned>(
  core: Core,
  rows: Rows<V>,
  id: BlockId,
  span: Span,
  keys: [u64],
  values: [V],
  start: Int,
  end: Int,
  key: u64,
) {
  require core.is_valid(),
    core.blocks.has(id),
    core.blocks.view(id).covers(key),
    span.low <= key <= span.high
  require lists_keys(keys, core.keys, span.low, span.high),
    keys.size == values.size,
    0 <= start <= end <= keys.size
  require core.blocks.view(id).keys == keys[start..end], identical(rows.row(id), values[start..end])
  claim is_dealt(core, rows, key, keys, values)

  looks_up_part(keys, values, start, end, key)
}

// Whether this is `was`, except perhaps for the keys and blocks of one span.
spec fn Core.changes_only(self, was: Core, low: u64, high: u64) -> Bool {
  @is_valid()
    and was.is_valid()
    and low <= high
    and are_ends(was.trie.representatives, low, high)
    and every key: u64 {
      (low <= key <= high or @keys.has(key) == was.keys.has(key))
        and (low < key <= high
          or @trie.representatives.has(key) == was.trie.representatives.has(key))
    }
}

// A block outside that span has the keys that it had.
proof fn keeps_block(was: Core, core: Core, low: u64, high: u64, key: u64) {
  spec view = was.view_at(key)

  require core.changes_only(was, low, high), not low <= key <= high

  claim core.view_at(key).keys == view.keys and core.view_at(key).low == view.low
  claim not low <= view.low <= high and was.blocks.has(was.trie.owner(key))

  has_block(was, key)
  lists_block(was, key)
  prove view.high < low or high < view.low
  has_list(core, key, view.low, view.high, view.keys)
}

// Whether the rows have these values for a span's keys, and what they had for all the others.
spec fn has_values<V: Owned>(
  was: Core,
  old_rows: Rows<V>,
  core: Core,
  rows: Rows<V>,
  span: Span,
  keys: [u64],
  values: [V],
) -> Bool {
  has_rows(core, rows) and every key: u64 {
    identical(
      value_in(core, rows, key),
      if span.low <= key <= span.high {
        lookup(keys, values, key)
      } else {
        value_in(was, old_rows, key)
      },
    )
  }
}

proof fn keeps_values<V: Owned>(
  was: Core,
  old_rows: Rows<V>,
  core: Core,
  rows: Rows<V>,
  span: Span,
  keys: [u64],
  values: [V],
) {
  require core.changes_only(was, span.low, span.high), has_rows(was, old_rows)
  require rows.census() == core.blocks.census()
  require every key: u64 {
    if span.low <= key <= span.high {
      is_dealt(core, rows, key, keys, values)
    } else {
      identical(rows.row(core.trie.owner(key)), old_rows.row(was.trie.owner(key)))
    }
  }

  claim has_values(was, old_rows, core, rows, span, keys, values)

  prove every id: BlockId { rows.row(id).size == core.blocks.view(id).keys.size } by {
    spec key = core.blocks.view(id).low
    has_parts(core, divided, key, id)
    if not span.low <= key <= span.high { keeps_block(was, core, span.low, span.high, key) }
  }

  prove every key: u64 {
    span.low <= key <= span.high
      or identical(value_in(core, rows, key), value_in(was, old_rows, key))
  } by {
    keeps_block(was, core, span.low, span.high, key)
  }
}

proof fn has_no_keys(core: Core) {
  require core.is_valid(), core.keys.is_empty()
  claim every id: BlockId { core.blocks.view(id).keys.is_empty() } by {
    if core.blocks.has(id) { has_extremes(core.blocks.view(id), core.keys) }
  }
}

// One value has been replaced where it is.
proof fn replaces_value<V: Owned>(core: Core, was: Rows<V>, rows: Rows<V>, key: u64, at: Int) {
  spec id = core.trie.owner(key)

  require core.is_valid(), has_rows(core, was), core.view_at(key).keys.get(at) == key
  require rows.changes_only(was, id), rows.row(id).size == was.row(id).size
  require every k: Int {
    k == at or identical(item(rows.row(id), k), item(was.row(id), k))
  }

  claim has_rows(core, rows) and identical(value_in(core, rows, key), item(rows.row(id), at))
  claim every other: u64 {
    other == key or identical(value_in(core, rows, other), value_in(core, was, other))
  }
}

spec fn span_of(view: View) -> Span { Span { low: min(view.low, view.high), high: view.high } }

// Whether this is `was`, except that these are now the keys in the span of block `id`.
spec fn Core.has_keys_in(self, was: Core, id: BlockId, keys: [u64]) -> Bool {
  view = was.blocks.view(id)
  was.is_valid()
    and @is_valid()
    and was.blocks.has(id)
    and lists_keys(keys, @keys, view.low, view.high)
    and every key: u64 { view.covers(key) or @keys.has(key) == was.keys.has(key) }
}

proof fn lists_new_key(was: Core, core: Core, key: u64, at: Int) {
  spec view = was.view_at(key)
  spec keys = view.keys[..at] + [key] + view.keys[at..]

  require was.is_valid(),
    core.is_valid(),
    core.keys == was.keys.with_key(key),
    not was.keys.has(key)
  require key != largest, is_rank(view.keys, key, at)

  claim core.has_keys_in(was, was.trie.owner(key), keys)

  lists_block(was, key)
}

proof fn lists_other_keys(was: Core, core: Core, key: u64, at: Int) {
  spec view = was.view_at(key)
  spec keys = view.keys[..at] + view.keys[at + 1..]

  require was.is_valid(), core.is_valid(), core.keys == was.keys.without(key)
  require view.keys.get(at) == key

  claim core.has_keys_in(was, was.trie.owner(key), keys)

  has_block(was, key)
  prove every other: u64 { keys.has(other) == (view.keys.has(other) and other != key) }
}

// No block was packed again, so only one row had to change.
proof fn keeps_rows<V: Owned>(
  was: Core,
  old_rows: Rows<V>,
  core: Core,
  rows: Rows<V>,
  id: BlockId,
  keys: [u64],
) {
  spec span = span_of(was.blocks.view(id))

  require core.has_keys_in(was, id, keys), core.has_spans_of(was), has_rows(was, old_rows)
  require rows.changes_only(old_rows, id), rows.row(id).size == keys.size

  claim has_values(was, old_rows, core, rows, span, keys, rows.row(id))

  has_parts(was, divided, 0, id)
  prove every key: u64 {
    if span.low <= key <= span.high {
      is_dealt(core, rows, key, keys, rows.row(id))
    } else {
      identical(rows.row(core.trie.owner(key)), old_rows.row(was.trie.owner(key)))
    }
  } by {
    if span.low <= key <= span.high { has_list(core, key, span.low, span.high, keys) }
  }

  keeps_values(was, old_rows, core, rows, span, keys, rows.row(id))
}

// Whether the values of one row in `was` have been dealt to a span's blocks, and the other rows
// have followed theirs.
spec fn has_dealt<V: Owned>(
  core: Core,
  was: Rows<V>,
  rows: Rows<V>,
  old_id: BlockId,
  span: Span,
  keys: [u64],
) -> Bool {
  rows.census() == core.blocks.census()
    and (every key: u64 {
      if span.low <= key <= span.high { is_dealt(core, rows, key, keys, was.row(old_id)) }
    })
    and every id: BlockId {
      new_id = core.blocks.census().id_after(old_id, id)
      if was.census().has(id)
          and id != old_id
          and not span.low <= core.blocks.view(new_id).low <= span.high {
        identical(rows.row(new_id), was.row(id))
      }
    }
}

// `grown` are the rows with the new value, before they were dealt.
proof fn follows_split<V: Owned>(
  was: Core,
  old_rows: Rows<V>,
  grown: Rows<V>,
  core: Core,
  rows: Rows<V>,
  id: BlockId,
  keys: [u64],
) {
  spec span = span_of(was.blocks.view(id))

  require core.has_keys_in(was, id, keys), core.has_repacked(was, id, span), has_rows(was, old_rows)
  require grown.changes_only(old_rows, id), has_dealt(core, grown, rows, id, span, keys)

  claim has_values(was, old_rows, core, rows, span, keys, grown.row(id))

  prove every key: u64 {
    span.low <= key <= span.high
      or identical(rows.row(core.trie.owner(key)), old_rows.row(was.trie.owner(key)))
  } by {
    keeps_block(was, core, span.low, span.high, key)
  }

  keeps_values(was, old_rows, core, rows, span, keys, grown.row(id))
}

// Returns the keys that a block had, unless it's the one whose keys are now these.
spec fn keys_now(was: Core, other: BlockId, id: BlockId, keys: [u64]) -> [u64] {
  if other == id { keys } else { was.blocks.view(other).keys }
}

spec fn joined(was: Core, merger: Merger, id: BlockId, keys: [u64]) -> [u64] {
  keys_now(was, merger.lower_id, id, keys) + keys_now(was, merger.upper_id, id, keys)
}

// Whether block `id` was merged once its keys were these, and `shrunk` has its values for them.
spec fn is_merging<V: Owned>(
  was: Core,
  old_rows: Rows<V>,
  shrunk: Rows<V>,
  core: Core,
  merger: Merger,
  id: BlockId,
  keys: [u64],
) -> Bool {
  core.has_keys_in(was, id, keys)
    and core.has_merged(was, merger)
    and was.is_pair(merger)
    and (merger.lower_id == id or merger.upper_id == id)
    and has_rows(was, old_rows)
    and shrunk.changes_only(old_rows, id)
    and shrunk.row(id).size == keys.size
}

proof fn lists_pair<V: Owned>(
  was: Core,
  old_rows: Rows<V>,
  shrunk: Rows<V>,
  core: Core,
  merger: Merger,
  id: BlockId,
  keys: [u64],
) {
  spec (lower, upper) = (was.blocks.view(merger.lower_id), was.blocks.view(merger.upper_id))
  spec (lower_keys, upper_keys) =
    (keys_now(was, merger.lower_id, id, keys), keys_now(was, merger.upper_id, id, keys))

  require is_merging(was, old_rows, shrunk, core, merger, id, keys)

  claim core.changes_only(was, lower.low, upper.high) and merger.lower_id != merger.upper_id
  claim lists_keys(lower_keys, core.keys, lower.low, lower.high)
    and lower_keys.size == shrunk.row(merger.lower_id).size
  claim lists_keys(upper_keys, core.keys, upper.low, upper.high)
    and upper_keys.size == shrunk.row(merger.upper_id).size
  claim core.lists_span(joined(was, merger, id, keys), lower.low, upper.high)

  has_parts(was, divided, 0, merger.lower_id)
  has_parts(was, divided, 0, merger.upper_id)
  lists_block(was, lower.low)
  lists_block(was, upper.low)
  prove lists_keys(lower_keys, core.keys, lower.low, lower.high)
  prove lists_keys(upper_keys, core.keys, upper.low, upper.high)
  lists_both(lower_keys, upper_keys, core.keys, lower.low, upper.low, upper.high)
}

proof fn looks_up_both<V: Owned>(
  lower: [u64],
  upper: [u64],
  lower_values: [V],
  upper_values: [V],
  key: u64,
) {
  spec value = lookup(lower + upper, lower_values + upper_values, key)

  require is_increasing(lower + upper),
    lower.size == lower_values.size,
    upper.size == upper_values.size

  claim upper.has(key) or identical(value, lookup(lower, lower_values, key))
  claim lower.has(key) or identical(value, lookup(upper, upper_values, key))

  has_item_in_either(lower_values, upper_values, (lower + upper).find(key) else -1)
}

// `merged` are the rows once two were joined as `kept_id`, before they were dealt.
proof fn follows_merger<V: Owned>(
  was: Core,
  old_rows: Rows<V>,
  shrunk: Rows<V>,
  merged: Rows<V>,
  core: Core,
  rows: Rows<V>,
  merger: Merger,
  id: BlockId,
  kept_id: BlockId,
  keys: [u64],
) {
  spec (lower_id, upper_id, whole) = (merger.lower_id, merger.upper_id, merger.whole)
  spec (both, span) = (joined(was, merger, id, keys), span_of(was.blocks.view(id)))

  require is_merging(was, old_rows, shrunk, core, merger, id, keys)
  require merged.has_merged(shrunk, lower_id, upper_id, merger.absorbed_id, kept_id)
  require has_dealt(core, merged, rows, kept_id, whole, both)

  claim has_values(was, old_rows, core, rows, span, keys, shrunk.row(id))

  lists_pair(was, old_rows, shrunk, core, merger, id, keys)
  has_parts(was, divided, 0, lower_id)
  has_parts(was, divided, 0, upper_id)
  prove every key: u64 {
    whole.low <= key <= whole.high
      or identical(rows.row(core.trie.owner(key)), old_rows.row(was.trie.owner(key)))
  } by {
    spec owner = was.trie.owner(key)
    spec moved = merged.census().id_after(merger.absorbed_id, owner)
    keeps_block(was, core, whole.low, whole.high, key)
    prove owner != lower_id and owner != upper_id and shrunk.census().has(owner)
    prove moved != kept_id
      and merged.census().has(moved)
      and identical(merged.row(moved), old_rows.row(owner))
    prove core.trie.owner(key) == core.blocks.census().id_after(kept_id, moved)
  }

  keeps_values(was, old_rows, core, rows, whole, both, merged.row(kept_id))
  spec (lower, upper) = (was.blocks.view(lower_id), was.blocks.view(upper_id))
  spec (lower_keys, upper_keys) =
    (keys_now(was, lower_id, id, keys), keys_now(was, upper_id, id, keys))
  has_bounds(lower_keys, core.keys, lower.low, lower.high)
  has_bounds(upper_keys, core.keys, upper.low, upper.high)
  prove is_increasing(both)
  prove every key: u64 {
    if whole.low <= key <= whole.high {
      identical(
        lookup(both, merged.row(kept_id), key),
        if span.low <= key <= span.high {
          lookup(keys, shrunk.row(id), key)
        } else {
          value_in(was, old_rows, key)
        },
      )
    }
  } by {
    looks_up_both(lower_keys, upper_keys, shrunk.row(lower_id), shrunk.row(upper_id), key)
  }
}

// A row that has gained a value, at the position of its block's new key, has changed no other.
proof fn adds_value<V: Owned>(
  was: Core,
  old_rows: Rows<V>,
  core: Core,
  rows: Rows<V>,
  key: u64,
  at: Int,
  value: V,
) {
  spec (view, row) = (was.view_at(key), old_rows.row(was.trie.owner(key)))
  spec (keys, values) = (view.keys[..at] + [key] + view.keys[at..], row[..at] + [value] + row[at..])

  require has_rows(was, old_rows),
    0 <= at <= view.keys.size,
    core.has_keys_in(was, was.trie.owner(key), keys)
  require has_values(was, old_rows, core, rows, span_of(view), keys, values)

  claim every other: u64 {
    identical(
      value_in(core, rows, other),
      if other == key { some(value) } else { value_in(was, old_rows, other) },
    )
  } by {
    has_block(was, key)
    looks_up_added(view.keys, row, at, key, value, other)
  }
}

// The same, for one that has lost a value.
proof fn drops_value<V: Owned>(
  was: Core,
  old_rows: Rows<V>,
  core: Core,
  rows: Rows<V>,
  key: u64,
  at: Int,
) {
  spec (view, row) = (was.view_at(key), old_rows.row(was.trie.owner(key)))

  require was.is_valid(), has_rows(was, old_rows), view.keys.get(at) == key
  require has_values(
    was,
    old_rows,
    core,
    rows,
    span_of(view),
    view.keys[..at] + view.keys[at + 1..],
    row[..at] + row[at + 1..],
  )

  claim every other: u64 {
    identical(
      value_in(core, rows, other),
      if other == key { none } else { value_in(was, old_rows, other) },
    )
  } by {
    has_block(was, key)
    looks_up_around(view.keys, row, at, other)
  }
}

proof fn finds_last_value<V: Owned>(pairs: [(u64, V)], key: u64) {
  decreases pairs.size
  claim identical(
    last_value(pairs, key),
    pairs.get(pairs.find_last_where(pair => pair.0 == key) else -1)?.1,
  )

  if pairs.size > 0 { finds_last_value(pairs[..pairs.size - 1], key) }
}

// A stable sort leaves each key's last pair last.
proof fn keeps_last_values<V: Owned>(pairs: [(u64, V)], sorted: [(u64, V)]) {
  require sorted.sorted((a, b) => sort_key(a.0) < sort_key(b.0))
  require keeps_ties(sorted, pairs, (a, b) => sort_key(a.0) < sort_key(b.0))
  claim every key: u64 { identical(last_value(sorted, key), last_value(pairs, key)) } by {
    finds_last_value(sorted, key)
    finds_last_value(pairs, key)
  }
}
