// Finds the block that a key belongs to, by a binary search over the lengths of its prefixes.
//
// The representatives cut the keys from 0 to the largest into spans, one for each block, and each
// is the lowest key of its span. A prefix is filed if and only if it's empty, or the keys that
// start with it fall in more than one span. So it's a prefix of some representative, and all the
// shorter prefixes of that one are filed too, which is what makes a binary search possible.
//
// A filed prefix has a node, with a cell for each digit that can follow it. The cell has the block
// of the keys that continue with that digit, or is `divided` if they're in more than one.

must only panic explicitly

part proofs/trie, proofs/trie_changes, proofs/trie_listing, proofs/trie_storage

import ./block { BlockId, Ends, Span }
import ./layout { Layout, codes_differ, max_levels, miss_cost, nests, short_digit_bits }
import ./nodes { Node, Nodes }
import ./prefix { Level, end_of, largest, low_mask, start_of }
import ./prefix_table { PrefixTable }

// No block has this id.
pub const divided: BlockId = 0xffff_ffff

// The main level is `main`, whose nodes are `main_nodes`. `counts` has the number of filed prefixes
// at each level, and the first `depth` levels have some. The layout is reviewed after
// `changes_to_review` more representatives come or go, or sooner if `strain()` passes `max_strain`.
// Only claims use `representatives`.
pub type Trie {
  pub readonly ends: Ends,
  prefixes: PrefixTable,
  main: Level,
  main_nodes: Nodes,
  other_nodes: Nodes,
  layout: Layout,
  counts: [Size; max_levels + 1] = [0; max_levels + 1],
  depth: Int = 0,
  span_count: Size = 1,
  changes_to_review: Int = min_changes_to_review,
  max_strain: Int = min_strain_to_review,
  seed: u64,
  pub readonly representatives: ProofOnly<SpecSet<u64>> = proof_only(SpecSet<u64>().with_key(0)),
}

// Returns the block that a key belongs to.
pub spec fn Trie.owner(self, key: u64) -> BlockId { @tree().owner(key) }

pub spec fn Trie.is_valid(self) -> Bool {
  opaque

  @is_stored()
    and @tree().is_linked()
    and @tree().files(@representatives)
    and @representatives.has(0)
    and @span_count == @representatives.size()
    and @ends.first == @owner(0)
    and @ends.last == @owner(largest)
}

// Whether the block changes at each representative, and nowhere else.
pub spec fn Trie.is_settled(self) -> Bool {
  opaque

  every key: u64 {
    key == 0 or @representatives.has(key) == (@owner(key) != @owner(key - 1))
  }
}

// Whether the keys from `low` to `high` are in more than one span.
pub spec fn is_cut(representatives: SpecSet<u64>, low: u64, high: u64) -> Bool {
  any key: u64 { representatives.has(key) and low < key <= high }
}

// Whether a span starts at `low`, and one ends at `high`.
pub spec fn are_ends(representatives: SpecSet<u64>, low: u64, high: u64) -> Bool {
  representatives.has(low) and (high == largest or representatives.has(high + 1))
}

// Whether the table has a prefix with this code.
pub spec fn Trie.has_code(self, code: u64) -> Bool { @prefixes.entries.has(code) }

// Whether `code` is for a prefix of `key` that has a level's length, and isn't followed by just
// zeros.
pub spec fn Trie.is_used_by(self, code: u64, key: u64) -> Bool {
  any at in 0..min(@layout.size, max_levels) {
    @layout.levels[at].spec_code(key) == code and @layout.start(at, key) < key
  }
}

pub spec fn Trie.has_owners_of(self, was: Trie) -> Bool {
  every key: u64 { @owner(key) == was.owner(key) }
}

const max_short_cells = 32

// These keep a small set from spending its time on reviews.
const min_changes_to_review = 4
const min_strain_to_review = 4 * miss_cost

// Returns a trie in which every key belongs to `block`.
pub fn Trie.new(block: BlockId, seed: u64) -> Trie {
  proved require block != divided
  claim result.is_valid() and result.representatives == SpecSet<u64>().with_key(0)
  claim every key: u64 { result.owner(key) == block }

  Trie.around(layout.top_level, block, seed)
}

fn Trie.around(main: Level, block: BlockId, seed: u64) -> Trie {
  proved require block != divided, main.digit_bits >= short_digit_bits
  claim result.is_valid() and result.representatives == SpecSet<u64>().with_key(0)
  claim every key: u64 { result.owner(key) == block }

  var trie = Trie {
    ends: Ends { first: block, last: block },
    prefixes: PrefixTable.new(seed, main.code(0).bit_width()),
    main,
    main_nodes: Nodes.new(main.digit_bits),
    other_nodes: Nodes.new(short_digit_bits),
    layout: Layout.around(main),
    seed,
  }

  _ = trie.add_prefix(0, 0, block)
  prove every at in 0..=max_levels, key: u64 { trie.tree().is_filed(at, key) == (at == 0) }
  prove trie.tree().is_linked()
  trie
}

// Makes just the first probe of the search. Returns the key's block, or `divided` if it'll take
// more probes to find.
pub inline fn Trie.probe(self, key: u64) -> BlockId {
  proved require @is_valid()
  claim result == divided or result == @owner(key)
  claim PrefixTable.get_if_home.calls.size == 1 and PrefixTable.get never called
  claim PrefixTable.get_if_home(code: @main.code(key)) called

  proof has_node(self, @layout.main, key)
  proof is_link(@tree(), @layout.main, key)

  node = @prefixes.get_if_home(@main.code(key)) else return divided
  @main_nodes.cell(node, @main, key)
}

pub inline fn Trie.find(self, key: u64) -> BlockId {
  proved require @is_valid()
  claim result == @owner(key) and result != divided
  claim Trie.probe.calls.size <= 1 and Trie.longest_prefix.calls.size <= 1

  // It looks up the main level's prefix, perhaps twice, and at most four others.
  claim PrefixTable.get_if_home.calls.size == 1
  claim PrefixTable.get_if_home(code: @main.code(key)) called
  claim PrefixTable.get.calls.size <= 4
    or (PrefixTable.get.calls.size == 5 and PrefixTable.get(code: @main.code(key)) called)

  block = @probe(key)
  if block != divided { block } else { @longest_prefix(key).block }
}

// Guesses whether a range has only a few blocks, from how many of the main level's cells it covers.
pub inline fn Trie.is_short(self, low: u64, high: u64) -> Bool {
  proved require low <= high

  (high - low) >> @main.low_bits < max_short_cells
}

// Returns the main level's cells from `low` up to `high`, or as many as are in the same node as the
// first. They hint at the blocks that a walk will need.
pub inline fn Trie.cells_up_from(self, low: u64, high: u64) -> [BlockId] {
  proved require @is_valid(), low <= high

  @main_cells(low, min(high, @main.highest(low)))
}

// The same, for those that are in the same node as the last.
pub inline fn Trie.cells_down_from(self, high: u64, low: u64) -> [BlockId] {
  proved require @is_valid(), low <= high

  proof prefix.shares_ends(high, max(low, @main.lowest(high)), @main.suffix_bits())
  @main_cells(max(low, @main.lowest(high)), high)
}

inline fn Trie.main_cells(self, low: u64, high: u64) -> [BlockId] {
  proved require @is_valid(), low <= high <= end_of(low, @main.suffix_bits())

  proof has_node(self, @layout.main, low)
  proof prefix.digits_rise(@main, low, high)

  node = @prefixes.get(@main.code(low)) else return []
  @main_nodes.cells_of(node, @main.digit(low), @main.digit(high))
}

// A filed prefix of a key, and what its cell for that key has. `at` is the number of its level.
type Found { at: Int, node: Node, block: BlockId }

// The search's first split is at the main level, if that has any prefixes, and the rest are
// halfway.
fn Trie.longest_prefix(self, key: u64) -> Found {
  proved require @is_stored(), @tree().is_linked()
  claim result.at == @tree().leaf(key) and @tree().node(result.at, key) == result.node
  claim result.block == @owner(key) and result.block == @tree().cell(result.at, key)

  // It looks up at most four prefixes besides the main level's.
  claim PrefixTable.get.calls.size <= 4 + Int(@layout.main < @depth)
  claim @layout.main >= @depth or PrefixTable.get(code: @main.code(key)) called
  claim never panics
  claim terminates

  var shortest = 0
  var longest = @depth - 1
  var at = if @layout.main < @depth { @layout.main } else { longest / 2 }
  loop {
    spec probes = PrefixTable.get.calls.size

    invariant 0 <= shortest <= @tree().leaf(key) <= longest < @depth and shortest <= at <= longest
    invariant probes <= 3 + Int(@layout.main < @depth)
    invariant max(at - shortest, longest - at) < (8 << Int(@layout.main < @depth)) >> probes
    invariant @layout.main >= @depth
      or (probes == 0 and at == @layout.main)
      or PrefixTable.get(code: @main.code(key)) called
    decreases longest - shortest

    proof has_node(self, at, key)
    level = @layout.levels[at]
    if @prefixes.get(level.code(key)) is some(node) {
      block = @nodes(at).cell(node, level, key)
      if block != divided { return Found { at, node, block } }
      shortest = at + 1
    } else {
      longest = at - 1
    }

    at = (shortest + longest) / 2
  }
}

inline fn Trie.nodes(self, at: Int) -> edit Nodes {
  if at == @layout.main { @main_nodes } else { @other_nodes }
}

// Cuts a span in two, so that one starts at `representative`. Both still have the same block, and
// the caller has to assign another to one of them.
pub fn Trie.add_representative(edit self, representative: u64) {
  spec was = old self

  proved require @is_valid(), not @representatives.has(representative)
  claim @is_valid() and @has_owners_of(was)
  claim @representatives == was.representatives.with_key(representative)
  claim terminates

  var found = @longest_prefix(representative)
  prove every at in 1..=found.at, key: u64 {
    if @layout.shares(at, representative, key) { @tree().is_filed(at, key) }
  } by {
    are_alike(@tree(), at, representative, key)
  }

  while representative & low_mask(@layout.levels[found.at].low_bits) != 0 {
    invariant @is_stored() and @tree().is_linked() and @layout == was.layout and @has_owners_of(was)

    decreases max_levels - found.at

    proof prefix.masks_find_ends(representative, @layout.levels[found.at].low_bits)
    found = @divide(found, representative)
  }

  proof prefix.masks_find_ends(representative, @layout.levels[found.at].low_bits)
  proof adding_files(was.tree(), @tree(), @representatives, representative, found.at)
  @representatives = proof_only(@representatives.with_key(representative))
  @span_count += 1
  @changes_to_review -= 1
}

// Files the next prefix of `key`, after its longest. Every key keeps its block.
inline fn Trie.divide(edit self, found: Found, key: u64) -> Found {
  spec was = (old self).tree()

  proved require @is_stored(),
    @tree().is_linked(),
    @is_leaf(found, key),
    found.at + 1 < @layout.size
  claim @is_stored() and @tree().is_linked() and @has_owners_of(old self)
  claim result.at == found.at + 1 and @is_leaf(result, key)
  claim every at in 0..=max_levels, other: u64 {
    @tree().is_filed(at, other)
      == (was.is_filed(at, other) or (at == result.at and @layout.shares(at, key, other)))
  }

  @set_cells(found.at, found.node, key, key, divided)
  node = @add_prefix(key, found.at + 1, found.block)
  proof dividing_keeps_owners(was, @tree(), found.at, key)
  Found { at: found.at + 1, node, block: found.block }
}

// Joins the two spans that meet at `representative` into `whole`. They have to have the same block.
pub fn Trie.remove_representative(edit self, representative: u64, whole: Span) {
  spec was = old self

  proved require @is_valid(), whole.low < representative <= whole.high
  proved require are_ends(@representatives, whole.low, whole.high)
  proved require every key: u64 {
    if whole.low < key <= whole.high { @representatives.has(key) == (key == representative) }
  }

  proved require every key: u64 {
    if whole.low <= key <= whole.high { @owner(key) == @owner(representative) }
  }

  claim @is_valid() and @has_owners_of(was)
  claim @representatives == was.representatives.without(representative)

  found = @longest_prefix(representative)
  spec var kept = found.at
  proof nothing_is_pruned(@tree(), representative)
  for at in reverse 1..found.at + 1 {
    invariant @is_stored() and @tree().is_linked() and @layout == was.layout and @has_owners_of(was)
    invariant kept == at - 1 and @tree().is_pruned(was.tree(), representative, kept)
    invariant kept == found.at or is_within(@layout, kept + 1, representative, whole)

    level = @layout.levels[at]
    if level.lowest(representative) < whole.low or whole.high < level.highest(representative) {
      break
    }

    proof has_no_children(was.tree(), @tree(), @representatives, representative, whole, at)
    @join(at, representative, found.block)
    spec kept -= 1
  }

  proof removing_files(was.tree(), @tree(), @representatives, representative, whole, kept)
  @representatives = proof_only(@representatives.without(representative))
  @span_count -= 1
  @changes_to_review -= 1
}

// Removes a prefix of `key` whose keys are all in `block`. Every key keeps its block.
inline fn Trie.join(edit self, at: Int, key: u64, block: BlockId) {
  spec was = (old self).tree()

  proved require @is_stored(), @tree().is_linked(), at > 0, @tree().is_filed(at, key)
  proved require every other: u64 {
    if @layout.shares(at, key, other) {
      not @tree().is_filed(at + 1, other) and @owner(other) == block
    }
  }

  claim @is_stored() and @tree().is_linked() and @has_owners_of(old self)
  claim every level in 0..=max_levels, other: u64 {
    @tree().is_filed(level, other)
      == (was.is_filed(level, other) and not (level == at and @layout.shares(at, key, other)))
  }

  prove every level in at + 1..max_levels, other: u64 {
    if was.is_filed(level, other) {
      was.is_filed(at, other) and not @layout.shares(at, key, other)
    }
  }

  @remove_prefix(key, at)
  node = @prefixes.get(@layout.levels[at - 1].code(key)) else never
  @set_cells(at - 1, node, key, key, block)
  proof joining_keeps_owners(was, @tree(), at, key, block)
}

// Gives a whole span to another block. It takes longer for a span that covers more cells.
pub fn Trie.assign(edit self, span: Span, block: BlockId) {
  spec was = old self

  proved require @is_valid(), block != divided
  proved require are_ends(@representatives, span.low, span.high),
    not is_cut(@representatives, span.low, span.high)
  claim @is_valid()
  claim every key: u64 {
    @owner(key) == if span.low <= key <= span.high { block } else { was.owner(key) }
  }

  claim terminates

  if span.low == 0 { @ends.first = block }
  if span.high == largest { @ends.last = block }

  var low = span.low
  proof representative_starts_cell(@tree(), @representatives, low)
  loop {
    invariant span.low <= low <= span.high and @tree().starts_cell(low)
    invariant every key: u64 {
      @owner(key) == if span.low <= key < low { block } else { was.owner(key) }
    }

    decreases span.high - low

    found = @longest_prefix(low)
    level = @layout.levels[found.at]

    // If the span ends partway through a cell, that one is divided, and is left to the next pass.
    var high = min(span.high, level.highest(low))
    cell_mask = low_mask(level.low_bits)
    proof prefix.masks_find_ends(high, level.low_bits)
    proof whole_cells_end(@tree(), @representatives, span, low, high)
    if high & cell_mask != cell_mask { high = (high & ~cell_mask) - 1 }

    spec before = @tree()
    @set_cells(found.at, found.node, low, high, block)
    proof filling_assigns(before, @tree(), @representatives, found.at, low, high, block)
    if high == span.high { return }
    proof are_alike(@tree(), found.at, low, high)
    proof next_starts_cell(@tree(), found.at, high)
    low = high + 1
  }
}

// Puts `value` in a node's cells, from the one for `low` to the one for `high`.
inline fn Trie.set_cells(edit self, at: Int, node: Node, low: u64, high: u64, value: BlockId) {
  proved require @is_stored(), @tree().node(at, low) == node, low <= high <= @layout.end(at, low)
  claim @is_stored() and @tree().is_filled((old self).tree(), at, low, high, value)

  spec was = self
  proof has_node(self, at, low)
  proof prefix.digits_rise(@layout.levels[at], low, high)

  level = @layout.levels[at]
  @nodes(at).fill(node, level.digit(low), level.digit(high), value)
  prove every other_at in 0..=max_levels, key: u64 {
    @tree().is_filed(other_at, key) == was.tree().is_filed(other_at, key)
  }

  prove @is_stored()
  prove every other_at in 0..max_levels, key: u64 {
    if was.tree().is_filed(other_at, key) {
      @tree().cell(other_at, key)
        == if other_at == at and @layout.start(at + 1, low) <= key <= @layout.end(at + 1, high) {
          value
        } else {
          was.tree().cell(other_at, key)
        }
    }
  } by {
    has_node(was, other_at, key)
    has_node(self, other_at, key)
    is_among_cells(was, at, low, high, other_at, key)
  }
}

// Files a prefix of `key` whose keys are all in `block`, and returns its node.
fn Trie.add_prefix(edit self, key: u64, at: Int, block: BlockId) -> Node {
  spec was = (old self).tree()

  proved require @is_stored(), 0 <= at < @layout.size, not @tree().is_filed(at, key)
  claim @is_stored() and @tree().node(at, key) == result
  claim every level in 0..=max_levels, other: u64 {
    @tree().is_filed(level, other)
      == (was.is_filed(level, other) or (level == at and @layout.shares(at, key, other)))
  }

  claim every level in 0..max_levels, other: u64 {
    if @tree().is_filed(level, other) {
      @tree().cell(level, other)
        == if was.is_filed(level, other) { was.cell(level, other) } else { block }
    }
  }

  proof has_node(self, at, key)

  code = @layout.levels[at].code(key)
  node = @nodes(at).push(code, block)
  @prefixes.put(code, node)
  @counts[at] += 1
  @depth = max(@depth, at + 1)
  proof counts_follow(was.entries, code, node)
  proof is_only_at(@layout, at, key)
  prove has_nodes(@prefixes.entries, @main, @main_nodes, @other_nodes)
  prove every level in 0..=max_levels, other: u64 {
    @tree().is_filed(level, other)
      == (was.is_filed(level, other) or (level == at and @layout.shares(at, key, other)))
  } by {
    if level < @layout.size { codes_differ(@layout, at, key, level, other) }
  }

  prove @is_stored()
  prove every level in 0..max_levels, other: u64 {
    if @tree().is_filed(level, other) {
      @tree().cell(level, other)
        == if was.is_filed(level, other) { was.cell(level, other) } else { block }
    }
  } by {
    has_node(self, level, other)
  }

  node
}

fn Trie.remove_prefix(edit self, key: u64, at: Int) {
  spec was = (old self).tree()

  proved require @is_stored(), @tree().is_filed(at, key)
  proved require every level in at + 1..max_levels, other: u64 {
    if was.is_filed(level, other) {
      was.is_filed(at, other) and not @layout.shares(at, key, other)
    }
  }

  claim @is_stored()
  claim every level in 0..=max_levels, other: u64 {
    @tree().is_filed(level, other)
      == (was.is_filed(level, other) and not (level == at and @layout.shares(at, key, other)))
  }

  claim every level in 0..max_levels, other: u64 {
    if @tree().is_filed(level, other) { @tree().cell(level, other) == was.cell(level, other) }
  }

  spec before = self
  proof has_node(self, at, key)
  proof is_only_at(@layout, at, key)
  code = @layout.levels[at].code(key)
  node = @prefixes.remove(code) else never
  proof counts_follow(was.entries, code, node)
  if @nodes(at).swap_remove(node) is some(moved) {
    prove was.entries.has(moved) and moved != code and moved != 0
    proof counts_follow(@prefixes.entries, moved, node)
    @prefixes.put(moved, node)
  }

  @counts[at] -= 1
  prove has_counts(@prefixes.entries, @layout, @counts)
  proof nodes_follow_removal(before, @prefixes.entries, @main_nodes, @other_nodes, code, node)
  prove every level in 0..=max_levels, other: u64 {
    @tree().is_filed(level, other)
      == (was.is_filed(level, other) and not (level == at and @layout.shares(at, key, other)))
  } by {
    if level < @layout.size { codes_differ(@layout, at, key, level, other) }
  }

  prove every other: u64 {
    if @tree().is_filed(at, other) { @counts[at] > 0 }
  } by {
    is_counted(@tree(), at, other)
  }

  if @counts[at] == 0 { @depth = at }
  prove every level in @depth..max_levels, other: u64 { not @tree().is_filed(level, other) }
  prove every other, _ in @prefixes.entries { @layout.is_code(other) } by {
    prove was.entries.has(other)
  }

  prove @prefixes.entries.size() == was.entries.size() - 1
  prove every level in 0..max_levels, other: u64 {
    if @tree().is_filed(level, other) { @tree().cell(level, other) == was.cell(level, other) }
  } by {
    has_node(before, level, other)
    has_node(self, level, other)
    if was.node(level, other) is some(old_node) {
      spec is_beside = (level == @layout.main) == (at == @layout.main)
      spec has_moved = is_beside and old_node == @nodes(at).cells.size
      prove @layout.levels[level].code(other) != code
      prove @tree().node(level, other) == if has_moved { node } else { old_node }
      if is_beside { nodes.never_overlap(before.nodes(at), node, old_node) }
    }
  }
}

// Moves the main level if the representatives have changed enough to suit another. Call it after
// adding or removing one, once each span has its own block.
pub inline fn Trie.adapt(edit self) {
  proved require @is_valid(), @is_settled()
  claim @is_valid() and @has_owners_of(old self) and @representatives == old @representatives

  if @changes_to_review <= 0 or @strain() > @max_strain { @review() }
}

// Returns the part of the main level's cost that can grow quickly.
fn Trie.strain(self) -> Int {
  proved require @is_valid()
  claim 0 <= result <= 1 << 57

  @main_nodes.cell_count() + @counts[@layout.main + 1] * miss_cost
}

// Each block's representative and id, in order.
type Listing { representatives: List<u64> = [], blocks: List<BlockId> = [] }

// This takes time in proportion to the number of blocks, and so do the changes between reviews.
fn Trie.review(edit self) {
  proved require @is_valid(), @is_settled()
  claim @is_valid() and @has_owners_of(old self) and @representatives == old @representatives

  var listing = Listing {}
  listing.representatives.reserve_exact(@span_count)
  listing.blocks.reserve_exact(@span_count)
  @list_blocks(0, 0, edit listing)
  best = layout.best_main_level(listing.representatives, @main)
  if best != @main { @refile(best, listing) }

  @prefixes.set_min_slots(min(32 * @main_nodes.size(), @main_nodes.cell_count() / 4))
  @prefixes.avoid_collisions()
  @changes_to_review = max(@span_count / 2, min_changes_to_review)
  @max_strain = @strain() * 3 / 2 + min_strain_to_review
}

// Lists the blocks under the prefix at level `at` whose lowest key is `lowest`.
fn Trie.list_blocks(self, at: Int, lowest: u64, edit listing: Listing) {
  proved require @is_valid(),
    @is_settled(),
    @tree().is_filed(at, lowest),
    @layout.start(at, lowest) == lowest
  proved require listing.lists(self, lowest)
  decreases max_levels - at
  claim listing.lists(self, @layout.end(at, lowest) + 1)
  claim terminates

  proof has_node(self, at, lowest)
  proof prefix.digits_tile(@layout.levels[at], lowest, 0)

  level = @layout.levels[at]
  node = @prefixes.get(level.code(lowest)) else never
  for digit, block in @nodes(at).cells_of(node, 0, level.digit_values() - 1) {
    invariant listing.lists(self, lowest + (digit << level.low_bits))

    proof prefix.digits_tile(level, lowest, digit)
    key = lowest | (u64(digit) << level.low_bits)
    proof are_alike(@tree(), at, lowest, key)
    proof has_node(self, at, key)
    prove block == @tree().cell(at, key)
    if block == divided {
      @list_blocks(at + 1, key, edit listing)
    } else {
      proof cell_owns(@tree(), at, key, key)
      proof cell_owns(@tree(), at, key, @layout.end(at + 1, key))
      prove not is_cut(@representatives, key, @layout.end(at + 1, key)) by {
        prove not @tree().is_filed(at + 1, key)
      }

      spec before = listing
      if listing.blocks.last() != block {
        listing.representatives.push(key)
        listing.blocks.push(block)
      }

      proof cell_is_listed(self, before, listing, key, @layout.end(at + 1, key))
    }
  }
}

// Starts again with another main level.
fn Trie.refile(edit self, main: Level, listing: Listing) {
  spec was = old self

  proved require @is_valid(),
    @is_settled(),
    listing.lists(self, 1 << 64),
    main.digit_bits >= short_digit_bits
  claim @is_valid() and @has_owners_of(was) and @representatives == was.representatives

  prove listing.representatives.has(0) and listing.representatives[0] == 0

  self = Trie.around(main, listing.blocks[listing.blocks.size - 1], @seed)
  for at in 1..listing.blocks.size {
    spec done = listing.representatives[at - 1]

    invariant every key: u64 {
      @representatives.has(key) == (was.representatives.has(key) and key <= done)
    }

    invariant every key: u64 {
      @owner(key) == was.owner(if key < done { key } else { largest })
    }

    (low, next) = (listing.representatives[at - 1], listing.representatives[at])
    prove not is_cut(was.representatives, low, next - 1)
    prove every key: u64 {
      if low <= key < next { was.owner(key) == was.owner(low) }
    } by {
      span_has_one_block(was, low, key)
    }

    @add_representative(next)
    @assign(Span { low, high: next - 1 }, listing.blocks[at - 1])
  }

  spec last = listing.representatives[listing.blocks.size - 1]
  prove not is_cut(was.representatives, last, largest)
  prove every key: u64 {
    if last <= key { was.owner(key) == was.owner(last) }
  } by {
    span_has_one_block(was, last, key)
  }
}
