// Finds the block that a key belongs to, by a binary search over the lengths of its prefixes.
//
// The representatives cut the keys from 0 to the largest into spans, one for each block, and each
// is the lowest key of its span. A prefix is filed if and only if it's empty, or the keys that
// start with it fall in more than one span. So it's a prefix of some representative, and all the
// shorter prefixes of that one are filed too, which is what makes a binary search possible.
//
// A filed prefix has a node, with a cell for each digit that can follow it. The cell has the block
// of the keys that continue with that digit, or is `divided` if they're in more than one.

import ./block { BlockId, Ends, Span }
import ./layout { Layout, max_levels, miss_cost, short_digit_bits }
import ./nodes { Node, Nodes }
import ./prefix { Level, low_mask }
import ./prefix_table { PrefixTable }

// No block has this id.
pub const divided: BlockId = 0xffff_ffff

// The main level is `main`, whose nodes are `main_nodes`. `counts` has the number of filed prefixes
// at each level, and the first `depth` levels have some. The layout is reviewed after
// `changes_to_review` more representatives come or go, or sooner if `strain()` passes `max_strain`.
pub type Trie {
  pub readonly ends: Ends,
  prefixes: PrefixTable,
  main: Level,
  main_nodes: Nodes,
  other_nodes: Nodes,
  layout: Layout,
  counts: [Size; max_levels + 1] = [0; max_levels + 1],
  depth: Int = 0,
  span_count: Size = 1,
  changes_to_review: Int = min_changes_to_review,
  max_strain: Int = min_strain_to_review,
  seed: u64,
}

const max_short_cells = 32

// These keep a small set from spending its time on reviews.
const min_changes_to_review = 4
const min_strain_to_review = 4 * miss_cost

// Returns a trie in which every key belongs to `block`.
pub fn Trie.new(block: BlockId, seed: u64) -> Trie { Trie.around(layout.top_level, block, seed) }

fn Trie.around(main: Level, block: BlockId, seed: u64) -> Trie {
  var trie = Trie {
    ends: Ends { first: block, last: block },
    prefixes: PrefixTable.new(seed, main.code(0).bit_width()),
    main,
    main_nodes: Nodes.new(main.digit_bits),
    other_nodes: Nodes.new(short_digit_bits),
    layout: Layout.around(main),
    seed,
  }

  _ = trie.add_prefix(0, 0, block)
  trie
}

// Makes just the first probe of the search. Returns the key's block, or `divided` if it'll take
// more probes to find.
pub inline fn Trie.probe(self, key: u64) -> BlockId {
  node = @prefixes.get_if_home(@main.code(key)) else return divided
  @main_nodes.cell(node, @main, key)
}

pub inline fn Trie.find(self, key: u64) -> BlockId {
  block = @probe(key)
  if block != divided { block } else { @longest_prefix(key).block }
}

// Guesses whether a range has only a few blocks, from how many of the main level's cells it covers.
pub inline fn Trie.is_short(self, low: u64, high: u64) -> Bool {
  (high - low) >> @main.low_bits < max_short_cells
}

// Returns the main level's cells from `low` up to `high`, or as many as are in the same node as the
// first. They hint at the blocks that a walk will need.
pub inline fn Trie.cells_up_from(self, low: u64, high: u64) -> [BlockId] {
  @main_cells(low, min(high, @main.highest(low)))
}

// The same, for those that are in the same node as the last.
pub inline fn Trie.cells_down_from(self, high: u64, low: u64) -> [BlockId] {
  @main_cells(max(low, @main.lowest(high)), high)
}

inline fn Trie.main_cells(self, low: u64, high: u64) -> [BlockId] {
  node = @prefixes.get(@main.code(low)) else return []
  @main_nodes.cells_of(node, @main.digit(low), @main.digit(high))
}

// A filed prefix of a key, and what its cell for that key has. `at` is the number of its level.
type Found { at: Int, node: Node, block: BlockId }

// The search's first split is at the main level, and the rest are halfway.
fn Trie.longest_prefix(self, key: u64) -> Found {
  var shortest = 0, longest = @depth - 1, at = min(@layout.main, longest)
  loop {
    level = @layout.levels[at]
    if @prefixes.get(level.code(key)) is some(node) {
      block = @nodes(at).cell(node, level, key)
      if block != divided { return Found { at, node, block } }
      shortest = at + 1
    } else {
      longest = at - 1
    }

    if shortest > longest { panic("a divided cell's prefix is filed") }
    at = (shortest + longest) / 2
  }
}

inline fn Trie.nodes(self, at: Int) -> edit Nodes {
  if at == @layout.main { @main_nodes } else { @other_nodes }
}

// Cuts a span in two, so that one starts at `representative`. Both still have the same block, and
// the caller has to assign another to one of them.
pub fn Trie.add_representative(edit self, representative: u64) {
  var found = @longest_prefix(representative)
  while representative & low_mask(@layout.levels[found.at].low_bits) != 0 {
    @set_cells(found.at, found.node, representative, representative, divided)
    found.at += 1
    found.node = @add_prefix(representative, found.at, found.block)
  }

  @span_count += 1
  @changes_to_review -= 1
}

// Joins the two spans that meet at `representative` into `whole`. They have to have the same block.
pub fn Trie.remove_representative(edit self, representative: u64, whole: Span) {
  found = @longest_prefix(representative)
  for at in reverse 1..=found.at {
    (parent, level) = (@layout.levels[at - 1], @layout.levels[at])
    if level.lowest(representative) < whole.low or whole.high < level.highest(representative) {
      break
    }

    @remove_prefix(representative, at)
    node = @prefixes.get(parent.code(representative)) else panic("a prefix's parent is filed")
    @set_cells(at - 1, node, representative, representative, found.block)
  }

  @span_count -= 1
  @changes_to_review -= 1
}

// Gives a whole span to another block. It takes longer for a span that covers more cells.
pub fn Trie.assign(edit self, span: Span, block: BlockId) {
  if span.low == 0 { @ends.first = block }
  if span.high == u64.max_value() { @ends.last = block }

  var low = span.low
  loop {
    found = @longest_prefix(low)
    level = @layout.levels[found.at]

    // If the span ends partway through a cell, that one is divided, and is left to the next pass.
    var high = min(span.high, level.highest(low))
    cell_mask = low_mask(level.low_bits)
    if high & cell_mask != cell_mask { high = (high & ~cell_mask) - 1 }

    @set_cells(found.at, found.node, low, high, block)
    if high == span.high { return }
    low = high + 1
  }
}

// Puts `value` in a node's cells, from the one for `low` to the one for `high`.
inline fn Trie.set_cells(edit self, at: Int, node: Node, low: u64, high: u64, value: BlockId) {
  level = @layout.levels[at]
  @nodes(at).fill(node, level.digit(low), level.digit(high), value)
}

// Files a prefix of `key` whose keys are all in `block`, and returns its node.
fn Trie.add_prefix(edit self, key: u64, at: Int, block: BlockId) -> Node {
  code = @layout.levels[at].code(key)
  node = @nodes(at).push(code, block)
  @prefixes.put(code, node)
  @counts[at] += 1
  @depth = max(@depth, at + 1)
  node
}

fn Trie.remove_prefix(edit self, key: u64, at: Int) {
  node = @prefixes.remove(@layout.levels[at].code(key)) else panic("the prefix is filed")
  if @nodes(at).swap_remove(node) is some(moved) { @prefixes.put(moved, node) }
  @counts[at] -= 1
  if @counts[at] == 0 { @depth = at }
}

// Moves the main level if the representatives have changed enough to suit another. Call it after
// adding or removing one, once each span has its own block.
pub inline fn Trie.adapt(edit self) {
  if @changes_to_review <= 0 or @strain() > @max_strain { @review() }
}

// Returns the part of the main level's cost that can grow quickly.
fn Trie.strain(self) -> Int {
  @main_nodes.cell_count() + @counts[@layout.main + 1] * miss_cost
}

// Each block's representative and id, in order.
type Listing { representatives: List<u64> = [], blocks: List<BlockId> = [] }

// This takes time in proportion to the number of blocks, and so do the changes between reviews.
fn Trie.review(edit self) {
  var listing = Listing {}
  listing.representatives.reserve_exact(@span_count)
  listing.blocks.reserve_exact(@span_count)
  @list_blocks(0, 0, edit listing)
  best = layout.best_main_level(listing.representatives, @main)
  if best != @main { @refile(best, listing) }

  @prefixes.set_min_slots(min(32 * @main_nodes.size(), @main_nodes.cell_count() / 4))
  @prefixes.avoid_collisions()
  @changes_to_review = max(@span_count / 2, min_changes_to_review)
  @max_strain = @strain() * 3 / 2 + min_strain_to_review
}

// Lists the blocks under the prefix at level `at` whose lowest key is `lowest`.
fn Trie.list_blocks(self, at: Int, lowest: u64, edit listing: Listing) {
  level = @layout.levels[at]
  node = @prefixes.get(level.code(lowest)) else panic("a divided cell's prefix is filed")
  for digit, block in @nodes(at).cells_of(node, 0, level.digit_values() - 1) {
    key = lowest | (u64(digit) << level.low_bits)
    if block == divided {
      // allow(may-not-terminate): each call is a level deeper, and there are at most 17.
      @list_blocks(at + 1, key, edit listing)
    } else if listing.blocks.last() != block {
      listing.representatives.push(key)
      listing.blocks.push(block)
    }
  }
}

// Starts again with another main level.
fn Trie.refile(edit self, main: Level, listing: Listing) {
  self = Trie.around(main, listing.blocks[listing.blocks.size - 1], @seed)
  for at in 1..listing.blocks.size {
    (low, next) = (listing.representatives[at - 1], listing.representatives[at])
    @add_representative(next)
    @assign(Span { low, high: next - 1 }, listing.blocks[at - 1])
  }
}
