// What a trie's table and nodes mean, as a tree of prefixes.

part of trie

// The parts of a trie that decide its answers.
spec data Tree {
  layout: Layout,
  entries: SpecMap<u64, Size>,
  main_cells: List<u32>,
  other_cells: List<u32>,
}

spec fn Trie.tree(self) -> Tree {
  Tree {
    layout: @layout,
    entries: @prefixes.entries,
    main_cells: @main_nodes.cells,
    other_cells: @other_nodes.cells,
  }
}

spec fn Tree.node(self, at: Int, key: u64) -> Size? {
  if 0 <= at < min(@layout.size, max_levels) {
    @entries.get(@layout.levels[at].spec_code(key))
  } else {
    none
  }
}

// Whether the prefix of `key` at level `at` is in the table.
spec fn Tree.is_filed(self, at: Int, key: u64) -> Bool {
  opaque

  claim if result { 0 <= at < min(@layout.size, max_levels) }

  @node(at, key) is not none
}

// Returns what that prefix's node has for `key`.
spec fn Tree.cell(self, at: Int, key: u64) -> BlockId {
  opaque

  node = @node(at, key) else return divided
  cells = if at == @layout.main { @main_cells } else { @other_cells }
  cells.get(node + @layout.levels[at].spec_digit(key)) else divided
}

// The empty prefix is filed, and another is just if its parent's cell for it is divided.
spec fn Tree.is_linked(self) -> Bool {
  opaque

  @layout.is_valid()
    and (every key: u64 { @is_filed(0, key) })
    and every at in 0..max_levels, key: u64 {
      @is_filed(at + 1, key) == (@is_filed(at, key) and @cell(at, key) == divided)
    }
}

// Returns the level of the key's longest filed prefix.
spec fn Tree.leaf(self, key: u64) -> Int {
  opaque

  claim if @is_linked() {
    0 <= result < @layout.size
      and every at in 0..=max_levels { @is_filed(at, key) == (at <= result) }
  }

  @leaf_from(0, key)
}

spec fn Tree.leaf_from(self, at: Int, key: u64) -> Int {
  decreases max_levels - at
  claim at <= result
  claim if @is_linked() and 0 <= at {
    every level in at + 1..=max_levels { @is_filed(level, key) == (level <= result) }
  }

  claim if @is_filed(at, key) { @is_filed(result, key) }

  if at >= max_levels { return at }
  deeper = @leaf_from(at + 1, key)
  if @is_filed(at + 1, key) { deeper } else { at }
}

spec fn Tree.owner(self, key: u64) -> BlockId {
  opaque

  claim if @is_linked() { result != divided }

  @cell(@leaf(key), key)
}

// A prefix other than the empty one is filed just if a representative cuts its keys in two.
spec fn Tree.files(self, representatives: SpecSet<u64>) -> Bool {
  opaque

  every at in 1..=max_levels, key: u64 {
    @is_filed(at, key) == is_cut(representatives, @layout.start(at, key), @layout.end(at, key))
  }
}

// Whether this is what the search for `key` finds.
spec fn Trie.is_leaf(self, found: Found, key: u64) -> Bool {
  found.at == @tree().leaf(key)
    and @tree().node(found.at, key) == found.node
    and found.block == @tree().cell(found.at, key)
}

proof fn is_link(tree: Tree, at: Int, key: u64) {
  require tree.is_linked(), 0 <= at < max_levels
  claim tree.layout.is_valid()
  claim tree.is_filed(at, key) == (at <= tree.leaf(key))
    and tree.is_filed(at + 1, key) == (at < tree.leaf(key))
  claim if at <= tree.leaf(key) { (tree.cell(at, key) == divided) == (at < tree.leaf(key)) }
  claim tree.owner(key) == tree.cell(tree.leaf(key), key)
}

proof fn is_filed_if_cut(tree: Tree, representatives: SpecSet<u64>, at: Int, key: u64) {
  require tree.files(representatives), 1 <= at <= max_levels
  claim tree.is_filed(at, key)
    == is_cut(representatives, tree.layout.start(at, key), tree.layout.end(at, key))
}

// Sharing a prefix goes both ways.
proof fn sharing_is_mutual(layout: Layout, at: Int, key: u64, other: u64) {
  claim layout.shares(at, key, other) == layout.shares(at, other, key)
  claim if layout.shares(at, key, other) {
    layout.start(at, other) == layout.start(at, key)
      and layout.end(at, other) == layout.end(at, key)
  }

  if layout.shares(at, key, other) { prefix.shares_ends(key, other, layout.suffix_bits(at)) }
  if layout.shares(at, other, key) { prefix.shares_ends(other, key, layout.suffix_bits(at)) }
}

// Keys that share a prefix share its node, and those that share a cell get the same from it.
proof fn are_alike(tree: Tree, at: Int, key: u64, other: u64) {
  require tree.layout.is_valid(), 0 <= at, tree.layout.shares(at, key, other)
  claim tree.node(at, other) == tree.node(at, key)
    and tree.is_filed(at, other) == tree.is_filed(at, key)
  claim if tree.layout.shares(at + 1, key, other) { tree.cell(at, other) == tree.cell(at, key) }

  if at < tree.layout.size {
    codes_differ(tree.layout, at, key, at, other)
    prefix.digits_rise(tree.layout.levels[at], key, other)
  }
}

// A cell that isn't divided gives its block to all of its keys.
proof fn cell_owns(tree: Tree, at: Int, key: u64, other: u64) {
  require tree.is_linked(), tree.is_filed(at, key), tree.cell(at, key) != divided
  require tree.layout.shares(at + 1, key, other)
  claim tree.leaf(other) == at and tree.owner(other) == tree.cell(at, key)

  nests(tree.layout, at, at + 1, key)
  are_alike(tree, at, key, other)
}

pub proof fn has_ends(trie: Trie, key: u64) {
  require trie.is_valid()
  claim trie.owner(key) != divided and trie.representatives.has(0)
  claim trie.ends.first == trie.owner(0) and trie.ends.last == trie.owner(largest)
}
