// Why adding, removing and assigning spans leave the right tree.

part of trie

proof fn dividing_keeps_owners(was: Tree, tree: Tree, at: Int, key: u64) {
  spec layout = was.layout

  require was.is_linked(), tree.layout == layout, at == was.leaf(key), at + 1 < layout.size
  require every level in 0..=max_levels, other: u64 {
    tree.is_filed(level, other)
      == (was.is_filed(level, other) or (level == at + 1 and layout.shares(at + 1, key, other)))
  }

  require every level in 0..max_levels, other: u64 {
    if tree.is_filed(level, other) {
      tree.cell(level, other)
        == if not was.is_filed(level, other) {
          was.cell(at, key)
        } else if level == at and layout.shares(at + 1, key, other) {
          divided
        } else {
          was.cell(level, other)
        }
    }
  }

  claim tree.is_linked() and tree.leaf(key) == at + 1
  claim every other: u64 { tree.owner(other) == was.owner(other) }

  prove every other: u64 {
    if layout.shares(at + 1, key, other) {
      was.leaf(other) == at and was.owner(other) == was.cell(at, key)
    }
  } by {
    cell_owns(was, at, key, other)
  }

  prove every level in 0..max_levels, other: u64 {
    tree.is_filed(level + 1, other)
      == (tree.is_filed(level, other) and tree.cell(level, other) == divided)
  } by {
    is_link(was, level, other)
  }

  prove tree.is_linked()
  prove every other: u64 { tree.owner(other) == was.owner(other) }
}

// A new representative's prefixes have been filed down to level `last`, where it starts a cell.
proof fn adding_files(was: Tree, tree: Tree, representatives: SpecSet<u64>, added: u64, last: Int) {
  spec layout = was.layout

  require was.files(representatives),
    layout.is_valid(),
    tree.layout == layout,
    0 <= last < max_levels
  require layout.start(last + 1, added) == added
  require every at in 1..=last { layout.start(at, added) < added or was.is_filed(at, added) }
  require every at in 1..=max_levels, key: u64 {
    tree.is_filed(at, key)
      == (was.is_filed(at, key) or (at <= last and layout.shares(at, added, key)))
  }

  claim tree.files(representatives.with_key(added))

  prove every at in 1..=max_levels, key: u64 {
    tree.is_filed(at, key)
      == is_cut(representatives.with_key(added), layout.start(at, key), layout.end(at, key))
  } by {
    is_filed_if_cut(was, representatives, at, key)
    sharing_is_mutual(layout, at, added, key)
    if at > last { nests(layout, last + 1, at, added) }
  }
}

proof fn joining_keeps_owners(was: Tree, tree: Tree, at: Int, key: u64, block: BlockId) {
  spec layout = was.layout

  require was.is_linked(), tree.layout == layout, at > 0, was.is_filed(at, key)
  require every other: u64 {
    if layout.shares(at, key, other) {
      not was.is_filed(at + 1, other) and was.owner(other) == block
    }
  }

  require every level in 0..=max_levels, other: u64 {
    tree.is_filed(level, other)
      == (was.is_filed(level, other) and not (level == at and layout.shares(at, key, other)))
  }

  require every level in 0..max_levels, other: u64 {
    if tree.is_filed(level, other) {
      tree.cell(level, other)
        == if level == at - 1 and layout.shares(at, key, other) {
          block
        } else {
          was.cell(level, other)
        }
    }
  }

  claim tree.is_linked()
  claim every other: u64 { tree.owner(other) == was.owner(other) }

  prove every level in 0..max_levels, other: u64 {
    tree.is_filed(level + 1, other)
      == (tree.is_filed(level, other) and tree.cell(level, other) == divided)
  }
}

spec fn is_within(layout: Layout, at: Int, key: u64, span: Span) -> Bool {
  span.low <= layout.start(at, key) and layout.end(at, key) <= span.high
}

// Whether this is `was` without the prefixes of `key` that are below level `kept`.
spec fn Tree.is_pruned(self, was: Tree, key: u64, kept: Int) -> Bool {
  @layout == was.layout and every at in 0..=max_levels, other: u64 {
    @is_filed(at, other)
      == (was.is_filed(at, other) and not (at > kept and @layout.shares(at, key, other)))
  }
}

proof fn nothing_is_pruned(tree: Tree, key: u64) {
  require tree.is_linked()
  claim tree.is_pruned(tree, key, tree.leaf(key))

  prove every at in 0..=max_levels, other: u64 {
    if at > tree.leaf(key) and tree.layout.shares(at, key, other) { not tree.is_filed(at, other) }
  } by {
    are_alike(tree, at, key, other)
  }
}

// Whether `removed` is the only representative inside `whole`.
spec fn splits_only(representatives: SpecSet<u64>, removed: u64, whole: Span) -> Bool {
  whole.low < removed <= whole.high
    and are_ends(representatives, whole.low, whole.high)
    and every key: u64 {
      if whole.low < key <= whole.high { representatives.has(key) == (key == removed) }
    }
}

proof fn has_no_children(
  was: Tree,
  tree: Tree,
  representatives: SpecSet<u64>,
  removed: u64,
  whole: Span,
  at: Int,
) {
  spec layout = was.layout

  require was.files(representatives),
    layout.is_valid(),
    splits_only(representatives, removed, whole)
  require 0 < at < max_levels,
    tree.is_pruned(was, removed, at),
    is_within(layout, at, removed, whole)

  claim every key: u64 {
    if layout.shares(at, removed, key) { not tree.is_filed(at + 1, key) }
  } by {
    is_filed_if_cut(was, representatives, at + 1, key)
    sharing_is_mutual(layout, at, removed, key)
    sharing_is_mutual(layout, at + 1, removed, key)
    nests(layout, at, at + 1, key)
  }
}

// A representative's prefixes have been removed, up to the first that reaches out of `whole`.
proof fn removing_files(
  was: Tree,
  tree: Tree,
  representatives: SpecSet<u64>,
  removed: u64,
  whole: Span,
  kept: Int,
) {
  spec layout = was.layout

  require was.is_linked(), was.files(representatives), splits_only(representatives, removed, whole)
  require 0 <= kept <= was.leaf(removed), tree.is_pruned(was, removed, kept)
  require kept == was.leaf(removed) or is_within(layout, kept + 1, removed, whole)
  require kept == 0 or not is_within(layout, kept, removed, whole)

  claim tree.files(representatives.without(removed))

  prove every at in 1..=max_levels, key: u64 {
    tree.is_filed(at, key)
      == is_cut(representatives.without(removed), layout.start(at, key), layout.end(at, key))
  } by {
    is_filed_if_cut(was, representatives, at, key)
    sharing_is_mutual(layout, at, removed, key)
    if layout.shares(at, removed, key) {
      are_alike(was, at, removed, key)
      if at > kept {
        nests(layout, kept + 1, at, removed)
      } else {
        nests(layout, at, kept, removed)
        prove representatives.without(removed).has(whole.low)
        prove whole.high == largest or representatives.without(removed).has(whole.high + 1)
      }
    }
  }
}

// A representative is the first key of its cell, and so is the key after one that ends a cell.
spec fn Tree.starts_cell(self, key: u64) -> Bool { @layout.start(@leaf(key) + 1, key) == key }

proof fn representative_starts_cell(tree: Tree, representatives: SpecSet<u64>, key: u64) {
  require tree.is_linked(), tree.files(representatives), representatives.has(key)
  claim tree.starts_cell(key)
}

proof fn next_starts_cell(tree: Tree, at: Int, key: u64) {
  require tree.is_linked(),
    tree.is_filed(at, key),
    tree.layout.end(at + 1, key) == key,
    key < largest
  claim tree.starts_cell(key + 1)

  spec leaf = tree.leaf(key + 1)
  if tree.layout.shares(leaf + 1, key + 1, key) {
    are_alike(tree, leaf + 1, key + 1, key)
    is_link(tree, leaf, key)
    nests(tree.layout, at + 1, leaf + 1, key)
    prefix.shares_ends(key + 1, key, tree.layout.suffix_bits(leaf + 1))
  }
}

// A span that starts a cell at `low` has all of that cell, and the others before the one for
// `high`.
proof fn whole_cells_end(
  tree: Tree,
  representatives: SpecSet<u64>,
  span: Span,
  low: u64,
  high: u64,
) {
  spec layout = tree.layout
  spec at = tree.leaf(low)

  require tree.is_linked(),
    tree.files(representatives),
    are_ends(representatives, span.low, span.high)
  require span.low <= low <= span.high, high == min(span.high, layout.end(at, low))

  claim if layout.end(at + 1, high) != high {
    low < layout.start(at + 1, high)
      and layout.end(at + 1, layout.start(at + 1, high) - 1) == layout.start(at + 1, high) - 1
  }

  sharing_is_mutual(layout, at, low, high)
  sharing_is_mutual(layout, at + 1, low, high)
  nests(layout, at, at + 1, high)
  if low < layout.start(at + 1, high) {
    spec start = layout.start(at + 1, high)
    sharing_is_mutual(layout, at + 1, high, start)
    sharing_is_mutual(layout, at + 1, start - 1, start)
  }
}

proof fn filling_assigns(
  was: Tree,
  tree: Tree,
  representatives: SpecSet<u64>,
  at: Int,
  low: u64,
  high: u64,
  block: BlockId,
) {
  spec layout = was.layout

  require was.is_linked(),
    was.files(representatives),
    tree.is_filled(was, at, low, high, block),
    block != divided
  require was.is_filed(at, low),
    low <= high <= layout.end(at, low),
    not is_cut(representatives, low, high)
  require layout.start(at + 1, low) == low, layout.end(at + 1, high) == high

  claim tree.is_linked() and tree.files(representatives)
  claim every key: u64 {
    tree.owner(key) == if low <= key <= high { block } else { was.owner(key) }
  }

  prove every key: u64 {
    if low <= key <= high { was.leaf(key) == at }
  } by {
    is_link(was, at, key)
    are_alike(was, at, low, key)
    sharing_is_mutual(layout, at + 1, key, low)
    sharing_is_mutual(layout, at + 1, key, high)
  }

  prove every level in 0..max_levels, key: u64 {
    tree.is_filed(level + 1, key)
      == (tree.is_filed(level, key) and tree.cell(level, key) == divided)
  } by {
    is_link(was, level, key)
  }

  prove every key: u64 {
    tree.owner(key) == if low <= key <= high { block } else { was.owner(key) }
  }
}
