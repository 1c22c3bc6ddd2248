// How the table, the nodes and the counts agree with each other.

part of trie

// Whether the table, the nodes and the counts agree with each other.
spec fn Trie.is_stored(self) -> Bool {
  @prefixes.is_valid()
    and @layout.is_valid()
    and @main == @layout.levels[@layout.main]
    and @main.digit_bits >= short_digit_bits
    and @main_nodes.digit_bits == @main.digit_bits
    and @other_nodes.digit_bits == short_digit_bits
    and @prefixes.entries.size() == @main_nodes.spec_size() + @other_nodes.spec_size()
    and has_nodes(@prefixes.entries, @main, @main_nodes, @other_nodes)
    and has_counts(@prefixes.entries, @layout, @counts)
    and (every code, _ in @prefixes.entries { @layout.is_code(code) })
    and 0 <= @depth <= @layout.size
    and every at in @depth..max_levels, key: u64 { not @tree().is_filed(at, key) }
}

// Each entry has a node of the right size, and each node has an entry.
spec fn has_nodes(
  entries: SpecMap<u64, Size>,
  main: Level,
  main_nodes: Nodes,
  other_nodes: Nodes,
) -> Bool {
  opaque

  (every code, node in entries {
    if is_at(main, code) {
      main_nodes.code_at(node) == code
    } else {
      other_nodes.code_at(node) == code
    }
  })
    and (every node: Node {
      if main_nodes.code_at(node) is some(code) { entries.get(code) == node and is_at(main, code) }
    })
    and every node: Node {
      if other_nodes.code_at(node) is some(code) {
        entries.get(code) == node and not is_at(main, code)
      }
    }
}

spec fn is_at(level: Level, code: u64) -> Bool { code.leading_zeros() == level.suffix_bits() - 1 }

spec fn has_counts(
  entries: SpecMap<u64, Size>,
  layout: Layout,
  counts: [Size; max_levels + 1],
) -> Bool {
  every at in 0..=max_levels {
    counts[at]
      == if at < min(layout.size, max_levels) { count_at(entries, layout.levels[at]) } else { 0 }
  }
}

spec fn count_at(entries: SpecMap<u64, Size>, level: Level) -> Int {
  opaque

  claim 0 <= result <= entries.size()

  entries.entry_list().count(entry => is_at(level, entry.key))
}

proof fn counts_follow(entries: SpecMap<u64, Size>, code: u64, node: Size) {
  claim every level: Level {
    count_at(entries.with_entry(code, node), level)
      == count_at(entries, level) + Int(is_at(level, code) and not entries.has(code))
  }

  claim every level: Level {
    count_at(entries.without(code), level)
      == count_at(entries, level) - Int(is_at(level, code) and entries.has(code))
  }
}

proof fn is_counted(tree: Tree, at: Int, key: u64) {
  require tree.is_filed(at, key)
  claim count_at(tree.entries, tree.layout.levels[at]) > 0
}

proof fn is_only_at(layout: Layout, at: Int, key: u64) {
  require layout.is_valid(), 0 <= at < layout.size
  claim layout.is_code(layout.levels[at].spec_code(key))
  claim every level in 0..layout.size {
    is_at(layout.levels[level], layout.levels[at].spec_code(key)) == (level == at)
  } by {
    codes_differ(layout, at, key, level, key)
  }
}

// A filed prefix has a node, and that has its code.
proof fn has_node(trie: Trie, at: Int, key: u64) {
  require trie.is_stored(), 0 <= at < trie.layout.size
  claim trie.layout.levels[at].digit_bits <= trie.nodes(at).digit_bits
  claim is_at(trie.main, trie.layout.levels[at].spec_code(key)) == (at == trie.layout.main)
  claim trie.tree().is_filed(at, key) == (trie.tree().node(at, key) is not none)
  claim if trie.tree().node(at, key) is some(node) {
    trie.nodes(at).code_at(node) == trie.layout.levels[at].spec_code(key)
      and trie.tree().cell(at, key)
        == trie.nodes(at).cells[node + trie.layout.levels[at].spec_digit(key)]
  }

  codes_differ(trie.layout, at, key, trie.layout.main, key)
}

// Whether this is `was` with `value` in some cells of one node, and no other change.
spec fn Tree.is_filled(self, was: Tree, at: Int, low: u64, high: u64, value: BlockId) -> Bool {
  @layout == was.layout
    and (every level in 0..=max_levels, key: u64 {
      @is_filed(level, key) == was.is_filed(level, key)
    })
    and every level in 0..max_levels, key: u64 {
      if was.is_filed(level, key) {
        @cell(level, key)
          == if level == at and @layout.start(at + 1, low) <= key <= @layout.end(at + 1, high) {
            value
          } else {
            was.cell(level, key)
          }
      }
    }
}

// A key's cell is among those from `low`'s to `high`'s just if the key is among their keys.
proof fn is_among_cells(trie: Trie, at: Int, low: u64, high: u64, key_at: Int, key: u64) {
  spec layout = trie.layout

  require trie.is_stored(), trie.tree().is_filed(at, low), trie.tree().is_filed(key_at, key)
  require low <= high <= layout.end(at, low)

  claim if trie.tree().node(at, low) is some(node)
      and trie.tree().node(key_at, key) is some(key_node) {
    ((at == layout.main) == (key_at == layout.main)
        and node + layout.levels[at].spec_digit(low)
          <= key_node + layout.levels[key_at].spec_digit(key)
          <= node + layout.levels[at].spec_digit(high))
      == (key_at == at and layout.start(at + 1, low) <= key <= layout.end(at + 1, high))
  }

  has_node(trie, at, low)
  has_node(trie, key_at, key)
  codes_differ(layout, at, low, key_at, key)
  prefix.shares_ends(low, high, layout.suffix_bits(at))
  nests(layout, at, at + 1, low)
  nests(layout, at, at + 1, high)
  if key_at == at and layout.shares(at, low, key) {
    prefix.digits_rise(layout.levels[at], low, key)
    prefix.digits_rise(layout.levels[at], high, key)
  } else {
    if trie.tree().node(at, low) is some(node)
        and trie.tree().node(key_at, key) is some(key_node)
        and (at == layout.main) == (key_at == layout.main) {
      nodes.never_overlap(trie.nodes(at), node, key_node)
    }
  }
}

// Whether this is `was` with its last node in place of `node`.
spec fn is_swapped(nodes: Nodes, was: Nodes, node: Node) -> Bool {
  last = nodes.cells.size
  last <= was.cells.size and was.code_at(last) is not none and every other: Node {
    nodes.code_at(other)
      == if other == last {
        none
      } else {
        was.code_at(if other == node { last } else { other })
      }
  }
}

// A node has been removed with its entry, and the entry of the one that moved has been updated.
proof fn nodes_follow_removal(
  was: Trie,
  entries: SpecMap<u64, Size>,
  main_nodes: Nodes,
  other_nodes: Nodes,
  code: u64,
  node: Node,
) {
  spec is_main = is_at(was.main, code)
  spec nodes = if is_main { main_nodes } else { other_nodes }
  spec old_nodes = if is_main { was.main_nodes } else { was.other_nodes }

  require has_nodes(was.prefixes.entries, was.main, was.main_nodes, was.other_nodes)
  require was.prefixes.entries.get(code) == node, is_swapped(nodes, old_nodes, node)
  require if is_main {
    identical(other_nodes, was.other_nodes)
  } else {
    identical(main_nodes, was.main_nodes)
  }

  require every other: u64 {
    entries.get(other)
      == if other == code {
        none
      } else if old_nodes.code_at(nodes.cells.size) == other {
        some(node)
      } else {
        was.prefixes.entries.get(other)
      }
  }

  claim has_nodes(entries, was.main, main_nodes, other_nodes)
}

pub proof fn has_just_used_codes(trie: Trie, code: u64) {
  spec layout = trie.layout

  require trie.is_valid()

  claim trie.has_code(code)
    == (code == 1 or any key: u64 { trie.representatives.has(key) and trie.is_used_by(code, key) })

  prove trie.is_stored() and trie.tree().is_linked() and trie.tree().files(trie.representatives)
  prove every key: u64 { layout.levels[0].spec_code(key) == 1 }
  prove trie.has_code(1)
  prove every at in 0..layout.size, key: u64 {
    if trie.representatives.has(key) and layout.start(at, key) < key {
      trie.has_code(layout.levels[at].spec_code(key))
    }
  } by {
    if at > 0 { is_filed_if_cut(trie.tree(), trie.representatives, at, key) }
  }

  prove every at in 1..layout.size, key: u64 {
    if layout.levels[at].spec_code(key) == code and trie.has_code(code) {
      any other: u64 {
        trie.representatives.has(other) and trie.is_used_by(code, other)
      }
    }
  } by {
    is_filed_if_cut(trie.tree(), trie.representatives, at, key)
    prove every other: u64 {
      if layout.start(at, key) < other <= layout.end(at, key) { trie.is_used_by(code, other) }
    } by {
      codes_differ(layout, at, key, at, other)
      sharing_is_mutual(layout, at, key, other)
    }
  }

  prove if trie.has_code(code) { layout.is_code(code) }
}
