// The trie's nodes of one size. A node has a cell for each digit that can follow its prefix.

must only panic explicitly

import ./prefix { DigitBits, Level }

// The index of a node's first cell.
pub type Node = Size

// `codes` has each node's prefix, so that a node can be filed again when it moves.
pub type Nodes {
  pub readonly digit_bits: DigitBits,
  codes: List<u64> = [],
  pub readonly cells: List<u32> = [],
  peak_size: Size = 0,
}
  claim @cells.size == @codes.size << @digit_bits

pub spec fn Nodes.width(self) -> Int { 1 << @digit_bits }

// Returns the code of the node that starts at this cell, if one does.
pub spec fn Nodes.code_at(self, node: Node) -> u64? {
  opaque

  claim if result is not none { node + @width() <= @cells.size } by { cases @digit_bits }

  if node == (node >> @digit_bits) << @digit_bits { @codes.get(node >> @digit_bits) } else { none }
}

pub proof fn never_overlap(nodes: Nodes, a: Node, b: Node) {
  require nodes.code_at(a) is not none, nodes.code_at(b) is not none
  claim a == b or a + nodes.width() <= b or b + nodes.width() <= a
}

pub fn Nodes.new(digit_bits: DigitBits) -> Nodes {
  claim result.digit_bits == digit_bits and every node: Node { result.code_at(node) is none }

  Nodes { digit_bits }
}

pub fn Nodes.size(self) -> Size {
  claim result <= @cells.size and result == @spec_size()

  @codes.size
}

// The twin of `size`, since a `proved require` can't call code (see yfast.stet).
pub spec fn Nodes.spec_size(self) -> Int { @codes.size }

pub fn Nodes.cell_count(self) -> Size { @cells.size }

// Returns the cell for `key`, in a node of this level.
pub inline fn Nodes.cell(self, node: Node, level: Level, key: u64) -> u32 {
  proved require @code_at(node) is not none, level.digit_bits <= @digit_bits
  claim result == @cells[node + level.digit(key)]

  @cells[node + level.digit(key)]
}

// Returns a node's cells for the digits from `first` to `last`.
pub inline fn Nodes.cells_of(self, node: Node, first: Int, last: Int) -> [u32] {
  proved require @code_at(node) is not none, 0 <= first <= last < @width()
  claim result == @cells[node + first..node + last + 1]

  @cells[node + first..node + last + 1]
}

// Puts `value` in those cells.
pub inline fn Nodes.fill(edit self, node: Node, first: Int, last: Int, value: u32) {
  proved require @code_at(node) is not none, 0 <= first <= last < @width()
  claim every other: Node { @code_at(other) == (old self).code_at(other) }
  claim @cells.size == (old @cells).size
  claim every at, cell in @cells {
    cell == if node + first <= at <= node + last { value } else { (old @cells)[at] }
  }

  @cells[node + first..node + last + 1].fill(value)
}

// Adds a node with `value` in every cell.
pub fn Nodes.push(edit self, code: u64, value: u32) -> Node {
  claim @size() == (old self).size() + 1
  claim result == (old @cells).size and @cells.size == result + @width()
  claim every other: Node {
    @code_at(other) == if other == result { some(code) } else { (old self).code_at(other) }
  }

  claim every at, cell in @cells {
    cell == if at < result { (old @cells)[at] } else { value }
  }

  node = @cells.size
  @codes.push(code)
  @cells.grow_by(1 << @digit_bits, value)
  @peak_size = max(@peak_size, @codes.size)
  node
}

// Removes a node. If another has moved there to fill the gap, this returns that one's code.
pub fn Nodes.swap_remove(edit self, node: Node) -> u64? {
  spec was = old self

  proved require was.code_at(node) is not none
  claim @size() == was.size() - 1
  claim @cells.size == was.cells.size - @width() and was.code_at(@cells.size) is not none
  claim result == if node == @cells.size { none } else { was.code_at(@cells.size) }
  claim every other: Node {
    @code_at(other)
      == if other == @cells.size {
        none
      } else if other == node {
        result
      } else {
        was.code_at(other)
      }
  }

  claim every at, cell in @cells {
    cell == was.cells[if node <= at < node + @width() { @cells.size + at - node } else { at }]
  }

  index = node >> @digit_bits
  _ = @codes.swap_remove(index)
  last = @codes.size << @digit_bits
  @cells.copy_items(last, node, 1 << @digit_bits)
  @cells.truncate(last)
  if @codes.size * 2 <= @peak_size {
    @codes.shrink_to_fit()
    @cells.shrink_to_fit()
    @peak_size = @codes.size
  }

  @codes.get(index)
}
