// The trie's nodes of one size. A node has a cell for each digit that can follow its prefix.

import ./prefix { DigitBits, Level }

// The index of a node's first cell.
pub type Node = Size

// `codes` has each node's prefix, so that a node can be filed again when it moves.
pub type Nodes {
  digit_bits: DigitBits,
  codes: List<u64> = [],
  cells: List<u32> = [],
  peak_size: Size = 0,
}

pub fn Nodes.new(digit_bits: DigitBits) -> Nodes { Nodes { digit_bits } }

pub fn Nodes.size(self) -> Size { @codes.size }

pub fn Nodes.cell_count(self) -> Size { @cells.size }

// Returns the cell for `key`, in a node of this level.
pub inline fn Nodes.cell(self, node: Node, level: Level, key: u64) -> edit u32 {
  @cells[node + level.digit(key)]
}

// Returns a node's cells for the digits from `first` to `last`.
pub fn Nodes.cells_of(self, node: Node, first: Int, last: Int) -> edit [u32] {
  @cells[node + first..node + last + 1]
}

// Adds a node with `value` in every cell.
pub fn Nodes.push(edit self, code: u64, value: u32) -> Node {
  node = @cells.size
  @codes.push(code)
  @cells.grow_by(1 << @digit_bits, value)
  @peak_size = max(@peak_size, @codes.size)
  node
}

// Removes a node. If another has moved there to fill the gap, this returns that one's code.
pub fn Nodes.swap_remove(edit self, node: Node) -> u64? {
  index = node >> @digit_bits
  _ = @codes.swap_remove(index)
  last = @codes.size << @digit_bits
  @cells.copy_items(last, node, 1 << @digit_bits)
  @cells.truncate(last)
  if @codes.size * 2 <= @peak_size {
    @codes.shrink_to_fit()
    @cells.shrink_to_fit()
    @peak_size = @codes.size
  }

  @codes.get(index)
}
