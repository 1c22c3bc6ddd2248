// The trie's nodes of one size. A node has a cell for each digit that can follow its prefix.

import ./dense_list { is_mostly_spare }
import ./prefix { DigitBits, Level }

// `codes` has each node's prefix, so that a node can be filed again when it moves.
pub type Nodes {
  digit_bits: DigitBits,
  codes: List<u64> = [],
  cells: List<u32> = [],
  peak_size: Size = 0,
}

pub fn Nodes.new(digit_bits: DigitBits) -> Nodes { Nodes { digit_bits } }

pub fn Nodes.size(self) -> Size { @codes.size }

pub fn Nodes.cell_count(self) -> Size { @cells.size }

// Returns the cell for `key`, in a node of this level.
pub inline fn Nodes.cell(self, node: u32, level: Level, key: u64) -> edit u32 {
  @cells[@start(node) + level.digit(key)]
}

// Returns a node's cells for the digits from `first` to `last`.
pub fn Nodes.cells_of(self, node: u32, first: Int, last: Int) -> edit [u32] {
  @cells[@start(node) + first..@start(node) + last + 1]
}

// Adds a node with `value` in every cell, and returns its index.
pub fn Nodes.push(edit self, code: u64, value: u32) -> u32 {
  node = u32(@codes.size)
  @codes.push(code)
  @cells.grow_by(1 << @digit_bits, value)
  @peak_size = max(@peak_size, @codes.size)
  node
}

// Removes a node. If another has moved to its index to fill the gap, this returns that one's code.
pub fn Nodes.swap_remove(edit self, node: u32) -> u64? {
  _ = @codes.swap_remove(node)
  end = @start(u32(@codes.size))
  @cells.copy_items(end, @start(node), 1 << @digit_bits)
  @cells.truncate(end)
  if is_mostly_spare(@codes.size, @peak_size) {
    @codes.shrink_to_fit()
    @cells.shrink_to_fit()
    @peak_size = @codes.size
  }

  @codes.get(node)
}

inline fn Nodes.start(self, node: u32) -> Int { Int(node) << @digit_bits }
