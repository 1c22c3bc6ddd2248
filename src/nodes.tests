import ./memory { room_in }

pub fn code_of(nodes: Nodes, node: Node) -> u64 { nodes.codes[node >> nodes.digit_bits] }

// Returns the bytes that the lists really hold.
pub fn measured_bytes(edit nodes: Nodes) -> Int {
  8 * room_in(edit nodes.codes) + 4 * room_in(edit nodes.cells)
}

test "spare room is released once half of the nodes are gone" {
  var nodes = Nodes.new(4)
  for code in 1..=100 { _ = nodes.push(u64(code), 0) }
  while nodes.size() > 0 {
    _ = nodes.swap_remove(0)
    expect room_in(edit nodes.codes) <= 4 * nodes.size()
    expect room_in(edit nodes.cells) <= 4 * nodes.cell_count()
  }
}

test "the last node fills a gap, with its cells" {
  var nodes = Nodes.new(2)
  expect nodes.push(10, 1) == 0 and nodes.push(20, 2) == 4 and nodes.push(30, 3) == 8
  nodes.fill(8, 3, 3, 4)
  expect nodes.swap_remove(0) == 30 and nodes.cells == [3, 3, 3, 4, 2, 2, 2, 2]
  expect nodes.swap_remove(4) is none and nodes.cells == [3, 3, 3, 4] and nodes.codes == [30]
  expect nodes.swap_remove(0) is none and nodes.peak_size == 0
}
