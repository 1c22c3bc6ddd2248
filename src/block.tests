const largest = u64.max_value()

fn block_of(keys: [u64]) -> Block {
  var block = Block.new(Span { low: 0, high: largest })
  block.set_keys(keys)
  block
}

test "rank counts the smaller keys, at every size and position" {
  for size in 0..=max_block_size {
    block = block_of(List.filled_by(size, i => u64(2 * i + 1)))
    for key in 0..=2 * size { expect block.rank(u64(key)) == key / 2 }
    expect block.rank(largest) == size
  }
}

test "the largest key isn't confused with the padding" {
  var block = block_of([7])
  expect not block.has_at(block.rank(largest), largest)
  block.insert(block.rank(largest), largest)
  expect block.has_at(block.rank(largest), largest) and block.keys() == [7, largest]
}

test "keys that were replaced don't affect a search" {
  var block = block_of([1, 2, 3])
  block.set_keys([1])
  expect block.rank(9) == 1
}

test "a block agrees with a sorted list as keys come and go" (toggled: List<u8>) {
  var block = block_of([]), model = List<u64>()
  for byte in toggled {
    key = u64(byte) % max_block_size
    at = block.rank(key)
    expect at == model.count(other => other < key)
    expect block.has_at(at, key) == model.has(key)
    if model.has(key) {
      block.remove(at)
      model.retain(other => other != key)
    } else {
      block.insert(at, key)
      model.push(key)
      model.sort()
    }

    expect block.keys() == model and block.rank(largest) == model.size
  }
}
