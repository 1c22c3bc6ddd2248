const everything = Span { low: 0, high: largest }

fn block_of(keys: [u64], before: u64? = none, after: u64? = none) -> Wide {
  var block = Wide.new()
  block.fill(Contents { keys, span: everything, before, after })
  block
}

fn keys_in<T: Lane, n>(block: Block<T, n>) -> List<u64> {
  var keys = [u64(0); 64]
  size = block.copy_keys(edit keys)
  keys[..size].list()
}

test "rank counts the smaller keys, at every size and position" {
  for size in 0..=wide_capacity {
    block = block_of(List.filled_by(size, i => u64(2 * i + 1)))
    for key in 0..=2 * size { expect block.rank(u64(key)) == key / 2 }
    expect block.rank(largest) == size and block.size() == size
  }
}

test "the largest key isn't confused with the padding" {
  block = block_of([7])
  expect block.ceiling(largest) is none and block.ceiling(8) is none and block.last() == 7
  expect not block.has_room_for(largest) and block.has_room_for(largest - 1)
}

test "keys that were replaced don't affect a search" {
  var block = block_of([1, 2, 3], 0, 4)
  block.fill(Contents { keys: [1], span: everything, before: none, after: none })
  expect block.floor(9) == 1 and block.ceiling(2) is none and block.floor(0) is none
}

test "a fence answers a query that's past the keys, and isn't one of them" {
  block = block_of([20, 30], 5, 50)
  expect block.floor(19) == 5 and block.ceiling(31) == 50
  expect block.first() == 20 and block.last() == 30 and keys_in(block) == [20, 30]
}

test "a simple change leaves the first and last keys alone, except at the set's ends" {
  keys = List.filled_by(10, i => u64(10 * i + 10))
  var block = block_of(keys, 0, 200)
  (inside, alone) = (Ends { first: 0, last: 2 }, Ends { first: 1, last: 1 })
  for key in [u64(5), 50, 105] { expect not block.insert_if_simple(key, 1, inside) }
  for key in [u64(10), 55, 100] { expect not block.remove_if_simple(key, 1, inside) }
  expect block.insert_if_simple(55, 1, inside) and block.remove_if_simple(55, 1, inside)
  for key in [u64(5), 105] {
    expect block.insert_if_simple(key, 1, alone) and block.remove_if_simple(key, 1, alone)
  }

  expect keys_in(block) == keys and block.before() == 0 and block.after() == 200
}

test "a block agrees with a sorted list as keys come and go" (toggled: List<u8>) {
  var block = block_of([]), model = List<u64>()
  for byte in toggled {
    key = u64(byte) % wide_capacity
    expect block.rank(key) == model.count(other => other < key)
    expect block.floor(key) == model.last_where(other => other <= key)
    expect block.ceiling(key) == model.first_where(other => other >= key)
    if model.has(key) {
      block.remove(key)
      model.retain(other => other != key)
    } else {
      block.insert(key)
      model.push(key)
      model.sort()
    }

    expect keys_in(block) == model and block.span() == everything
  }
}

const base: u64 = 0x1234_5678_0000_0000
const top_of_base: u64 = base + 0xffff_ffff

fn narrow_of(keys: [u64], before: u64? = none, after: u64? = none) -> Narrow {
  var block = Narrow.new()
  block.fill(Contents { keys, span: Span { low: 5, high: largest - 9 }, before, after })
  block
}

test "a narrow block keeps its keys, fences and span, at every size" {
  for size in 1..=narrow_capacity {
    keys = List.filled_by(size, i => base + u64(2 * i + 1))
    block = narrow_of(keys, base, top_of_base - 1)
    expect keys_in(block) == keys and block.span() == Span { low: 5, high: largest - 9 }
    expect block.floor(base) == base and block.ceiling(base + 200) == top_of_base - 1
    expect block.last() == keys.last() and block.has_room_for(base + 2) == (size < narrow_capacity)
    for offset in 0..=2 * size { expect block.rank(base + u64(offset)) == offset / 2 }
    expect block.rank(base - 1) == 0 and block.rank(top_of_base + 1) == size
  }
}

test "a narrow block doesn't confuse keys that have the same bottom half" {
  keys = List.filled_by(10, i => base + u64(i + 5))
  var block = narrow_of(keys, base - 1, top_of_base + 1)
  expect block.before() is none and block.after() is none
  for key in [top_of_base + 8, base - 0xffff_fff9, top_of_base] {
    expect block.floor(key) is none and block.ceiling(key) is none and not block.has_room_for(key)
    expect not block.insert_if_simple(key, 0, Ends { first: 0, last: 0 })
    expect not block.remove_if_simple(key, 0, Ends { first: 0, last: 0 })
  }
}

test "keys fit a narrow block if they share a top half, and none ends in padding" {
  expect fits_narrow([base, top_of_base - 1]) and not fits_narrow([base, top_of_base])
  expect not fits_narrow([base - 2, base]) and not fits_narrow([])
}
