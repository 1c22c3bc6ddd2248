// Why loading a list leaves a valid set of its keys.

part of yfast

// Whether this set has just the keys of `was` and those in the list.
spec fn PredecessorSet.adds(self, was: PredecessorSet, list: [u64]) -> Bool {
  every key: u64 { @keys().has(key) == (was.keys().has(key) or list.has(key)) }
}

spec fn without_all(keys: SpecSet<u64>, list: [u64]) -> SpecSet<u64> {
  claim every key: u64 { result.has(key) == (keys.has(key) and not list.has(key)) }
  claim if is_rising(list) and (every key in list { keys.has(key) }) {
    result.size() == keys.size() - list.size
  }

  last = list.last() else return keys
  without_all(keys, list[..list.size - 1]).without(last)
}

spec fn with_all(keys: SpecSet<u64>, list: [u64]) -> SpecSet<u64> {
  claim every key: u64 { result.has(key) == (keys.has(key) or list.has(key)) }
  claim if is_rising(list) and (every key in list { not keys.has(key) }) {
    result.size() == keys.size() + list.size
  }

  last = list.last() else return keys
  with_all(keys, list[..list.size - 1]).with_key(last)
}

// Returns the set's keys, with a list in place of a block's.
spec fn replacing(keys: SpecSet<u64>, view: View, list: [u64]) -> SpecSet<u64> {
  with_all(without_all(keys, view.keys), list)
}

proof fn replaces_block(keys: SpecSet<u64>, view: View, list: [u64]) {
  spec after = replacing(keys, view, list)

  require has_its_keys(view, keys), is_rising(view.keys), is_rising(list)
  require (every key in list { view.covers(key) }), every key in view.keys { list.has(key) }

  claim every key: u64 { after.has(key) == (keys.has(key) or list.has(key)) }
  claim after.size() == keys.size() + list.size - view.keys.size and list.size >= view.keys.size
  claim has_its_keys(View { ..view, keys: list }, after)

  prove without_all(with_all(SpecSet<u64>(), list), view.keys).size() == list.size - view.keys.size
}

proof fn takes_an_end(keys: [u64]) {
  spec last = keys.size - 1

  require is_increasing(keys), keys.size > 0

  claim keys.has(keys[0])
    and keys.has(keys[last])
    and every key in keys { keys[0] <= key <= keys[last] }
  claim every key: u64 { keys[1..].has(key) == (keys.has(key) and key != keys[0]) }
  claim every key: u64 {
    keys[..last].has(key) == (keys.has(key) and key != keys[last])
  }
}
