// Claims about the map's `get`, which can't have its own since it lends a place, and about several
// calls together. They're proved for values that are numbers, text and lists.

import ./src/prefix { largest }
import ./yfast { Move, PredecessorMap, PredecessorSet }

// `get` gives a key's value, or none just when the key isn't stored.
fn look_up<V: Owned>(map: PredecessorMap<V>, key: u64) -> read V? {
  claim (result is not none) == map.keys().has(key) and map.has(key) == map.keys().has(key)
  claim identical(map.value_of(key), result)
  claim never panics

  map.get(key)
}

// A change in place reaches that key's value, and no other. It adds no key.
fn change_in_place<V: Owned>(edit map: PredecessorMap<V>, key: u64, take value: V) -> Bool {
  spec was = old map

  claim result == was.keys().has(key) and map.keys() == was.keys() and map.changes_only(was, key)
  claim identical(map.value_of(key), if result { some(old value) } else { none })

  edit stored = map.get(key) else return false
  stored = value
  true
}

// A key is found with the value that I gave it, after a neighbor has come and another has gone.
fn outlasts_neighbors<V: Owned>(
  edit map: PredecessorMap<V>,
  take mine: (u64, V),
  take added: (u64, V),
  removed: u64,
) {
  spec given = old mine

  require added.0 != mine.0, removed != mine.0
  claim map.floor(given.0) is some((key, value)) and key == given.0 and identical(value, given.1)

  _ = map.put(mine.0, take mine.1)
  _ = map.put(added.0, take added.1)
  _ = map.remove(removed)
}

// A move loses nothing of mine, even if it's refused. My key has its value where it was, or as far
// past the destination as it was past `low`. So moved keys keep their order and their distances.
fn outlasts_move<V: Owned>(edit map: PredecessorMap<V>, mine: u64, low: u64, high: u64, to: u64) {
  spec was = old map

  require map.has(mine)
  claim if succeeds and low <= mine <= high {
    to + (mine - low) <= largest
      and identical(map.value_of(u64(to + (mine - low))), was.value_of(mine))
  } else {
    identical(map.value_of(mine), was.value_of(mine))
  }

  map.move_range(low, high, to)
}

// A map and a set with its keys make or refuse the same moves, and still have the same keys.
fn moves_like_set<V: Owned>(
  edit map: PredecessorMap<V>,
  edit set: PredecessorSet,
  low: u64,
  high: u64,
  to: u64,
) -> Bool {
  proved require map.keys() == set.keys()
  claim result and map.keys() == set.keys()

  spec move = Move { low, high, destination: to }
  prove map.keys().filter(key => move.covers(key)) == set.keys().filter(key => move.covers(key))
  in_map = some(map.move_range(low, high, to)) catch _ { none }
  in_set = some(set.move_range(low, high, to)) catch _ { none }
  in_map == in_set
}

// A map has the same neighbors as a set with its keys.
fn agrees_with_set<V: Owned>(map: PredecessorMap<V>, set: PredecessorSet, query: u64) -> Bool {
  proved require map.keys() == set.keys()
  claim result

  map.floor(query)?.0 == set.floor(query)
    and map.ceiling(query)?.0 == set.ceiling(query)
    and map.predecessor(query)?.0 == set.predecessor(query)
    and map.successor(query)?.0 == set.successor(query)
    and map.first()?.0 == set.first()
    and map.last()?.0 == set.last()
}

// A generic function is only proved for the types that it's called with.
fn make_every_call<V: Owned + Copy>(key: u64, value: V) -> Bool {
  var map = PredecessorMap<V>.of([(key, value)]), set = PredecessorSet.of([key])
  agrees = agrees_with_set(map, set, key) and moves_like_set(edit map, edit set, 0, key, 1)
  if map.has(key) {
    outlasts_move(edit map, key, 0, key, 1) catch _ {}
  }

  outlasts_neighbors(edit map, (1, value), (2, value), 3)
  agrees
    and not map.is_empty()
    and look_up(map, key) is not none
    and change_in_place(edit map, key, value)
    and map.range().next() is not none
    and map.range_descending().next() is not none
}

pub fn use_each_type(key: u64) -> Bool {
  make_every_call<u64>(key, 1)
    and make_every_call<Text>(key, "a")
    and make_every_call<List<Int>>(key, [1])
}
