// A program that makes every call, with nine types of value. Its two `must` lines check that the
// package's claims can prove that its loops end and its sums fit. slow/importer.sh releases it.
//
// Its name keeps it out of the package's own proof. That would prove every claim again for each of
// these types, which no importer's release does, and can't prove the sort in `of` for the last.

must only panic explicitly
must terminate

import local/yfast { PredecessorMap, PredecessorSet }

// An importer's own claim can rest on the package's.
fn finds_what_was_inserted(keys: [u64], key: u64) -> Bool {
  claim result

  var set = PredecessorSet.of(keys)
  set.insert(key)
  set.floor(key) == key
}

fn moves_without_loss(edit set: PredecessorSet, low: u64, high: u64, destination: u64) {
  claim set.size == old set.size

  set.move_range(low, high, destination)
}

data Symbol { name: Text, callers: List<u64>, weight: F64? }

fn finds_what_was_stored(edit map: PredecessorMap<Symbol>, key: u64, name: Str) -> Bool {
  claim result

  map.put(key, Symbol { name, callers: [], weight: none })
  map.floor(key) is some((found, symbol)) and found == key and symbol.name == name
}

// The map's guards are proved again for each type, and so is its claim after a change in place.
fn use_map<V: Owned>(make: fn() -> V, query: u64) {
  var map = PredecessorMap<V>.of([(2, make())])
  _ = map.put(query, make())
  if edit map.get(2) is some(value) { value = make() }
  _ = map.remove(1)
  Console.print("{map.move_range(0, 9, query)}")
  if map.floor(query) is some((key, _)) { Console.print("{query - key}") }
  if map.ceiling(query) is some((key, _)) { Console.print("{key - query}") }
  if map.predecessor(query) is some((key, _)) { Console.print("{query - key - 1}") }
  if map.successor(query) is some((key, _)) { Console.print("{key - query - 1}") }
  Console.print("{map.first()?.0 else 0} {map.last()?.0 else 0} {map.has(2)} {map.is_empty()}")
  for (key, _) in map.range() { Console.print("{key}") }
  for (key, _) in map.range_descending() { Console.print("{key}") }
  Console.print("{map.range(query).count()} {map.range_descending().map(entry => copy entry.0)}")
}

fn add(n: Int, more: Int) -> Int { n +% more }

data Hook { run: fn(Int) -> Int = add(_, 1) }
unique type Ticket { hook: Hook = Hook {} }
type Plan = idle | call(Hook) | both(Plan, Plan)

// The prover treats each way of holding a function differently.
fn use_maps(query: u64) {
  var symbols = PredecessorMap<Symbol>.new()
  Console.print("{finds_what_was_stored(edit symbols, query, "parse")}")
  if edit symbols.get(query) is some(symbol) { symbol.callers.push(7) }
  use_map(() => Symbol { name: "main", callers: [], weight: 0.5 }, query)
  use_map<fn(Int) -> Int>(() => add(_, 2), query)
  use_map(() => Hook {}, query)
  use_map(() => Ticket {}, query)
  use_map(() => Plan.call(Hook {}), query)
  use_map(() => Box.of(Hook {}), query)
  use_map(() => Frozen.of(Hook {}), query)
  use_map(() => (0.5, some(Hook {}), [Hook {}; 2]), query)
  use_map(() => PredecessorMap<Hook>.new(), query)
}

fn main() {
  query = u64(Env.args().size)
  use_maps(query)
  var set = PredecessorSet.new(1)
  set.insert(query)
  set.remove(1)
  _ = set.move_range(0, 9, 100) catch refusal {
    if refusal is :occupied(key) { Console.print("{key} is in the way") }
    return
  }

  if set.floor(query) is some(key) { Console.print("{query - key}") }
  if set.ceiling(query) is some(key) { Console.print("{key - query}") }
  if set.predecessor(query) is some(key) { Console.print("{query - key - 1}") }
  if set.successor(query) is some(key) { Console.print("{key - query - 1}") }
  Console.print("{set.first() else 0} {set.last() else 0} {set.has(2)} {set.is_empty()}")
  for key in set.range() { Console.print("{key}") }
  for key in set.range_descending() { Console.print("{key}") }
  Console.print("{set.range(query).list()} {set.range_descending().any(key => key < query)}")
  var walk = set.range()
  while walk.next() is some(key) { Console.print("{key}") }
  moves_without_loss(edit set, 100, 200, 0)
  Console.print("{finds_what_was_inserted([1, 2], 5)}")
}
