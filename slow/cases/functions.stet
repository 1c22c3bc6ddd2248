// A map's values are functions.

import yfast { PredecessorMap }

fn twice(n: Int) -> Int { 2 * n }
fn add_one(n: Int) -> Int { n + 1 }

fn main() {
  var map = PredecessorMap<fn(Int) -> Int>.new()
  map.put(4096, twice)
  map.put(4608, add_one)
  Console.print("{map.move_range(4096, 8191, 65536)}")
  for (key, run) in map.range() { Console.print("{key} {run(21)}") }
  if map.remove(65536) is some(run) { Console.print("{run(21)}") }
  Console.print("{map.size}")
}
