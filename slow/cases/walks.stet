// A program that has to end changes, moves and walks a set and a map.

must terminate

import yfast { PredecessorMap, PredecessorSet }

fn main() {
  var set = PredecessorSet.of([10, 20, 30])
  set.insert(25)
  set.remove(20)
  set.move_range(25, 100, 1025)
  for key in set.range() { Console.print("{key}") }
  for key in set.range_descending() { Console.print("{key}") }

  var map = PredecessorMap<Text>.of([(4096, "main"), (4608, "parse")])
  map.put(6400, "render")
  map.remove(4608)
  map.move_range(4096, 8191, 65536)
  for (key, name) in map.range() { Console.print("{key} {name}") }
  for (key, name) in map.range_descending() { Console.print("{key} {name}") }
}
