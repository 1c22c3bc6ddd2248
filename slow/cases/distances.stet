// A program that only panics on purpose takes the distance to each kind of neighbor.

must only panic explicitly

import yfast { PredecessorMap, PredecessorSet }

fn query(at: Int) -> u64 {
  Env.args().get(at)?.to_u64() else panic("it takes four queries")
}

fn main() {
  (a, b, c, d) = (query(0), query(1), query(2), query(3))
  set = PredecessorSet.of([4096, 4608])
  if set.floor(a) is some(key) { Console.print("{a - key}") }
  if set.ceiling(b) is some(key) { Console.print("{key - b}") }
  if set.predecessor(c) is some(key) { Console.print("{c - key}") }
  if set.successor(d) is some(key) { Console.print("{key - d}") }

  map = PredecessorMap<Text>.of([(4096, "main"), (4608, "parse")])
  if map.floor(a) is some((key, _)) { Console.print("{a - key}") }
  if map.ceiling(b) is some((key, _)) { Console.print("{key - b}") }
  if map.predecessor(c) is some((key, _)) { Console.print("{c - key}") }
  if map.successor(d) is some((key, _)) { Console.print("{key - d}") }
}
