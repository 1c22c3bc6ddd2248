// A program that has to end inserts a key and looks up its neighbor.

must terminate

import yfast { PredecessorSet }

fn main() {
  var set = PredecessorSet.new()
  set.insert(250)
  if set.floor(300) is some(key) { Console.print("{key}") }
}
