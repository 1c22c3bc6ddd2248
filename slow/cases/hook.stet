// A map's values are records that hold a function.

import yfast { PredecessorMap }

data Hook { run: fn(Int) -> Int }

fn twice(n: Int) -> Int { 2 * n }

fn main() {
  var hooks = PredecessorMap<Hook>.new()
  hooks.put(4096, Hook { run: twice })
  if hooks.floor(4100) is some((_, hook)) { Console.print("{hook.run(21)}") }
}
