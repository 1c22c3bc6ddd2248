// README.md's first map example, in a program that only panics on purpose.

must only panic explicitly

import yfast { PredecessorMap }

fn main() {
  var symbols = PredecessorMap<Text>.of([(4096, "main"), (4608, "parse")])
  symbols.put(6400, "render")
  if edit symbols.get(4608) is some(name) { name.add("_line") }

  if symbols.floor(4660) is some((start, name)) {
    Console.print("{name}+{4660 - start}")  // parse_line+52
  }

  for (start, name) in symbols.range(4500) { Console.print("{start} {name}") }
}
