// Finds the function that each address in a crash report falls in, as a debugger would.

import yfast { PredecessorSet }

// Each function runs from its address up to the next one's.
type Symbols { starts: PredecessorSet = PredecessorSet.new(), names: Map<u64, Text> = Map() }

fn Symbols.load(edit self, start: u64, name: Str) {
  @starts.insert(start)
  @names[start] = name
}

fn Symbols.unload(edit self, start: u64) {
  @starts.remove(start)
  _ = @names.swap_remove(start)
}

fn Symbols.describe(self, address: u64) -> Text {
  start = @starts.floor(address) else return "{address.hex(12)} is before every function"
  "{address.hex(12)} is {@names[start]}+{address - start}"
}

fn main() {
  var symbols = Symbols {}
  symbols.load(0x40_1000, "main")
  symbols.load(0x40_1200, "parse")
  symbols.load(0x40_1900, "render")
  symbols.load(0x7fff_f7a0_0000, "plugin")

  report: List<u64> = [0x10, 0x40_1234, 0x7fff_f7a0_0008]
  for address in report { Console.print(symbols.describe(address)) }

  symbols.unload(0x40_1200)
  for start in symbols.starts.range(0x40_0000, 0x4f_ffff) {
    Console.print("still loaded: {symbols.names[start]}")
  }
}
