// Finds the function that each address in a crash report falls in, as a debugger would.

import yfast { PredecessorMap }

// Each function runs from its address up to the next one's.
fn describe(symbols: PredecessorMap<Text>, address: u64) -> Text {
  (start, name) = symbols.floor(address) else return "{address.hex(12)} is before every function"
  "{address.hex(12)} is {name}+{address - start}"
}

fn main() {
  var symbols = PredecessorMap<Text>.new()
  symbols.put(0x40_1000, "main")
  symbols.put(0x40_1200, "parse")
  symbols.put(0x40_1900, "render")
  symbols.put(0x7fff_f7a0_0000, "plugin")

  report: List<u64> = [0x10, 0x40_1234, 0x7fff_f7a0_0008]
  for address in report { Console.print(describe(symbols, address)) }

  symbols.remove(0x40_1200)
  for (_, name) in symbols.range(0x40_0000, 0x4f_ffff) { Console.print("still loaded: {name}") }
}
