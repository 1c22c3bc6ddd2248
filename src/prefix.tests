const sample: u64 = 0xfedc_ba98_7654_3210

// Returns the level whose prefixes have `length` hexadecimal digits.
fn hex_level(length: Int) -> Level { Level(4, 60 - 4 * length) }

test "a code is the prefix with a 1 before it" {
  expect hex_level(0).code(sample) == 1 and hex_level(3).code(sample) == 0x1fed
  expect hex_level(15).code(sample) == 0x1fed_cba9_8765_4321 and hex_level(2).code(0) == 0x100
  expect Level(12, 47).code(sample) == 0b11_1111
}

test "the digits of a key are read from the top" {
  for length in 0..16 { expect hex_level(length).digit(sample) == 15 - length }
  expect Level(12, 44).digit(sample) == 0xdcb
}

test "a prefix spans the keys that start with it" {
  expect hex_level(0).lowest(sample) == 0 and hex_level(0).highest(sample) == largest
  expect hex_level(2).lowest(sample) == 0xfe00_0000_0000_0000
  expect hex_level(2).highest(sample) == 0xfeff_ffff_ffff_ffff
  expect hex_level(15).lowest(sample) == sample and hex_level(15).highest(sample) == sample + 15
}

test roundest_between {
  0, 1                                         => 1
  0x100, 0x1ff                                 => 0x180
  0x0ff, 0x1ff                                 => 0x100
  0, 0xffff_ffff_ffff_ffff                     => 0x8000_0000_0000_0000
  0xffff_ffff_ffff_fffe, 0xffff_ffff_ffff_ffff => 0xffff_ffff_ffff_ffff
}
