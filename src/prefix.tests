const sample: u64 = 0xfedc_ba98_7654_3210

test code {
  sample, 0  => 1
  sample, 3  => 0x1fed
  sample, 15 => 0x1fed_cba9_8765_4321
  0, 2       => 0x100
}

test "the digits of a key are read from the top" {
  for length in 0..=max_length { expect next_digit(sample, length) == 15 - length }
}

test "a prefix spans the keys that start with it" {
  expect lowest(sample, 0) == 0 and highest(sample, 0) == u64.max_value()
  expect lowest(sample, 2) == 0xfe00_0000_0000_0000 and highest(sample, 2) == 0xfeff_ffff_ffff_ffff
  expect lowest(sample, 15) == sample and highest(sample, 15) == sample + 15
  expect lowest_with_digit(sample, 2, 7) == 0xfe70_0000_0000_0000
}

test roundest_between {
  0, 1                                         => 1
  0x100, 0x1ff                                 => 0x180
  0x0ff, 0x1ff                                 => 0x100
  0, 0xffff_ffff_ffff_ffff                     => 0x8000_0000_0000_0000
  0xffff_ffff_ffff_fffe, 0xffff_ffff_ffff_ffff => 0xffff_ffff_ffff_ffff
}
