test "the levels cover a key's 64 bits, around any main level" {
  for digit_bits in short_digit_bits..=max_digit_bits {
    for low_bits in 0..=64 - digit_bits {
      main = Level(digit_bits, low_bits)
      layout = Layout.around(main)
      expect layout.levels[layout.main] == main

      var length = 0
      for at, level in layout.levels[..layout.size] {
        expect level.length() == length and (at == layout.main or level.digit_bits <= 4)
        length += level.digit_bits
      }

      expect length == 64
    }
  }
}

fn evenly_spaced(start: u64, count: Size, spacing_bits: Int) -> List<u64> {
  List.filled_by(count, i => start + (u64(i) << spacing_bits))
}

test "the main digit ends where the representatives do, despite a few odd ones" {
  low_bits = each(0, 7, 30, 45)
  representatives = [0, 1, 3] + evenly_spaced(u64(1) << 60, 1000, low_bits)
  best = best_main_level(representatives, top_level)
  expect best.low_bits == low_bits and best.digit_bits > short_digit_bits
}

test "a level that's nearly the best is kept" {
  current = Level(11, 20)
  expect best_main_level(evenly_spaced(0, 4096, 20), current) == current
}

test "representatives that share no prefixes don't get large nodes" {
  representatives = [0] + evenly_spaced(1, 1000, 50)
  expect best_main_level(representatives, Level(12, 0)).digit_bits == 4
}
