// The leading bits of a key, and the digit that follows them.

must only panic explicitly

part proofs/prefix

// Claims always say this, since `u64.max_value()` is code, which a `proved require` can't call (see
// yfast.stet).
pub const largest = u64.max_value()
pub const max_digit_bits = 12

pub type Bits = Int where 0 <= it < 64
pub type DigitBits = Int where 0 < it <= max_digit_bits

// One length of prefix. A key is its prefix, then a digit of `digit_bits`, and then `low_bits`
// more. `marker` is kept to save working it out in every search.
pub type Level { pub readonly digit_bits: DigitBits, pub readonly low_bits: Bits, marker: u64 }
  claim @digit_bits + @low_bits <= 64 and @marker == u64(1) << (64 - @digit_bits - @low_bits)

// Returns how many bits follow this level's prefixes.
pub spec fn Level.suffix_bits(self) -> Int { @digit_bits + @low_bits }

// These return the lowest and the highest key that differ from `key` only in its last `bits` bits.
pub spec fn start_of(key: u64, bits: Int) -> u64 {
  opaque

  claim result <= key and (bits > 0 or result == key) and (bits < 64 or result == 0)

  if bits >= 64 { 0 } else { key & ~spec_low_mask(max(bits, 0)) }
}

pub spec fn end_of(key: u64, bits: Int) -> u64 {
  opaque

  claim key <= result and (bits > 0 or result == key) and (bits < 64 or result == largest)

  if bits >= 64 { largest } else { key | spec_low_mask(max(bits, 0)) }
}

pub fn Level.new(digit_bits: DigitBits, low_bits: Bits) -> Level {
  require digit_bits + low_bits <= 64

  Level { digit_bits, low_bits, marker: u64(1) << (64 - digit_bits - low_bits) }
}

// Returns the length of this level's prefixes, in bits.
pub fn Level.length(self) -> Bits { 64 - @digit_bits - @low_bits }

// Returns a number that stands for the prefix of `key`. It's those bits with a 1 bit before them,
// so it's never 0, and prefixes of different lengths never share a number.
pub fn Level.code(self, key: u64) -> u64 {
  claim result != 0 and result.bit_width() == @length() + 1
  claim result == @spec_code(key)

  ((key >> @low_bits) >> @digit_bits) | @marker
}

// The twin of `code`, since a `proved require` can't call code (see yfast.stet).
pub spec fn Level.spec_code(self, key: u64) -> u64 {
  claim result != 0 and result.leading_zeros() == @suffix_bits() - 1

  ((key >> @low_bits) >> @digit_bits) | @marker
}

pub fn Level.digit_values(self) -> Int { 1 << @digit_bits }

// Returns the digit of `key` that follows its prefix.
pub fn Level.digit(self, key: u64) -> Int {
  claim 0 <= result < 1 << @digit_bits
  claim result == @spec_digit(key)

  Int((key >> @low_bits) & low_mask(@digit_bits))
}

// The twin of `digit`.
pub spec fn Level.spec_digit(self, key: u64) -> Int {
  claim 0 <= result < 1 << @digit_bits

  (key >> @low_bits) & spec_low_mask(@digit_bits)
}

// Returns the lowest key that has the same prefix as `key`.
pub fn Level.lowest(self, key: u64) -> u64 {
  claim result == start_of(key, @suffix_bits())

  key & ~(largest >> @length())
}

// Returns the highest key that has the same prefix as `key`.
pub fn Level.highest(self, key: u64) -> u64 {
  claim result == end_of(key, @suffix_bits())

  key | (largest >> @length())
}

// Returns a number whose lowest `count` bits are set.
pub fn low_mask(count: Bits) -> u64 {
  claim result == spec_low_mask(count)

  (u64(1) << count) - 1
}

// The twin of `low_mask`.
spec fn spec_low_mask(count: Bits) -> u64 { (u64(1) << count) - 1 }

// Returns the number that ends in the most zero bits, of those above `low` and up to `high`.
pub fn roundest_between(low: u64, high: u64) -> u64 {
  require low < high
  claim low < result <= high

  zeros = (low ^ high).bit_width() - 1
  (high >> zeros) << zeros
}

// Two prefixes have the same code just when they have the same length and the same bits.
pub proof fn codes_are_distinct(a: u64, a_level: Level, b: u64, b_level: Level) {
  claim a_level.code(a) != 0
  claim (a_level.code(a) == b_level.code(b))
    == (a_level.length() == b_level.length() and a_level.lowest(a) <= b <= a_level.highest(a))

  code_depends_on_length(a, a_level.digit_bits, a_level.low_bits)
  code_depends_on_length(b, b_level.digit_bits, b_level.low_bits)
  marked_prefixes_are_distinct(a, a_level.length(), b, b_level.length())
}
