// The leading bits of a key. Prefixes grow by a digit of four bits at a time, so a search over
// their 16 lengths takes exactly four steps.

pub const digit_bits = 4
pub const digit_values = 16
pub const max_length = 15

// A prefix's length, in digits.
pub type Length = Int where 0 <= it <= max_length
pub type Digit = Int where 0 <= it < digit_values

// Returns a number that stands for the first `length` digits of `key`. It's those digits with a 1
// bit before them, so it's never 0, and prefixes of different lengths never share a number.
pub fn code(key: u64, length: Length) -> u64 {
  ((key >> digit_bits) | (u64(1) << (max_length * digit_bits))) >> bits_after_digit(length)
}

// Returns the digit of `key` that follows its first `length` digits.
pub fn next_digit(key: u64, length: Length) -> Digit {
  Int((key >> bits_after_digit(length)) & (digit_values - 1))
}

// Returns the lowest key that starts with the same `length` digits as `key`.
pub fn lowest(key: u64, length: Length) -> u64 { key & ~suffix_mask(length) }

// Returns the highest key that starts with the same `length` digits as `key`.
pub fn highest(key: u64, length: Length) -> u64 { key | suffix_mask(length) }

// Returns the lowest key that starts with `length` digits of `key`, and then `digit`.
pub fn lowest_with_digit(key: u64, length: Length, digit: Digit) -> u64 {
  lowest(key, length) | (u64(digit) << bits_after_digit(length))
}

// Returns the number that ends in the most zero bits, of those above `low` and up to `high`.
pub fn roundest_between(low: u64, high: u64) -> u64 {
  require low < high
  claim low < result <= high

  zeros = (low ^ high).bit_width() - 1
  (high >> zeros) << zeros
}

fn suffix_mask(length: Length) -> u64 { u64.max_value() >> (length * digit_bits) }

fn bits_after_digit(length: Length) -> Int { (max_length - length) * digit_bits }

// Two prefixes have the same code just when they have the same length and the same digits.
pub proof fn codes_are_distinct(a: u64, a_length: Length, b: u64, b_length: Length) {
  claim code(a, a_length) != 0 by bits
  claim (code(a, a_length) == code(b, b_length))
    == (a_length == b_length and lowest(a, a_length) <= b <= highest(a, a_length)) by bits
}
