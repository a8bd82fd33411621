// Exact numbers. An amount counts a reading's smallest unit, so 21.5 with two decimals is 2150.
import decimal { Places }

// With these two limits, any 64-bit number can be scaled, offset and subtracted from another within
// an i128.
const amount_limit: i128 = 1_000_000_000_000_000_000_000_000_000_000
const scale_limit = 1_000_000_000_000_000_000

pub type Amount = i128 where -amount_limit < it < amount_limit
pub type Scale = Int where -scale_limit <= it <= scale_limit and it != 0

// Reads a number such as 12, -0.25 or 0xA5. Returns none if it would have to be rounded.
pub fn parse(text: Str, decimals: Places) -> Amount? {
  unsigned = text.trim_prefix("-")
  var units: Amount = 0, fraction = ""
  if unsigned.strip_prefix("0x") is some(hex) {
    units = try append_digits(0, hex, 16)
  } else {
    (whole, after_point) = unsigned.cut('.')
    units = try append_digits(0, whole, 10)
    if after_point is some(digits) {
      if digits.is_empty() { return none }
      fraction = digits.trim_end_chars("0")
    }
  }

  if fraction.size > decimals { return none }
  if decimals > 0 {
    units = try append_digits(units, fraction.pad_end(decimals, '0'), 10)
  }

  if text.starts_with("-") { -units } else { units }
}

fn append_digits(start: Amount, digits: Str, radix: Int) -> Amount? {
  require 2 <= radix <= 16

  if digits.is_empty() { return none }
  var number = start
  for byte in digits.bytes {
    number = try Amount.of(number * radix + try byte.to_digit(radix))
  }

  number
}

expect parse("21.5", 2) == 2150 and parse("-0.0625", 4) == -625 and parse("3.00", 0) == 3
expect parse("0xA5", 0) == 165 and parse("-0x10", 1) == -160
expect parse("0xFFFFFFFFFFFFFFFF", 0) == i128(u64.max_value())
expect parse("9".repeat(30), 0) == amount_limit - 1 and parse("9".repeat(30), 1) is none

test "a number that's malformed or too exact is refused" {
  expect parse(each("", "-", "--1", "1.", ".5", "1.2.3", "0x", "0x1.8", "1e3", "0.125"), 2) is none
}

test "a number reads back as it's printed" (units: Int, decimals: Places) {
  expect parse(decimal.text(units, decimals), decimals) == i128(units)
}
