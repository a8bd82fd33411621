// Writes an exact amount as a decimal number, for the CSV.
import decimal { Places }

// Writes what `decimal.text` would, but usually without making a Text.
pub fn add(edit out: List<u8>, value: i128, decimals: Places) {
  claim out == old out + fixed_point_text(value, decimals)

  if value < 0 { out.push('-') }
  size = Int.of(value.abs()) else return add_large(edit out, value.abs(), decimals)
  if decimals == 0 { return out.extend_number(size, 10) }

  // The fraction is written after a 1, which keeps its leading zeros and then becomes the point.
  one = 10.pow(decimals)
  out.extend_number(size / one, 10)
  point = out.size
  out.extend_number(one + size % one, 10)
  proof leading_one(size % one, decimals)
  out[point] = '.'
}

fn add_large(edit out: List<u8>, size: i128, decimals: Places) {
  require size >= 0
  claim out == old out + fixed_point_text(size, decimals)

  one = 10.pow(decimals)
  out.extend("{size / one}")
  if decimals > 0 { out.extend(".{Int(size % one).zero_pad(decimals)}") }
}

proof fn leading_one(fraction: Int, places: Int) {
  require places >= 1, 0 <= fraction < pow10(places)
  decreases places
  claim signed_decimal(pow10(places) + fraction) == ['1'] + zero_padded(fraction, places)

  if places > 1 { leading_one(fraction / 10, places - 1) }
}

test "an amount is written as the library writes it" (high: i8, low: Int, decimals: Places) {
  for value in [i128(low), i128(high), i128(low) * high, i128(Int.min_value())] {
    var out = List<u8>()
    add(edit out, value, decimals)
    expect out == decimal.text(value, decimals).bytes
  }
}
