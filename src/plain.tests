// Slow and obvious versions, written from README.md's words. They use the program's types, but call
// none of its functions.
import ./field { Field }

// Reads a field one bit at a time.
pub fn stored_number(field: Field, log: [u8], start: Int) -> i128 {
  var number = i128(0)
  for rank in 0..field.width {
    // The most significant bit comes first.
    bit = field.first_bit + if field.order is :big { rank } else { field.width - 1 - rank }
    place = if field.order is :big { 7 - bit % 8 } else { bit % 8 }
    value = i128((log[start + bit / 8] >> place) & 1)
    number = if rank == 0 and field.is_signed { -value } else { number * 2 + value }
  }

  number
}
