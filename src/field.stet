// One integer inside a record: where its bits are, and which values the firmware can write there.
part proofs/field

import cursor/bits
import cursor/low_bits

pub type Width = Int where 1 <= it <= 64

// Big-endian fields are packed from the top bit of each byte down, and little-endian ones from the
// bottom bit up.
pub type Order = big | little

// A range that includes both of its ends.
pub data Limits { low: i128, high: i128 }

pub fn Limits.has(self, value: i128) -> Bool { @low <= value <= @high }

// Any number that a field can hold, whether it's signed or not.
pub type Stored = i128 where -(1 << 63) <= it < 1 << 64

// A field lies within eight bytes, so that one load reads it.
pub data Field { first_bit: Size, width: Width, is_signed: Bool, order: Order, hard: Limits }
  where first_bit % 8 + width <= 64

// All the numbers that fit in a field of this type.
pub fn full_range(width: Width, is_signed: Bool) -> Limits {
  count = i128(1) << width
  if is_signed {
    Limits { low: -count / 2, high: count / 2 - 1 }
  } else {
    Limits { low: 0, high: count - 1 }
  }
}

// Whether its hard limits rule out anything that it could hold.
pub fn Field.is_limited(self) -> Bool { @hard != full_range(@width, @is_signed) }

// Limits that rule nothing out are kept by any bytes.
pub proof fn unlimited_is_kept(field: Field, log: [u8], start: Int) {
  require not field.is_limited()
  claim field.hard.low <= field.stored(log, start) <= field.hard.high

  number_fits(log, 8 * start + field.first_bit, field.width)
}

// The number that the station stored in the record that begins at `start`, taken one bit at a time.
pub spec fn Field.stored(self, log: [u8], start: Int) -> Int {
  opaque

  first = 8 * start + @first_bit
  unsigned = match @order {
    :big => bits.number_at(log, first, @width)
    :little => low_bits.number_at(log, first, @width)
  }

  if @is_signed and unsigned >= 1 << (@width - 1) { unsigned - (1 << @width) } else { unsigned }
}

// Reads the field from the record that begins at `start`.
pub inline fn Field.read(self, log: [u8], start: Size) -> Stored {
  claim result == @stored(log, start)

  at = start + @first_bit / 8
  word = log.le64(at) else log[at..].load_le64_padded()
  skipped = @first_bit % 8
  prove word == low_bits.word_at(log, 8 * at)

  // The field moves to the top of the word, so that one shift down drops the rest.
  top = match @order {
    :big => word.swap_bytes() <<% skipped
    :little => word <<% (64 - skipped - @width)
  }

  proof {
    big_endian_field(log, at, skipped, @width)
    little_endian_field(log, at, skipped, @width)
    shift_extends_sign(top, @width)
  }

  if @is_signed { i128(Int.wrap(top) >> (64 - @width)) } else { i128(top >> (64 - @width)) }
}
