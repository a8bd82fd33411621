// Why one load and two shifts read the same number as taking the bits in turn.
part of field

proof fn big_endian_field(log: [u8], at: Int, skipped: Int, width: Int) {
  require 0 <= at, 0 <= skipped < 8, 1 <= width <= 64 - skipped

  spec top = low_bits.word_at(log, 8 * at).swap_bytes() <<% skipped
  claim top >> (64 - width) == bits.number_at(log, 8 * at + skipped, width)

  bits.swapped_word_matches(log, at)
  bits.shift_matches(low_bits.word_at(log, 8 * at).swap_bytes(), log, 8 * at, 64, skipped)
  bits.top_bits_are_number(top, log, 8 * at + skipped, min(width, 63))
}

proof fn little_endian_field(log: [u8], at: Int, skipped: Int, width: Int) {
  require 0 <= at, 0 <= skipped < 8, 1 <= width <= 64 - skipped

  spec word = low_bits.word_at(log, 8 * at)
  claim (word <<% (64 - skipped - width)) >> (64 - width)
    == low_bits.number_at(log, 8 * at + skipped, width)

  if width < 64 {
    low_bits.number_is_in_word(log, 8 * at, skipped, width)
    prove (word <<% (64 - skipped - width)) >> (64 - width)
      == (word >> skipped) & low_bits.low_mask(width) by bits
  } else {
    low_bits.number_is_in_word(log, 8 * at, 0, 1)
    low_bits.number_is_in_word(log, 8 * at, 1, 63)
  }
}

proof fn shift_extends_sign(top: u64, width: Int) {
  require 1 <= width <= 64

  spec unsigned = top >> (64 - width)
  claim Int.wrap(top) >> (64 - width)
    == if unsigned >= 1 << (width - 1) { unsigned - (1 << width) } else { unsigned }
}

proof fn number_fits(log: [u8], first: Int, width: Int) {
  require width >= 0
  claim bits.number_at(log, first, width) < 1 << width
  claim low_bits.number_at(log, first, width) < 1 << width

  if width > 0 { number_fits(log, first, width - 1) }
}
