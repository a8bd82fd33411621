import random
import ./plain

fn field_at(first_bit: Size, width: Width, is_signed: Bool, order: Order) -> Field {
  Field { first_bit, width, is_signed, order, hard: full_range(width, is_signed) }
}

test "fields worked by hand" {
  log: [u8; 4] = [0x00, 0xAB, 0xCD, 0xEF]
  expect field_at(0, 16, false, :big).read(log, 1) == 0xABCD
  expect field_at(0, 16, false, :little).read(log, 1) == 0xCDAB
  expect field_at(12, 12, false, :big).read(log, 1) == 0xDEF
  expect field_at(12, 12, false, :little).read(log, 1) == 0xEFC
  expect field_at(16, 8, true, :big).read(log, 1) == -17
}

test "the widest fields reach the ends of their ranges" {
  ones = [u8(0xFF); 8]
  expect field_at(0, 64, false, :big).read(ones, 0) == full_range(64, false).high
  expect field_at(0, 64, true, :big).read(ones, 0) == -1
  expect field_at(0, 64, true, :big).read([0x80, 0, 0, 0, 0, 0, 0, 0], 0) == Int.min_value()
  expect full_range(1, true) == Limits { low: -1, high: 0 }
}

test "every shape of field reads as it does bit by bit, even at the end of the log" {
  var rng = random.new(1)
  is_signed = each(false, true)
  order = each(Order.all)
  for first_bit in 0..16 {
    for width in 1..=64 - first_bit % 8 {
      field = field_at(first_bit, width, is_signed, order)
      for spare in [0, 1, 8] {
        log = rng.bytes(3 + (first_bit + width).ceil_div(8) + spare)
        expect field.read(log, 3) == plain.stored_number(field, log, 3)
      }
    }
  }
}
