import random
import ./field { Limits, Order }
import ./plain

test "finds just what a check at every byte finds, for every shape of field" {
  var rng = random.new(1)
  is_signed = each(false, true)
  order = each(Order.all)
  for first_bit in 0..8 {
    for width in 1..=64 - first_bit {
      log = rng.bytes(120)
      from = rng.below(10)
      to = 100 + rng.below(21)
      unlimited = Field {
        first_bit,
        width,
        is_signed,
        order,
        hard: field.full_range(width, is_signed),
      }

      // The limits are values from the log, so that some records are exactly on them.
      a = plain.stored_number(unlimited, log, rng.between(10, 60))
      b = plain.stored_number(unlimited, log, rng.between(10, 60))
      hards = [Limits { low: min(a, b), high: max(a, b) }, Limits { low: a, high: a }]
      layouts = hards.map(hard => { Layout("", 8, [Field { ..unlimited, hard }], []) })

      var expected = List<Fit>()
      for start in from..min(to, log.size - 7) {
        number = plain.stored_number(unlimited, log, start)
        for layout, hard in hards {
          if hard.low <= number <= hard.high { expected.push(Fit { start, layout }) }
        }
      }

      expect fits_between(layouts, log, from, to) == expected
    }
  }
}

test "a layout that's longer than the log fits nowhere" {
  hard = Limits { low: 0, high: 0 }
  far = Field { first_bit: 8000, width: 8, is_signed: false, order: :big, hard }
  layout = Layout("", 1001, [far], [])
  expect fits_between([layout], [0; 100], 0, 100) == []
}
