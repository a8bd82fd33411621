// Why no probe turns away a record that keeps its limits.
part of sieve

spec fn Probe.passes(self, log: [u8], start: Int) -> Bool {
  opaque

  at = start + @offset
  if 0 <= at < log.size { @accepts(log[at]) } else { true }
}

// The probe passes wherever the field keeps its limits.
spec fn Probe.suits(self, field: Field) -> Bool {
  every log: List<u8> {
    every start: Size {
      if field.hard.low <= field.stored(log, start) <= field.hard.high { @passes(log, start) }
    }
  }
}

// Each place where the layout fits still has its bit.
spec fn marks_fits(masks: [u32], layout: Layout, log: [u8], from: Int) -> Bool {
  every group in 0..masks.size {
    every lane in 0..lanes {
      if layout.is_kept_at(log, from + group * lanes + lane) { has_bit32(masks[group], lane) }
    }
  }
}

// The byte has the number's lowest `count` bits, above `shift` others.
spec fn has_low_bits(byte: u8, shift: Int, count: Int, number: Int) -> Bool {
  opaque

  0 <= shift < 8 and 0 <= count <= 8 and (number - (byte >> shift)) % (1 << count) == 0
}

// The field's highest bits are the `count` that are above `shift` others in the byte at `offset`.
proof fn top_bits(field: Field, log: [u8], start: Int, offset: Int, count: Int, shift: Int) {
  spec last_bit = field.first_bit + field.width - 1
  spec room = if field.order is :big { 8 - field.first_bit % 8 } else { last_bit % 8 + 1 }

  require offset == (if field.order is :big { field.first_bit } else { last_bit }) / 8
  require count == min(field.width, room), shift == room - count
  require 0 <= start, start + offset < log.size

  claim has_low_bits(
    log[start + offset],
    shift,
    count,
    field.stored(log, start) >> (field.width - count),
  )

  spec first = 8 * start + field.first_bit
  spec below = field.width - count
  spec top = (log[start + offset] >> shift) % (1 << count)
  spec unsigned = if field.order is :big {
    bits.number_at(log, first, field.width)
  } else {
    low_bits.number_at(log, first, field.width)
  }

  if field.order is :big {
    big_endian_top(log, first, count, below)
    big_endian_byte(log, start + offset, 8 - room, count)
  } else {
    little_endian_top(log, first, count, below)
    little_endian_byte(log, start + offset, shift, count)
  }

  prove unsigned >> below == top
  sign_keeps_top(unsigned, below, count)
}

proof fn big_endian_top(log: [u8], first: Int, count: Int, below: Int) {
  require count >= 0, below >= 0
  claim bits.number_at(log, first, count + below) >> below == bits.number_at(log, first, count)

  if below > 0 { big_endian_top(log, first, count, below - 1) }
}

proof fn little_endian_top(log: [u8], first: Int, count: Int, below: Int) {
  require count >= 0, below >= 0
  decreases below
  claim low_bits.number_at(log, first, count + below) >> below
    == low_bits.number_at(log, first + below, count)

  if below > 0 { little_endian_top(log, first + 1, count, below - 1) }
}

proof fn big_endian_byte(log: [u8], at: Int, skipped: Int, count: Int) {
  require 0 <= at < log.size, 0 <= skipped, 0 <= count <= 8 - skipped
  claim bits.number_at(log, 8 * at + skipped, count)
    == (Int(log[at]) >> (8 - skipped - count)) % (1 << count)

  if count > 0 { big_endian_byte(log, at, skipped, count - 1) }
}

proof fn little_endian_byte(log: [u8], at: Int, skipped: Int, count: Int) {
  require 0 <= at < log.size, 0 <= skipped, 0 <= count <= 8 - skipped
  decreases count
  claim low_bits.number_at(log, 8 * at + skipped, count) == (Int(log[at]) >> skipped) % (1 << count)

  if count > 0 { little_endian_byte(log, at, skipped + 1, count - 1) }
}

proof fn sign_keeps_top(unsigned: Int, below: Int, count: Int) {
  require 0 <= below < 64, 1 <= count <= 8
  claim (unsigned - (1 << (below + count))) >> below == (unsigned >> below) - (1 << count)
}

proof fn wrapped_test(
  probe: Probe,
  byte: u8,
  top: Int,
  low: Int,
  span: Int,
  count: Int,
  shift: Int,
) {
  require 1 <= count, 0 <= shift, count + shift <= 8, 0 <= span < 1 << count
  require probe.mask == ((1 << count) - 1) << shift, probe.span == span << shift
  require ((low << shift) - probe.low) % 256 == 0
  claim if has_low_bits(byte, shift, count, top) and low <= top <= low + span {
    probe.accepts(byte)
  } by {
    cases count, shift
  }
}

spec fn keeps_accepted(before: [u32], after: [u32], bytes: [u8], probe: Probe) -> Bool {
  after.size == before.size and every group in 0..before.size {
    every lane in 0..lanes {
      if has_bit32(before[group], lane)
          and (group * lanes + lane >= bytes.size or probe.accepts(bytes[group * lanes + lane])) {
        has_bit32(after[group], lane)
      }
    }
  }
}

// The fits are those before `start`, and those at `start` of the first `count` layouts.
spec fn lists_some_fits(
  fits: [Fit],
  layouts: [Layout],
  log: [u8],
  from: Int,
  start: Int,
  count: Int,
) -> Bool {
  0 <= count <= layouts.size
    and (every fit in fits {
      from <= fit.start <= start
        and fit.layout < layouts.size
        and layouts[fit.layout].is_kept_at(log, fit.start)
    })
    and (every earlier in from..start { has_fits_at(fits, layouts, log, earlier) })
    and has_fits_at(fits, layouts[..count], log, start)
    and every j in 0..fits.size {
      every i in 0..j { fits[i].start <= fits[j].start }
    }
}
