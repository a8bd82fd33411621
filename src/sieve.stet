// Finds every place where a record keeps its hard limits. A limit usually narrows the byte that has
// its field's highest bits, so vector code tests those bytes at 32 places at once, and only the
// places that pass are checked exactly.
part proofs/sieve

import cursor/bits
import cursor/low_bits
import ./catalog { Layout }
import ./field { Field }

const lanes = 32

// A test of the byte at `offset` in a record. Its subtraction wraps, which suits signed fields too.
type Probe { offset: Size, mask: u8, low: u8, span: u8 }

inline fn Probe.accepts(self, byte: u8) -> Bool { (byte -% @low) & @mask <= @span }

// Returns none if the field's highest bits can be anything.
fn probe_for(field: Field) -> Probe? {
  claim if result is some(probe) { probe.suits(field) }

  // The byte has `count` of the field's bits, above `shift` others.
  (offset, count, shift) = match field.order {
    :big => {
      room = 8 - field.first_bit % 8
      (field.first_bit / 8, min(field.width, room), max(room - field.width, 0))
    }
    :little => {
      last_bit = field.first_bit + field.width - 1
      room = last_bit % 8 + 1
      (last_bit / 8, min(field.width, room), max(room - field.width, 0))
    }
  }

  low = field.hard.low >> (field.width - count)
  span = (field.hard.high >> (field.width - count)) - low
  ones = (1 << count) - 1
  if span >= ones { return none }
  probe = Probe {
    offset,
    mask: u8(ones << shift),
    low: u8.wrap(low) <<% shift,
    span: u8(span << shift),
  }

  prove every log: List<u8> {
    every start: Size {
      if field.hard.low <= field.stored(log, start) <= field.hard.high { probe.passes(log, start) }
    }
  } by {
    spec number = field.stored(log, start)
    if start + offset < log.size and field.hard.low <= number <= field.hard.high {
      spec below = field.width - count
      top_bits(field, log, start, offset, count, shift)
      wrapped_test(probe, log[start + offset], number >> below, low, span, count, shift)
    }
  }

  probe
}

pub data Fit { start: Size, layout: Size }

// The fits are just the records that keep their limits and begin from `from` up to `to`, in order
// of their starts.
pub spec fn lists_fits(fits: [Fit], layouts: [Layout], log: [u8], from: Int, to: Int) -> Bool {
  (every fit in fits {
    from <= fit.start < to
      and fit.layout < layouts.size
      and layouts[fit.layout].is_kept_at(log, fit.start)
  })
    and (every start in from..to { has_fits_at(fits, layouts, log, start) })
    and every j in 0..fits.size {
      every i in 0..j { fits[i].start <= fits[j].start }
    }
}

pub spec fn has_fits_at(fits: [Fit], layouts: [Layout], log: [u8], start: Int) -> Bool {
  every index, layout in layouts {
    if layout.is_kept_at(log, start) {
      any fit in fits { fit.start == start and fit.layout == index }
    }
  }
}

pub fn fits_between(layouts: [Layout], log: [u8], from: Size, to: Size) -> List<Fit> {
  claim lists_fits(result, layouts, log, from, to)

  groups = (to - from).ceil_div(lanes)
  passed = layouts.map(layout => sift(layout, log, from, groups))
  var found = List<Fit>()
  for group in 0..groups {
    // The list is complete as far as this group.
    invariant lists_fits(found, layouts, log, from, min(from + group * lanes, to))

    var remaining = u32(0)
    for at, masks in passed {
      invariant every index in 0..at {
        every lane in 0..lanes {
          if has_bit32(passed[index][group], lane) { has_bit32(remaining, lane) }
        }
      }

      remaining |= masks[group]
    }

    spec first = from + group * lanes
    spec var done = 0
    while remaining != 0 {
      invariant 0 <= done <= lanes and lists_fits(found, layouts, log, from, min(first + done, to))
      invariant every lane in 0..done { not has_bit32(remaining, lane) }
      invariant every lane in done..lanes {
        every layout in layouts {
          if layout.is_kept_at(log, first + lane) { has_bit32(remaining, lane) }
        }
      }

      lane = remaining.trailing_zeros()
      remaining &= remaining - 1
      start = from + group * lanes + lane
      if start >= to { break }
      for index, layout in layouts {
        invariant lists_some_fits(found, layouts, log, from, start, index)

        if (passed[index][group] >> lane) & 1 == 1 and layout.fits(log, start) {
          found.push(Fit { start, layout: index })
        }
      }

      spec done = lane + 1
    }
  }

  found
}

// A mask for each group of places, without the bits for those that a probe rules out.
fn sift(layout: Layout, log: [u8], from: Size, groups: Int) -> List<u32> {
  claim result.size == groups and marks_fits(result, layout, log, from)

  var masks = List.filled(groups, u32.max_value())
  for each in layout.limited_fields {
    invariant masks.size == groups and marks_fits(masks, layout, log, from)

    probe = probe_for(each) else continue
    prove every start: Size {
      if layout.is_kept_at(log, start) { probe.passes(log, start) }
    }

    narrow(edit masks, log[min(from + probe.offset, log.size)..], probe)
  }

  masks
}

// Clears the bit for each byte that the probe rejects. A last, partial group of bytes is left to
// the exact check.
simd fn narrow(edit masks: [u32], bytes: [u8], probe: Probe) {
  claim keeps_accepted(old masks, masks, bytes, probe)

  for group in 0..min(masks.size, bytes.size / lanes) {
    row = bytes[group * lanes..(group + 1) * lanes]
    var accepted = u32(0)
    for lane in 0..lanes {
      invariant every k in 0..lane {
        if probe.accepts(row[k]) { has_bit32(accepted, k) }
      }

      accepted |= if probe.accepts(row[lane]) { u32(1) << lane } else { 0 }
    }

    masks[group] &= accepted
  }
}
