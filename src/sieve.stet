// Finds every place where a record keeps its hard limits. A limit usually narrows the byte that has
// its field's highest bits, so vector code tests those bytes at 32 places at once, and only the
// places that pass are checked exactly.
import ./catalog { Layout }
import ./field { Field }

const lanes = 32

// A test of the byte at `offset` in a record. Its subtraction wraps, which suits signed fields too.
type Probe { offset: Size, mask: u8, low: u8, span: u8 }

inline fn Probe.accepts(self, byte: u8) -> Bool { (byte -% @low) & @mask <= @span }

// Returns none if the field's highest bits can be anything.
fn probe_for(field: Field) -> Probe? {
  // The byte has `count` of the field's bits, above `shift` others.
  (offset, count, shift) = match field.order {
    :big => {
      room = 8 - field.first_bit % 8
      (field.first_bit / 8, min(field.width, room), max(room - field.width, 0))
    }
    :little => {
      last_bit = field.first_bit + field.width - 1
      room = last_bit % 8 + 1
      (last_bit / 8, min(field.width, room), max(room - field.width, 0))
    }
  }

  low = field.hard.low >> (field.width - count)
  span = (field.hard.high >> (field.width - count)) - low
  ones = (1 << count) - 1
  if span >= ones { return none }
  Probe { offset, mask: u8(ones << shift), low: u8.wrap(low) <<% shift, span: u8(span << shift) }
}

pub data Fit { start: Size, layout: Size }

// Lists the records that fit and that begin from `from` up to `to`, in order of their starts.
pub fn fits_between(layouts: [Layout], log: [u8], from: Size, to: Size) -> List<Fit> {
  groups = (to - from).ceil_div(lanes)
  passed = layouts.map(layout => {
    var masks = List.filled(groups, u32.max_value())
    for probe in layout.limited_fields.filter_map(each => probe_for(each)) {
      narrow(edit masks, log[min(from + probe.offset, log.size)..], probe)
    }

    masks
  })

  var found = List<Fit>()
  for group in 0..groups {
    var remaining = u32(0)
    for masks in passed { remaining |= masks[group] }
    while remaining != 0 {
      lane = remaining.trailing_zeros()
      remaining &= remaining - 1
      start = from + group * lanes + lane
      if start >= to { break }
      for index, layout in layouts {
        if (passed[index][group] >> lane) & 1 == 1 and layout.fits(log, start) {
          found.push(Fit { start, layout: index })
        }
      }
    }
  }

  found
}

// Clears the bit for each byte that the probe rejects. A last, partial group of bytes is left to
// the exact check.
simd fn narrow(edit masks: [u32], bytes: [u8], probe: Probe) {
  for group in 0..min(masks.size, bytes.size / lanes) {
    row = bytes[group * lanes..(group + 1) * lanes]
    var accepted = u32(0)
    for lane in 0..lanes {
      accepted |= if probe.accepts(row[lane]) { u32(1) << lane } else { 0 }
    }

    masks[group] &= accepted
  }
}
