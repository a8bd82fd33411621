// Random catalogs that use all of the layouts file, and logs that their stations might have
// written. A catalog is made first and then written out, so it doesn't depend on the parser.
import decimal
import random { Rng }
import ./catalog { Catalog, Cost, Layout, Reading, Rule, RuleKind, Source }
import ./field { Field, Limits, Order }

// Costs are multiples of `unit`, so they tie as often when they're large as when they're small.
pub fn random_catalog(edit rng: Rng, unit: Int) -> Catalog {
  var readings = List.filled_by(rng.below(4), index => random_reading(edit rng, index, unit))
  number_rules(edit readings)
  Catalog {
    switch_cost: rng.below(6) * unit,
    gap_cost: rng.below(9) * unit,
    gap_byte_cost: rng.below(4) * unit,
    layouts: List.filled_by(
      1 + rng.below(4),
      index => random_layout(edit rng, index, readings.size),
    ),
    date_reading: if readings.size > 0 and rng.below(4) > 0 {
      rng.below(readings.size)
    } else {
      none
    },
    readings,
  }
}

fn random_reading(edit rng: Rng, index: Int, unit: Int) -> Reading {
  value_rules = List.filled_by(rng.below(3), _ => {
    low = rng.below(60) - 30
    rule(:usually, low, low + rng.below(300), rng.below(4) * unit)
  })

  step_rules = List.filled_by(rng.below(4), _ => {
    (low, high) = (rng.below(3), 2 + rng.below(40))
    kind: RuleKind = if rng.below(2) == 0 { :rises } else { :drifts }
    rule(kind, if kind is :rises { low } else { -high }, high, rng.below(4) * unit)
  })

  var rules = value_rules + step_rules
  rng.shuffle(edit rules)
  Reading { name: "r{index}", decimals: rng.below(3), rules }
}

fn rule(kind: RuleKind, low: Int, high: Int, cost: Cost) -> Rule {
  Rule { kind, limits: Limits { low, high }, cost, line: 0 }
}

// Gives each rule the line that `layouts_text` writes it on, below the two lines of costs.
fn number_rules(edit readings: [Reading]) {
  var line = 2
  for edit reading in readings {
    line += 1
    for edit each in reading.rules {
      line += 1
      each.line = line
    }
  }
}

fn random_layout(edit rng: Rng, index: Int, readings: Size) -> Layout {
  order: Order = if rng.below(2) == 0 { :big } else { :little }
  var fields = List<Field>(), sources = List<Source?>.filled(readings, none), bits = 0

  // A part that isn't a reading is a check.
  var parts = List.filled_by(readings + 1 + rng.below(2), part => part)
  rng.shuffle(edit parts)
  for part in parts {
    if rng.below(5) == 0 { continue }
    if rng.below(4) == 0 {
      bits += rng.below(if rng.below(4) == 0 { 300 } else { 9 })
    }

    // The plain version counts cycles one at a time, so the readings that may wrap are narrow.
    may_wrap = part < 2
    width = 1 + rng.below(if may_wrap or rng.below(3) > 0 { 9 } else { 64 - bits % 8 })
    is_signed = rng.below(3) == 0
    hard = random_limits(edit rng, width, is_signed)
    stored = Field { first_bit: bits, width, is_signed, order, hard }
    fields.push(stored)
    bits += width
    if part < readings {
      scale = (1 + rng.below(10)) * if rng.below(3) == 0 { -1 } else { 1 }
      wraps = may_wrap and rng.below(2) == 0
      sources[part] = Source { field: stored, scale, offset: rng.below(41) - 20, wraps }
    }
  }

  Layout("v{index}", max(bits.ceil_div(8), 1), fields, sources)
}

// Either end may be the type's own, or just inside it.
fn random_limits(edit rng: Rng, width: Int, is_signed: Bool) -> Limits {
  Limits { low, high } = type_limits(width, is_signed)
  var ends = [low, high]
  for edit end in ends {
    match rng.below(4) {
      0 => end = between(edit rng, low, high)
      1 => end += if end == low { 1 } else { -1 }
      else => {}
    }
  }

  Limits { low: min(ends[0], ends[1]), high: max(ends[0], ends[1]) }
}

fn type_limits(width: Int, is_signed: Bool) -> Limits {
  low = if is_signed { -(i128(1) << (width - 1)) } else { 0 }
  Limits { low, high: low + (i128(1) << width) - 1 }
}

fn between(edit rng: Rng, low: i128, high: i128) -> i128 {
  low + i128(rng.bytes(8).le64(0) else panic("eight bytes")) % (high - low + 1)
}

// Runs of records, with some noise between them. The last record may be cut short.
pub fn random_log(edit rng: Rng, catalog: Catalog, size: Size) -> List<u8> {
  var log = List<u8>()
  while log.size < size {
    if rng.below(3) == 0 { log.extend(rng.bytes(rng.below(6))) }
    layout = catalog.layouts[rng.below(catalog.layouts.size)]
    for _ in 0..rng.below(6) { log.extend(random_record(edit rng, layout)) }
  }

  log.truncate(size)
  log
}

// Its numbers are often on a hard limit, and sometimes just past it.
fn random_record(edit rng: Rng, layout: Layout) -> List<u8> {
  var record = List.filled(layout.size, u8(0))
  for each in layout.fields {
    number = match rng.below(30) {
      0 => each.hard.low - 1
      1 => each.hard.high + 1
      2..=6 => each.hard.low
      7..=11 => each.hard.high
      else => between(edit rng, each.hard.low, each.hard.high)
    }

    for rank in 0..each.width {
      bit = each.first_bit + if each.order is :big { each.width - 1 - rank } else { rank }
      place = if each.order is :big { 7 - bit % 8 } else { bit % 8 }
      record[bit / 8] |= (u8.wrap(number >> rank) & 1) << place
    }
  }

  record
}

pub fn layouts_text(catalog: Catalog) -> Text {
  var text = "switch cost {catalog.switch_cost}\n"
  text += "gap cost {catalog.gap_cost} per-byte {catalog.gap_byte_cost}\n"
  for reading in catalog.readings {
    text += "reading {reading.name} decimals {reading.decimals}\n"
    for each in reading.rules {
      limits = if each.kind is :drifts {
        decimal.text(each.limits.high, reading.decimals)
      } else {
        range_text(each.limits, reading.decimals)
      }

      text += "{each.kind.name} {limits} cost {each.cost}\n"
    }
  }

  if catalog.date_reading is some(index) { text += "date by {catalog.readings[index].name}\n" }
  for layout in catalog.layouts { text += layout_text(layout, catalog.readings) }
  text
}

fn layout_text(layout: Layout, readings: [Reading]) -> Text {
  order = layout.fields.first()?.order else :big
  var text = "layout {layout.name} {order.name}-endian\n", bits = 0
  for each in layout.fields {
    if each.first_bit > bits { text += "skip {each.first_bit - bits} bits\n" }
    bits = each.first_bit + each.width
    type_name = "{if each.is_signed { "i" } else { "u" }}{each.width}"
    hard = " hard {range_text(each.hard, 0)}"
    if layout.sources.find_where(source => source?.field == each) is some(index)
        and layout.sources[index] is some(source) {
      Reading { name, decimals, .. } = readings[index]
      text += "field {name} {type_name}"
      if each.hard != type_limits(each.width, each.is_signed) { text += hard }
      text += " scale {decimal.text(source.scale, decimals)}"
      text += " offset {decimal.text(source.offset, decimals)}"
      text += if source.wraps { " wraps\n" } else { "\n" }
    } else {
      text += "check {type_name}{hard}\n"
    }
  }

  text + "skip {8 * layout.size - bits} bits\n"
}

fn range_text(limits: Limits, decimals: decimal.Places) -> Text {
  low = decimal.text(limits.low, decimals)
  if limits.low == limits.high { low } else { "{low}..{decimal.text(limits.high, decimals)}" }
}
