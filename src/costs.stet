// The scoring that README.md states, for claims to use. Nothing here runs, and it shares no code
// with what does.
import ./catalog { Catalog, Layout, Reading, Rule, Source }
import ./field { Limits }

// What the record at `start` pays for readings that are outside their `usually` ranges.
pub spec fn of_values(readings: [Reading], layout: Layout, log: [u8], start: Int) -> Int {
  opaque

  claim result >= 0

  reading = readings.last() else return 0
  others = of_values(readings[..readings.size - 1], layout, log, start)
  source = source_of(layout, readings.size - 1) else return others
  others + reading.rules.sum(rule => of_value(rule, source, log, start))
}

pub spec fn of_value(rule: Rule, source: Source, log: [u8], start: Int) -> Int {
  opaque

  claim result >= 0

  if breaks_value(rule, source, log, start) { rule.cost } else { 0 }
}

pub spec fn breaks_value(rule: Rule, source: Source, log: [u8], start: Int) -> Bool {
  rule.kind is :usually
    and not (rule.limits.low <= source.converted(log, start) <= rule.limits.high)
}

// What the record at `start` pays under `rises` and `drifts`, when the one before it ends there.
pub spec fn of_steps(
  readings: [Reading],
  earlier: Layout,
  later: Layout,
  log: [u8],
  start: Int,
) -> Int {
  opaque

  claim result >= 0

  reading = readings.last() else return 0
  others = of_steps(readings[..readings.size - 1], earlier, later, log, start)
  before = source_of(earlier, readings.size - 1) else return others
  after = source_of(later, readings.size - 1) else return others
  others + reading.rules.sum(rule => of_step(rule, before, after, log, start - earlier.size, start))
}

pub spec fn of_step(
  rule: Rule,
  before: Source,
  after: Source,
  log: [u8],
  from: Int,
  to: Int,
) -> Int {
  opaque

  claim result >= 0

  if breaks_step(rule, before, after, log, from, to) { rule.cost } else { 0 }
}

pub spec fn breaks_step(
  rule: Rule,
  before: Source,
  after: Source,
  log: [u8],
  from: Int,
  to: Int,
) -> Bool {
  rule.kind is :rises | :drifts and not passes_step(rule, before, after, log, from, to)
}

pub spec fn passes_step(
  rule: Rule,
  before: Source,
  after: Source,
  log: [u8],
  from: Int,
  to: Int,
) -> Bool {
  step = after.converted(log, to) - before.converted(log, from)
  if before.wraps or after.wraps {
    any turns: i128 {
      lands_within(rule.limits, step, turns, shared_cycle(before, after))
    }
  } else {
    rule.limits.low <= step <= rule.limits.high
  }
}

pub spec fn lands_within(limits: Limits, step: Int, turns: Int, cycle: Int) -> Bool {
  limits.low <= step - turns * cycle <= limits.high
}

// If both wrap, it's the shorter cycle.
pub spec fn shared_cycle(before: Source, after: Source) -> Int {
  if not before.wraps { return cycle(after) }
  if not after.wraps { return cycle(before) }
  min(cycle(before), cycle(after))
}

pub spec fn cycle(source: Source) -> Int {
  (source.field.hard.high - source.field.hard.low + 1) * max(source.scale, -source.scale)
}

pub spec fn source_of(layout: Layout, reading: Int) -> Source? {
  if 0 <= reading < layout.sources.size { layout.sources[reading] } else { none }
}

// `earlier` is the layout of the latest record, if there has been one.
pub spec fn of_switch(catalog: Catalog, earlier: Int?, later: Int) -> Int {
  if earlier is some(layout) and layout != later { catalog.switch_cost } else { 0 }
}

// All that a record pays. It's only compared with the latest one if there's no gap between them.
pub spec fn of_record(
  catalog: Catalog,
  log: [u8],
  start: Int,
  layout: Int,
  latest_layout: Int?,
  follows_gap: Bool,
) -> Int {
  opaque

  later = catalog.layouts.get(layout) else return 0
  alone = of_switch(catalog, latest_layout, layout) + of_values(catalog.readings, later, log, start)
  if not follows_gap
      and latest_layout is some(index)
      and catalog.layouts.get(index) is some(earlier) {
    alone + of_steps(catalog.readings, earlier, later, log, start)
  } else {
    alone
  }
}

// A gap's first byte also pays for opening it.
pub spec fn of_gap_byte(catalog: Catalog, follows_gap: Bool) -> Int {
  catalog.gap_byte_cost + if follows_gap { 0 } else { catalog.gap_cost }
}
