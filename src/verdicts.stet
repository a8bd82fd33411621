// The audit that README.md states, for claims to use. Nothing here runs, and it shares no code with
// what does.
part proofs/verdicts

import ./catalog { Catalog, Layout, Rule, Source }
import ./costs
import ./ambiguity { Stretch }
import ./jumps { Between, Jump }
import ./rows { Row }
import ./search { Findings }
import ./timeline { Run }
import ./ways

pub spec fn layout_at(catalog: Catalog, index: Size?) -> Layout? { catalog.layouts.get(try index) }

// The layout of the record that ends where the row begins.
pub spec fn touching_layout(row: Row) -> Size? {
  if row.follows_gap { none } else { row.latest_layout }
}

// What the scoring charges a record, or a whole gap.
pub spec fn charge(catalog: Catalog, log: [u8], row: Row) -> Int {
  layout = row.layout else return catalog.gap_cost + catalog.gap_byte_cost * (row.end - row.start)
  costs.of_record(catalog, log, row.start, layout, row.latest_layout, row.follows_gap)
}

pub spec fn total_charge(catalog: Catalog, log: [u8], findings: Findings) -> Int {
  rows.listed(findings, catalog.layouts).sum(row => charge(catalog, log, row))
}

// What the rows are charged adds up to the cost of the way that they make.
pub proof fn charges_add_up(catalog: Catalog, log: [u8], runs: [Run], stretches: [Stretch]) {
  spec way = timeline.pieces(runs, catalog.layouts)
  spec segments = timeline.segments(runs, catalog.layouts)

  require ways.begins_way(catalog, log, way), timeline.are_joined(runs)
  require every run in runs { run.start < run.end }

  claim rows.rows_of(segments, stretches).sum(row => charge(catalog, log, row))
    == ways.cost(catalog, log, way)

  segments_cost_the_same(catalog, log, runs)
  sum_of_charges(catalog, log, segments, stretches, segments.size)
}

pub proof fn charges_ignore_stretches(catalog: Catalog, log: [u8], a: Findings, b: Findings) {
  spec segments = timeline.segments(a.runs, catalog.layouts)

  require a.runs == b.runs

  claim total_charge(catalog, log, a) == total_charge(catalog, log, b)

  sum_of_charges(catalog, log, segments, a.ambiguous, segments.size)
  sum_of_charges(catalog, log, segments, b.ambiguous, segments.size)
}

pub spec fn breaks(catalog: Catalog, log: [u8], row: Row, reading: Int, rule: Rule) -> Bool {
  later = layout_at(catalog, row.layout) else return false
  after = costs.source_of(later, reading) else return false
  if costs.breaks_value(rule, after, log, row.start) { return true }
  earlier = layout_at(catalog, touching_layout(row)) else return false
  before = costs.source_of(earlier, reading) else return false
  costs.breaks_step(rule, before, after, log, row.start - earlier.size, row.start)
}

// Whether the step between two rows passes, or none if they have no step for this reading.
pub spec fn step(
  catalog: Catalog,
  log: [u8],
  reading: Int,
  earlier: Size?,
  later: Size?,
  boundary: Int,
) -> Bool? {
  first = try layout_at(catalog, earlier)
  before = try costs.source_of(first, reading)
  after = try costs.source_of(try layout_at(catalog, later), reading)
  rules = (try catalog.readings.get(reading)).rules
  every rule in rules {
    not costs.breaks_step(rule, before, after, log, boundary - first.size, boundary)
  }
}

pub spec fn step_into(catalog: Catalog, log: [u8], row: Row, reading: Int) -> Bool? {
  step(catalog, log, reading, touching_layout(row), row.layout, row.start)
}

// It has a failed step, in or out, and no passing one.
pub spec fn is_stray(catalog: Catalog, log: [u8], row: Row, reading: Int) -> Bool {
  inward = step_into(catalog, log, row, reading)
  outward = step(catalog, log, reading, row.layout, row.layout_after, row.end)
  (inward == false or outward == false) and inward != true and outward != true
}

// Jumps. Where a function takes a list called `earlier`, that's all the rows before `row`.

// `found` has every jump into the row, and nothing else.
pub spec fn lists_just_the_jumps(
  catalog: Catalog,
  log: [u8],
  earlier: [Row],
  row: Row,
  found: [Jump],
) -> Bool {
  every jump: Jump {
    found.has(jump)
      == (jump.reading < catalog.readings.size and is_jump(catalog, log, earlier, row, jump))
  }
}

// Each failed step into the row is in `found`, unless its reading is stray at one end.
pub spec fn misses_no_failed_step(
  catalog: Catalog,
  log: [u8],
  earlier: [Row],
  row: Row,
  found: [Jump],
) -> Bool {
  every reading in 0..catalog.readings.size {
    if earlier.last() is some(from) and step_into(catalog, log, row, reading) == false {
      is_stray(catalog, log, from, reading)
        or is_stray(catalog, log, row, reading)
        or found.has(Jump { reading, from, across: :nothing })
    }
  }
}

// If the clock falls into this row from the dated one before it, that's in `found`, whatever lies
// between them, unless they touch and the step passes.
pub spec fn misses_no_fall(
  catalog: Catalog,
  log: [u8],
  earlier: [Row],
  row: Row,
  found: [Jump],
) -> Bool {
  if catalog.date_reading is some(reading)
      and reading < catalog.readings.size
      and touching_layout(row) == earlier.last()?.layout {
    every at, from in earlier {
      if are_successive_dates(catalog, log, from, earlier[at + 1..], row)
          and falls(catalog, log, from, row, reading) {
        (any jump in found { jump.reading == reading and jump.from == from })
          or (at == earlier.size - 1 and step_into(catalog, log, row, reading) == true)
      }
    }
  } else {
    true
  }
}

pub spec fn is_jump(catalog: Catalog, log: [u8], earlier: [Row], row: Row, jump: Jump) -> Bool {
  if jump.across is :nothing {
    earlier.last() == jump.from and is_step_jump(catalog, log, jump.from, row, jump.reading)
  } else {
    is_date_jump(catalog, log, earlier, row, jump)
  }
}

// The step fails, and the reading is stray at neither end.
pub spec fn is_step_jump(
  catalog: Catalog,
  log: [u8],
  previous: Row,
  row: Row,
  reading: Int,
) -> Bool {
  step_into(catalog, log, row, reading) == false
    and not (is_stray(catalog, log, previous, reading) or is_stray(catalog, log, row, reading))
}

// The row is dated, and its date is below that of the latest dated row before it.
spec fn is_date_jump(catalog: Catalog, log: [u8], earlier: [Row], row: Row, jump: Jump) -> Bool {
  at = find_last_dated(catalog, log, earlier) else return false
  catalog.date_reading == jump.reading
    and earlier[at] == jump.from
    and is_dated(catalog, log, row)
    and jump.across == between(earlier[at + 1..])
    and falls(catalog, log, jump.from, row, jump.reading)
}

// What a jump is across, if these rows lie between its ends.
pub spec fn between(inner: [Row]) -> Between {
  if inner.size == 0 { return :nothing }
  if any row in inner { row.layout is none } { :gap } else { :records }
}

spec fn source_in(catalog: Catalog, row: Row, reading: Int) -> Source? {
  costs.source_of(try layout_at(catalog, row.layout), reading)
}

// It has the `date by` reading, and that isn't stray.
pub spec fn is_dated(catalog: Catalog, log: [u8], row: Row) -> Bool {
  reading = catalog.date_reading else return false
  source_in(catalog, row, reading) is not none and not is_stray(catalog, log, row, reading)
}

// Both are dated, and no row between them is.
spec fn are_successive_dates(
  catalog: Catalog,
  log: [u8],
  from: Row,
  inner: [Row],
  to: Row,
) -> Bool {
  is_dated(catalog, log, from)
    and is_dated(catalog, log, to)
    and every row in inner { not is_dated(catalog, log, row) }
}

pub spec fn find_last_dated(catalog: Catalog, log: [u8], earlier: [Row]) -> Int? {
  claim if result is some(at) {
    0 <= at < earlier.size and is_dated(catalog, log, earlier[at])
  }

  claim every at, row in earlier {
    if is_dated(catalog, log, row) { result is some(latest) and at <= latest }
  }

  last = try earlier.last()
  if is_dated(catalog, log, last) {
    earlier.size - 1
  } else {
    find_last_dated(catalog, log, earlier[..earlier.size - 1])
  }
}

// Neither record wraps the reading, and it's lower in the later one.
pub spec fn falls(catalog: Catalog, log: [u8], earlier: Row, later: Row, reading: Int) -> Bool {
  before = source_in(catalog, earlier, reading) else return false
  after = source_in(catalog, later, reading) else return false
  not (before.wraps or after.wraps)
    and before.converted(log, earlier.start) > after.converted(log, later.start)
}
