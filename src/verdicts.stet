// The audit that README.md states, for claims to use. Nothing here runs, and it shares no code with
// what does.
import ./catalog { Catalog, Layout, Rule }
import ./costs
import ./rows { Row }

pub spec fn layout_at(catalog: Catalog, index: Size?) -> Layout? { catalog.layouts.get(try index) }

// What the scoring charges a record, or a whole gap.
pub spec fn charge(catalog: Catalog, log: [u8], row: Row) -> Int {
  layout = row.layout else return catalog.gap_cost + catalog.gap_byte_cost * (row.end - row.start)
  alone = costs.of_switch(catalog, row.latest_layout, layout)
  later = catalog.layouts.get(layout) else return alone
  values = costs.of_values(catalog.readings, later, log, row.start)
  earlier = layout_at(catalog, row.layout_before) else return alone + values
  alone + values + costs.of_steps(catalog.readings, earlier, later, log, row.start)
}

pub spec fn breaks(catalog: Catalog, log: [u8], row: Row, reading: Int, rule: Rule) -> Bool {
  later = layout_at(catalog, row.layout) else return false
  after = costs.source_of(later, reading) else return false
  if costs.breaks_value(rule, after, log, row.start) { return true }
  earlier = layout_at(catalog, row.layout_before) else return false
  before = costs.source_of(earlier, reading) else return false
  costs.breaks_step(rule, before, after, log, row.start - earlier.size, row.start)
}

// Whether the step between two rows passes, or none if they have no step for this reading.
pub spec fn step(
  catalog: Catalog,
  log: [u8],
  reading: Int,
  earlier: Size?,
  later: Size?,
  boundary: Int,
) -> Bool? {
  first = try layout_at(catalog, earlier)
  before = try costs.source_of(first, reading)
  after = try costs.source_of(try layout_at(catalog, later), reading)
  rules = (try catalog.readings.get(reading)).rules
  every rule in rules {
    not costs.breaks_step(rule, before, after, log, boundary - first.size, boundary)
  }
}

// It has a failed step, in or out, and no passing one.
pub spec fn is_stray(catalog: Catalog, log: [u8], row: Row, reading: Int) -> Bool {
  inward = step(catalog, log, reading, row.layout_before, row.layout, row.start)
  outward = step(catalog, log, reading, row.layout, row.layout_after, row.end)
  (inward == false or outward == false) and inward != true and outward != true
}
