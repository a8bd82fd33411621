// A slow and obvious audit, written from README.md's words. Each function takes all of a log's
// records and gaps, and the position of one of them.
import ./catalog { Catalog, Rule, Source }
import ./plain
import ./timeline { Run }

fn source(catalog: Catalog, rows: [Run], at: Int, reading: Int) -> Source? {
  catalog.layouts[try rows.get(at)?.layout].sources[reading]
}

fn value(catalog: Catalog, log: [u8], rows: [Run], at: Int, reading: Int) -> i128? {
  plain.converted(try source(catalog, rows, at, reading), log, rows[at].start)
}

pub fn broken_rules(catalog: Catalog, log: [u8], rows: [Run], at: Int, reading: Int) -> List<Rule> {
  now = value(catalog, log, rows, at, reading) else return []
  sources = [at - 1, at].filter_map(each => source(catalog, rows, each, reading))
  catalog.readings[reading].rules.filter(rule => {
    if rule.kind is :usually { return now < rule.limits.low or now > rule.limits.high }
    earlier = value(catalog, log, rows, at - 1, reading) else return false
    not plain.passes(rule, now - earlier, sources)
  })
}

pub fn is_switch(rows: [Run], at: Int) -> Bool {
  latest = rows[..at].last_where(row => row.layout is not none) else return false
  rows[at].layout is not none and rows[at].layout != latest.layout
}

pub fn cost(catalog: Catalog, log: [u8], rows: [Run], at: Int) -> Int {
  row = rows[at]
  if row.layout is none {
    return catalog.gap_cost + (row.end - row.start) * catalog.gap_byte_cost
  }

  var total = if is_switch(rows, at) { Int(catalog.switch_cost) } else { 0 }
  for reading in 0..catalog.readings.size {
    total += broken_rules(catalog, log, rows, at, reading).sum(rule => rule.cost)
  }

  total
}

// Whether the step into this row fails, or none if there's no such step.
pub fn step_fails(catalog: Catalog, log: [u8], rows: [Run], at: Int, reading: Int) -> Bool? {
  if [at - 1, at].any(each => source(catalog, rows, each, reading) is none) { return none }
  broken_rules(catalog, log, rows, at, reading).any(rule => rule.kind is not :usually)
}

pub fn is_stray(catalog: Catalog, log: [u8], rows: [Run], at: Int, reading: Int) -> Bool {
  failures = [at, at + 1].filter_map(each => step_fails(catalog, log, rows, each, reading))
  failures.has(true) and not failures.has(false)
}

pub fn is_jump(catalog: Catalog, log: [u8], rows: [Run], at: Int, reading: Int) -> Bool {
  step_fails(catalog, log, rows, at, reading) == true
    and [at - 1, at].all(end => not is_stray(catalog, log, rows, end, reading))
}

// The positions of the two ends of each jump across a gap or other records.
pub fn jumps_across_rows(catalog: Catalog, log: [u8], rows: [Run]) -> List<(Int, Int)> {
  date = catalog.date_reading else return []
  dated = List.filled_by(rows.size, at => at).filter(at => {
    source(catalog, rows, at, date) is not none and not is_stray(catalog, log, rows, at, date)
  })

  var found = List<(Int, Int)>()
  for n in 1..dated.size {
    ends = [dated[n - 1], dated[n]]
    values = ends.filter_map(at => value(catalog, log, rows, at, date))
    if rows[ends[0]].end != rows[ends[1]].start
        and ends.all(at => source(catalog, rows, at, date)?.wraps == false)
        and values[1] < values[0] {
      found.push((ends[0], ends[1]))
    }
  }

  found
}
