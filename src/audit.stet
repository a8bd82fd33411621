// Judges one row at a time: what it paid, and which rules it broke. README.md has the rules.
import ./catalog { Catalog, Rule }
import ./rows { Row }
import ./scoring { Scoring }
import ./verdicts

pub fn cost(scoring: Scoring, log: [u8], row: Row) -> Int {
  claim result == verdicts.charge(scoring.catalog, log, row)

  layout = row.layout else return gap_cost(scoring.catalog, row)
  alone =
    scoring.switch_cost(row.latest_layout, layout) + scoring.value_cost(log, layout, row.start)
  earlier = row.layout_before else return alone
  alone + scoring.step_cost(log, earlier, layout, row.start)
}

fn gap_cost(catalog: Catalog, gap: Row) -> Int {
  catalog.gap_cost + catalog.gap_byte_cost * (gap.end - gap.start)
}

// Whether the row breaks this rule of the reading, whatever that costs. A step's rules belong to
// its later record.
pub fn breaks(catalog: Catalog, log: [u8], row: Row, reading: Size, rule: Rule) -> Bool {
  claim result == verdicts.breaks(catalog, log, row, reading, rule)

  source = catalog.source(row.layout, reading) else return false
  if not rule.kind.judges_steps { return not rule.limits.has(source.value(log, row.start)) }
  earlier = catalog.layouts[row.layout_before else return false]
  before = earlier.sources[reading] else return false
  scoring.breaks_step(rule, before, source, log, row.start - earlier.size, row.start)
}
