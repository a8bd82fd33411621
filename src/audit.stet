// Judges one row at a time: what it paid, which rules it broke and which of its readings are stray.
// README.md has the rules.
import ./catalog { Catalog, Rule }
import ./rows { Row }
import ./scoring { Scoring }
import ./verdicts

pub fn cost(scoring: Scoring, log: [u8], row: Row) -> Int {
  claim result == verdicts.charge(scoring.catalog, log, row)

  layout = row.layout else return gap_cost(scoring.catalog, row)
  alone =
    scoring.switch_cost(row.latest_layout, layout) + scoring.value_cost(log, layout, row.start)
  earlier = row.layout_before() else return alone
  alone + scoring.step_cost(log, earlier, layout, row.start)
}

pub fn gap_cost(catalog: Catalog, gap: Row) -> Int {
  catalog.gap_cost + catalog.gap_byte_cost * (gap.end - gap.start)
}

// Whether the row breaks this rule of the reading, whatever that costs. A step's rules belong to
// its later record.
pub fn breaks(catalog: Catalog, log: [u8], row: Row, reading: Size, rule: Rule) -> Bool {
  claim result == verdicts.breaks(catalog, log, row, reading, rule)

  source = catalog.source(row.layout, reading) else return false
  if not rule.kind.judges_steps { return not rule.limits.has(source.value(log, row.start)) }
  earlier = catalog.layouts[row.layout_before() else return false]
  before = earlier.sources[reading] else return false
  scoring.breaks_step(rule, before, source, log, row.start - earlier.size, row.start)
}

// A step is a reading's change from one row to the next. It's missing unless both are records that
// have the reading.
pub type StepVerdict = missing | passed | failed

fn judge_step(
  catalog: Catalog,
  log: [u8],
  reading: Size,
  earlier: Size?,
  later: Size?,
  boundary: Size,
) -> StepVerdict {
  layout = catalog.layouts[earlier else return :missing]
  before = layout.sources[reading] else return :missing
  after = catalog.source(later, reading) else return :missing
  from = boundary - layout.size
  if scoring.is_steady(catalog.readings[reading], before, after, log, from, boundary) {
    :passed
  } else {
    :failed
  }
}

pub fn step_into(catalog: Catalog, log: [u8], row: Row, reading: Size) -> StepVerdict {
  judge_step(catalog, log, reading, row.layout_before(), row.layout, row.start)
}

pub fn is_stray(catalog: Catalog, log: [u8], row: Row, reading: Size) -> Bool {
  claim result == verdicts.is_stray(catalog, log, row, reading)

  inward = step_into(catalog, log, row, reading)
  if inward is :passed { return false }
  outward = judge_step(catalog, log, reading, row.layout, row.layout_after, row.end)
  outward is :failed or (outward is :missing and inward is :failed)
}
