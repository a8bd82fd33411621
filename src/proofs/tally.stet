// Why the causes account for all that a row is charged.
part of tally

spec fn Total.adds(self, catalog: Catalog, log: [u8], row: Row, before: Total) -> Bool {
  @cause == before.cause
    and @count == before.count + (if has_cause(catalog, log, row, @cause) { 1 } else { 0 })
    and @cost == before.cost + paid(catalog, log, row, @cause)
}

proof fn causes_make_up_charge(catalog: Catalog, log: [u8], row: Row) {
  require row.layout is none or verdicts.layout_at(catalog, row.layout) is not none
  claim all_causes(catalog.readings).sum(cause => paid(catalog, log, row, cause))
    == verdicts.charge(catalog, log, row)

  causes_add_up(catalog, log, row, catalog.readings)
}

// What the row is charged under just these readings' rules.
spec fn rules_charge(catalog: Catalog, log: [u8], row: Row, readings: [Reading]) -> Int {
  later = verdicts.layout_at(catalog, row.layout) else return 0
  values = costs.of_values(readings, later, log, row.start)
  earlier = verdicts.layout_at(catalog, verdicts.touching_layout(row)) else return values
  values + costs.of_steps(readings, earlier, later, log, row.start)
}

proof fn causes_add_up(catalog: Catalog, log: [u8], row: Row, readings: [Reading]) {
  require readings.size <= catalog.readings.size
  decreases readings.size
  claim all_causes(readings).sum(cause => paid(catalog, log, row, cause))
    == paid(catalog, log, row, :switch)
      + paid(catalog, log, row, :gap)
      + rules_charge(catalog, log, row, readings)

  if readings.last() is some(reading) {
    causes_add_up(catalog, log, row, readings[..readings.size - 1])
    rules_add_up(catalog, log, row, readings.size - 1, reading.rules)
  }
}

spec fn reading_charge(catalog: Catalog, log: [u8], row: Row, index: Int, rules: [Rule]) -> Int {
  later = verdicts.layout_at(catalog, row.layout) else return 0
  after = costs.source_of(later, index) else return 0
  values = rules.sum(rule => costs.of_value(rule, after, log, row.start))
  earlier = verdicts.layout_at(catalog, verdicts.touching_layout(row)) else return values
  before = costs.source_of(earlier, index) else return values
  values + rules.sum(
    rule => costs.of_step(rule, before, after, log, row.start - earlier.size, row.start)
  )
}

proof fn rules_add_up(catalog: Catalog, log: [u8], row: Row, index: Size, rules: [Rule]) {
  decreases rules.size
  claim rules.map(rule => Cause.broken(index, rule)).sum(cause => paid(catalog, log, row, cause))
    == reading_charge(catalog, log, row, index, rules)

  if rules.size > 0 {
    rules_add_up(catalog, log, row, index, rules[..rules.size - 1])
  }
}
