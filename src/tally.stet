// Splits a log's cost by what it paid for.
part proofs/tally

import ./audit
import ./catalog { Catalog, Reading, Rule }
import ./costs
import ./rows { Row, Rows }
import ./search { Findings }
import ./timeline
import ./verdicts

pub type Cause = switch | gap | broken(reading: Size, rule: Rule)

// How many rows have that cause, and what they paid for it.
pub data Total { cause: Cause, count: Int = 0, cost: Int = 0 }

spec fn Total.is_right(self, catalog: Catalog, log: [u8], all_rows: [Row]) -> Bool {
  @count == all_rows.count(row => has_cause(catalog, log, row, @cause))
    and @cost == all_rows.sum(row => paid(catalog, log, row, @cause))
}

spec fn all_causes(readings: [Reading]) -> [Cause] {
  reading = readings.last() else return [:switch, :gap]
  others = readings[..readings.size - 1]
  index = Size.of(others.size) else return all_causes(others)
  all_causes(others) + reading.rules.map(rule => Cause.broken(index, rule))
}

spec fn has_cause(catalog: Catalog, log: [u8], row: Row, cause: Cause) -> Bool {
  match cause {
    :switch =>
      row.layout is not none and row.latest_layout is not none and row.layout != row.latest_layout
    :gap => row.layout is none
    :broken(reading, rule) => verdicts.breaks(catalog, log, row, reading, rule)
  }
}

spec fn paid(catalog: Catalog, log: [u8], row: Row, cause: Cause) -> Int {
  if not has_cause(catalog, log, row, cause) { return 0 }
  match cause {
    :switch => catalog.switch_cost
    :gap => verdicts.charge(catalog, log, row)
    :broken(_, rule) => rule.cost
  }
}

// A total for each cause that any row has, even if it costs nothing.
pub fn totals(catalog: Catalog, log: [u8], findings: Findings) -> List<Total> {
  spec all_rows = rows.listed(findings, catalog.layouts)
  proved require findings.are_sound(catalog, log)
  claim result.sum(total => total.cost) == verdicts.total_charge(catalog, log, findings)
  claim every total in result { total.count > 0 and total.is_right(catalog, log, all_rows) }
  claim every cause in all_causes(catalog.readings) {
    if all_rows.count(row => has_cause(catalog, log, row, cause)) > 0 {
      any total in result { total.cause == cause }
    }
  }

  var found = causes(catalog).map(cause => Total { cause })
  spec var done = 0
  for row in Rows(findings, catalog.layouts) {
    invariant 0 <= done <= all_rows.size and _rest.remaining() == all_rows[done..]
    invariant found.map(total => total.cause) == all_causes(catalog.readings)
    invariant every total in found { total.is_right(catalog, log, all_rows[..done]) }
    invariant every total in found { total.count > 0 or total.cost == 0 }
    invariant found.sum(total => total.cost)
      == all_rows[..done].sum(each => verdicts.charge(catalog, log, each))

    prove row == all_rows[done]
    proof causes_make_up_charge(catalog, log, row)
    add_row(edit found, catalog, log, row)
    spec done += 1
  }

  found.filter(total => total.count > 0)
}

fn add_row(edit found: List<Total>, catalog: Catalog, log: [u8], row: Row) {
  claim found.size == (old found).size
    and every at, total in found { total.adds(catalog, log, row, (old found)[at]) }
  claim found.sum(total => total.cost)
    == (old found).sum(total => total.cost)
      + (old found).map(total => total.cause).sum(cause => paid(catalog, log, row, cause))

  for at, edit total in found {
    invariant found.sum(each => each.cost)
      == (old found).sum(each => each.cost)
        + (old found).map(each => each.cause)[..at].sum(cause => paid(catalog, log, row, cause))

    cost = price(catalog, log, row, total.cause) else continue
    total.count += 1
    total.cost += cost
  }
}

// Switches, gaps, and then the rules in the layouts file's order.
fn causes(catalog: Catalog) -> List<Cause> {
  claim result == all_causes(catalog.readings)

  var found: List<Cause> = [:switch, :gap]
  for index, reading in catalog.readings {
    for rule in reading.rules { found.push(:broken(index, rule)) }
  }

  found
}

// What the row pays for the cause, or none if it doesn't have that cause.
fn price(catalog: Catalog, log: [u8], row: Row, cause: Cause) -> Int? {
  claim (result is not none) == has_cause(catalog, log, row, cause)
  claim (result else 0) == paid(catalog, log, row, cause)

  match cause {
    :switch => if (try row.latest_layout) != (try row.layout) { catalog.switch_cost } else { none }
    :gap => if row.layout is none { audit.gap_cost(catalog, row) } else { none }
    :broken(reading, rule) => if audit.breaks(catalog, log, row, reading, rule) {
      rule.cost
    } else {
      none
    }
  }
}
