// Splits a log's cost by what it paid for.
import ./audit
import ./catalog { Catalog, Rule }
import ./rows { Row, Rows }
import ./search { Findings }

pub type Cause = switch | gap | broken(reading: Size, rule: Rule)

// How many rows have that cause, and what they paid for it.
pub data Total { cause: Cause, count: Int = 0, cost: Int = 0 }

// A total for each cause that any row has, even if it costs nothing.
pub fn totals(catalog: Catalog, log: [u8], findings: Findings) -> List<Total> {
  proved require findings.are_sound(catalog, log)

  var found = causes(catalog).map(cause => Total { cause })
  for row in Rows(findings, catalog.layouts) {
    for edit total in found {
      cost = price(catalog, log, row, total.cause) else continue
      total.count += 1
      total.cost += cost
    }
  }

  found.filter(total => total.count > 0)
}

// Switches, gaps, and then the rules in the layouts file's order.
fn causes(catalog: Catalog) -> List<Cause> {
  var found: List<Cause> = [:switch, :gap]
  for index, reading in catalog.readings {
    for rule in reading.rules { found.push(:broken(index, rule)) }
  }

  found
}

// What the row pays for the cause, or none if it doesn't have that cause.
fn price(catalog: Catalog, log: [u8], row: Row, cause: Cause) -> Int? {
  match cause {
    :switch => if (try row.latest_layout) != (try row.layout) { catalog.switch_cost } else { none }
    :gap => if row.layout is none { audit.gap_cost(catalog, row) } else { none }
    :broken(reading, rule) => if audit.breaks(catalog, log, row, reading, rule) {
      rule.cost
    } else {
      none
    }
  }
}
