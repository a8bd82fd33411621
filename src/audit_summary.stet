// Writes the sections that `--audit` adds to the summary, for a person to read.
import ./catalog { Catalog }
import ./search { Findings }
import ./summary
import ./tally { Total }

pub fn write<E>(catalog: Catalog, log: [u8], findings: Findings, add: fn([u8]) fails E) {
  totals = tally.totals(catalog, log, findings)
  add(summary.heading("Costs", totals.is_empty()))
  for total in totals {
    add("  {describe_count(catalog, total)}, at a cost of {total.cost}\n")
  }
}

fn describe_count(catalog: Catalog, total: Total) -> Text {
  match total.cause {
    :switch => total.count.with_noun("switch", "switches")
    :gap => total.count.with_noun("gap", "gaps")
    :broken(reading, rule) => {
      records = total.count.with_noun("record", "records")
      "line {rule.line}, {catalog.readings[reading].name} {rule.kind.name}: {records}"
    }
  }
}
