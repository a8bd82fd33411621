// Writes the sections that `--audit` adds to the summary, for a person to read.
import ./audit
import ./catalog { Catalog }
import ./jumps { Between, Jump }
import ./rows { Row, Rows }
import ./search { Findings }
import ./sections { span, value_text }
import ./tally { Total }

pub fn write<E>(catalog: Catalog, log: [u8], findings: Findings, add: fn([u8]) fails E) {
  proved require findings.are_sound(catalog, log)

  totals = tally.totals(catalog, log, findings)
  sections.write("Costs", add, add_line => {
    for total in totals {
      add_line("{describe_count(catalog, total)}, at a cost of {total.cost}")
    }
  })

  all_rows = Rows(findings, catalog.layouts)
  sections.write("Stray readings", add, add_line => {
    for row in copy all_rows { add_line(stray_line(catalog, log, row) else continue) }
  })

  sections.write("Jumps", add, add_line => {
    var finder = jumps.Finder(catalog, log)
    for row in copy all_rows {
      add_line(jump_line(catalog, log, row, finder.advance(row)) else continue)
    }
  })
}

fn describe_count(catalog: Catalog, total: Total) -> Text {
  match total.cause {
    :switch => total.count.with_noun("switch", "switches")
    :gap => total.count.with_noun("gap", "gaps")
    :broken(reading, rule) => {
      records = total.count.with_noun("record", "records")
      "line {rule.line}, {catalog.readings[reading].name} {rule.kind.name}: {records}"
    }
  }
}

fn stray_line(catalog: Catalog, log: [u8], row: Row) -> Text? {
  var items = List<Text>()
  for index, reading in catalog.readings {
    if audit.is_stray(catalog, log, row, index) {
      items.push("{reading.name} {value_text(catalog, log, row.layout, row.start, index)}")
    }
  }

  record_line(row, items, row.is_ambiguous)
}

fn jump_line(catalog: Catalog, log: [u8], row: Row, found: [Jump]) -> Text? {
  items = found.map(jump => {
    from = value_text(catalog, log, jump.from.layout, jump.from.start, jump.reading)
    to = value_text(catalog, log, row.layout, row.start, jump.reading)
    "{catalog.readings[jump.reading].name} {from} to {to}{remark(jump.across)}"
  })

  record_line(row, items, row.is_ambiguous or found.any(jump => jump.from.is_ambiguous))
}

table remark(across: Between) -> Str {
  :nothing => ""
  :records => " across other records"
  :gap     => " across a gap"
}

// A record with nothing to list has no line.
fn record_line(row: Row, items: [Text], is_ambiguous: Bool) -> Text? {
  if items.is_empty() { return none }
  mark = if is_ambiguous { " (ambiguous)" } else { "" }
  "{span(row.start, row.end)}: {items.join(", ")}{mark}"
}
