// Writes the sections that `--audit` adds to the summary, for a person to read.
import decimal
import ./audit
import ./catalog { Catalog }
import ./jumps { Between, Jump }
import ./rows { Row, Rows }
import ./search { Findings }
import ./summary
import ./tally { Total }

pub fn write<E>(catalog: Catalog, log: [u8], findings: Findings, add: fn([u8]) fails E) {
  proved require findings.are_sound(catalog, log)

  totals = tally.totals(catalog, log, findings)
  add(summary.heading("Costs", totals.is_empty()))
  for total in totals {
    add("  {describe_count(catalog, total)}, at a cost of {total.cost}\n")
  }

  all_rows = Rows(findings, catalog.layouts)
  write_section("Stray readings", all_rows, row => stray_line(catalog, log, row), add)

  var finder = jumps.Finder(catalog, log)
  write_section("Jumps", all_rows, row => jump_line(catalog, log, row, finder.advance(row)), add)
}

fn describe_count(catalog: Catalog, total: Total) -> Text {
  match total.cause {
    :switch => total.count.with_noun("switch", "switches")
    :gap => total.count.with_noun("gap", "gaps")
    :broken(reading, rule) => {
      records = total.count.with_noun("record", "records")
      "line {rule.line}, {catalog.readings[reading].name} {rule.kind.name}: {records}"
    }
  }
}

// A damaged log may have a line for every record, so each is written as soon as it's found.
fn write_section<E>(title: Str, all_rows: Rows, line_for: fn(Row) -> Text?, add: fn([u8]) fails E) {
  var is_empty = true
  for row in copy all_rows {
    line = line_for(row) else continue
    if is_empty { add(summary.heading(title, is_empty: false)) }
    is_empty = false
    add(line)
  }

  if is_empty { add(summary.heading(title, is_empty: true)) }
}

fn stray_line(catalog: Catalog, log: [u8], row: Row) -> Text? {
  var items = List<Text>()
  for index, reading in catalog.readings {
    if audit.is_stray(catalog, log, row, index) {
      items.push("{reading.name} {value_text(catalog, log, row, index)}")
    }
  }

  record_line(row, items, row.is_ambiguous)
}

fn jump_line(catalog: Catalog, log: [u8], row: Row, found: [Jump]) -> Text? {
  items = found.map(jump => {
    from = value_text(catalog, log, jump.from, jump.reading)
    to = value_text(catalog, log, row, jump.reading)
    "{catalog.readings[jump.reading].name} {from} to {to}{remark(jump.across)}"
  })

  record_line(row, items, row.is_ambiguous or found.any(jump => jump.from.is_ambiguous))
}

table remark(across: Between) -> Str {
  :nothing => ""
  :records => " across other records"
  :gap     => " across a gap"
}

fn value_text(catalog: Catalog, log: [u8], row: Row, reading: Size) -> Text {
  source = catalog.source(row.layout, reading) else panic("a listed record has the reading")
  decimal.text(source.value(log, row.start), catalog.readings[reading].decimals)
}

// A record with nothing to list has no line.
fn record_line(row: Row, items: [Text], is_ambiguous: Bool) -> Text? {
  if items.is_empty() { return none }
  mark = if is_ambiguous { " (ambiguous)" } else { "" }
  "{summary.span(row.start, row.end)}: {items.join(", ")}{mark}\n"
}
