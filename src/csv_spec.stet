// The CSV that README.md describes, byte for byte, for claims to use. Nothing here runs, and it
// shares no code with what does.
import ./catalog { Catalog, Layout, Reading, Rule }
import ./costs
import ./rows { Row }
import ./verdicts

pub spec fn text(catalog: Catalog, log: [u8], all_rows: [Row], is_audited: Bool) -> [u8] {
  header(catalog.readings)
    + (if is_audited { ",audit:cost,audit:broke,audit:stray".bytes } else { [] })
    + ['\n']
    + all_rows.flat_map(row => line_text(catalog, log, row, is_audited))
}

spec fn line_text(catalog: Catalog, log: [u8], row: Row, is_audited: Bool) -> [u8] {
  row_text(catalog, log, row)
    + (if is_audited { audit_text(catalog, log, row) } else { [] })
    + ['\n']
}

pub spec fn header(readings: [Reading]) -> [u8] {
  "start,bytes,layout,ambiguous".bytes + readings.flat_map(reading => [','] + reading.name.bytes)
}

pub spec fn row_text(catalog: Catalog, log: [u8], row: Row) -> [u8] {
  opaque

  name = if layout_of(catalog, row) is some(layout) { layout.name.bytes } else { "gap".bytes }
  flag = if row.is_ambiguous { ",yes".bytes } else { ",no".bytes }
  signed_decimal(row.start)
    + [',']
    + signed_decimal(row.end - row.start)
    + [',']
    + name
    + flag
    + cells(catalog.readings, layout_of(catalog, row), log, row.start)
}

// A comma for each reading, and then its exact value if the layout has it.
pub spec fn cells(readings: [Reading], layout: Layout?, log: [u8], start: Int) -> [u8] {
  reading = readings.last() else return []
  blank = cells(readings[..readings.size - 1], layout, log, start) + [',']
  known = layout else return blank
  source = costs.source_of(known, readings.size - 1) else return blank
  blank + fixed_point_text(source.converted(log, start), reading.decimals)
}

pub spec fn layout_of(catalog: Catalog, row: Row) -> Layout? {
  if row.layout is some(index) { catalog.layouts.get(index) } else { none }
}

// The columns that `--audit` adds to a row, each after a comma.
pub spec fn audit_text(catalog: Catalog, log: [u8], row: Row) -> [u8] {
  opaque

  [',']
    + signed_decimal(verdicts.charge(catalog, log, row))
    + [',']
    + spaced(broken_rules(catalog, catalog.readings, log, row))
    + [',']
    + spaced(stray_names(catalog, catalog.readings, log, row))
}

pub spec fn broken_rules(catalog: Catalog, readings: [Reading], log: [u8], row: Row) -> [[u8]] {
  reading = readings.last() else return []
  broken_rules(catalog, readings[..readings.size - 1], log, row)
    + reading.rules
      .filter(rule => verdicts.breaks(catalog, log, row, readings.size - 1, rule))
      .map(rule => rule_name(reading, rule))
}

pub spec fn rule_name(reading: Reading, rule: Rule) -> [u8] {
  reading.name.bytes + [':'] + rule.kind.name.bytes
}

pub spec fn stray_names(catalog: Catalog, readings: [Reading], log: [u8], row: Row) -> [[u8]] {
  reading = readings.last() else return []
  others = stray_names(catalog, readings[..readings.size - 1], log, row)
  if verdicts.is_stray(catalog, log, row, readings.size - 1) {
    others + [reading.name.bytes]
  } else {
    others
  }
}

pub spec fn spaced(words: [[u8]]) -> [u8] {
  last = words.last() else return []
  if words.size == 1 { last } else { spaced(words[..words.size - 1]) + [' '] + last }
}
