// Writes the converted records as CSV, with a row for each record and each gap.
import decimal { Places }
import ./audit
import ./catalog { Catalog, Layout, Reading, Rule }
import ./costs
import ./rows { Row, Rows }
import ./scoring { Scoring }
import ./search { Findings }
import ./verdicts

const flush_size = 1 << 16

// The result is all that was passed to `add`.
pub fn write_csv<E>(
  scoring: Scoring,
  log: [u8],
  findings: Findings,
  is_audited: Bool,
  add: fn([u8]) fails E,
) -> ProofOnly<List<u8>> {
  spec all_rows = rows.listed(findings, scoring.catalog.layouts)
  proved require findings.are_sound(scoring.catalog, log)
  claim if succeeds { result == csv(scoring.catalog, log, all_rows, is_audited) }

  catalog = scoring.catalog
  var out = List<u8>(), sent: ProofOnly<List<u8>> = proof_only([])
  out.extend("start,bytes,layout,ambiguous")
  for at, reading in catalog.readings {
    invariant out == header(catalog.readings[..at])

    out.extend(",{reading.name}")
  }

  if is_audited { out.extend(",audit:cost,audit:broke,audit:stray") }
  out.push('\n')

  spec var done = 0
  for row in Rows(findings, catalog.layouts) {
    invariant 0 <= done <= all_rows.size and _rest.remaining() == all_rows[done..]
    invariant sent + out == csv(catalog, log, all_rows[..done], is_audited)

    prove row == all_rows[done]
    spec done += 1
    add_row(edit out, catalog, log, row)
    if is_audited { add_audit(edit out, scoring, log, row) }
    out.push('\n')
    if out.size >= flush_size { flush(edit out, edit sent, add) }
  }

  flush(edit out, edit sent, add)
  sent
}

// This is the only call of `add`, so `sent` is all that it has been given.
fn flush<E>(edit out: List<u8>, edit sent: ProofOnly<List<u8>>, add: fn([u8]) fails E) {
  add(out)
  sent = proof_only(sent + out)
  out.clear()
}

spec fn csv(catalog: Catalog, log: [u8], all_rows: [Row], is_audited: Bool) -> [u8] {
  header(catalog.readings)
    + (if is_audited { ",audit:cost,audit:broke,audit:stray".bytes } else { [] })
    + ['\n']
    + all_rows.flat_map(row => line_text(catalog, log, row, is_audited))
}

spec fn line_text(catalog: Catalog, log: [u8], row: Row, is_audited: Bool) -> [u8] {
  row_text(catalog, log, row)
    + (if is_audited { audit_text(catalog, log, row) } else { [] })
    + ['\n']
}

spec fn header(readings: [Reading]) -> [u8] {
  "start,bytes,layout,ambiguous".bytes + readings.flat_map(reading => [','] + reading.name.bytes)
}

spec fn row_text(catalog: Catalog, log: [u8], row: Row) -> [u8] {
  opaque

  name = if layout_of(catalog, row) is some(layout) { layout.name.bytes } else { "gap".bytes }
  flag = if row.is_ambiguous { ",yes".bytes } else { ",no".bytes }
  signed_decimal(row.start)
    + [',']
    + signed_decimal(row.end - row.start)
    + [',']
    + name
    + flag
    + cells(catalog.readings, layout_of(catalog, row), log, row.start)
}

// A comma for each reading, and then its exact value if the layout has it.
spec fn cells(readings: [Reading], layout: Layout?, log: [u8], start: Int) -> [u8] {
  reading = readings.last() else return []
  blank = cells(readings[..readings.size - 1], layout, log, start) + [',']
  known = layout else return blank
  source = costs.source_of(known, readings.size - 1) else return blank
  blank + fixed_point_text(source.converted(log, start), reading.decimals)
}

spec fn layout_of(catalog: Catalog, row: Row) -> Layout? {
  if row.layout is some(index) { catalog.layouts.get(index) } else { none }
}

fn add_row(edit out: List<u8>, catalog: Catalog, log: [u8], row: Row) {
  claim out == old out + row_text(catalog, log, row)

  out.extend_number(row.start, 10)
  out.push(',')
  out.extend_number(row.end - row.start, 10)
  out.push(',')
  out.extend(if row.layout is some(index) { catalog.layouts[index].name[..] } else { "gap" })
  out.extend(if row.is_ambiguous { ",yes" } else { ",no" })
  spec before = out
  for column, reading in catalog.readings {
    invariant out
      == before + cells(catalog.readings[..column], layout_of(catalog, row), log, row.start)

    out.push(',')
    if row.layout is some(index) and catalog.layouts[index].sources[column] is some(source) {
      add_amount(edit out, source.value(log, row.start), reading.decimals)
    }
  }
}

spec fn audit_text(catalog: Catalog, log: [u8], row: Row) -> [u8] {
  opaque

  [',']
    + signed_decimal(verdicts.charge(catalog, log, row))
    + [',']
    + spaced(broken_rules(catalog, catalog.readings, log, row))
    + [',']
    + spaced(stray_names(catalog, catalog.readings, log, row))
}

spec fn broken_rules(catalog: Catalog, readings: [Reading], log: [u8], row: Row) -> [[u8]] {
  reading = readings.last() else return []
  broken_rules(catalog, readings[..readings.size - 1], log, row)
    + reading.rules
      .filter(rule => verdicts.breaks(catalog, log, row, readings.size - 1, rule))
      .map(rule => rule_name(reading, rule))
}

spec fn rule_name(reading: Reading, rule: Rule) -> [u8] {
  reading.name.bytes + [':'] + rule.kind.name.bytes
}

spec fn stray_names(catalog: Catalog, readings: [Reading], log: [u8], row: Row) -> [[u8]] {
  reading = readings.last() else return []
  others = stray_names(catalog, readings[..readings.size - 1], log, row)
  if verdicts.is_stray(catalog, log, row, readings.size - 1) {
    others + [reading.name.bytes]
  } else {
    others
  }
}

spec fn spaced(words: [[u8]]) -> [u8] {
  last = words.last() else return []
  if words.size == 1 { last } else { spaced(words[..words.size - 1]) + [' '] + last }
}

fn add_audit(edit out: List<u8>, scoring: Scoring, log: [u8], row: Row) {
  claim out == old out + audit_text(scoring.catalog, log, row)

  out.push(',')
  out.extend_number(audit.cost(scoring, log, row), 10)
  out.push(',')
  add_broken_rules(edit out, scoring.catalog, log, row)
  out.push(',')
  add_stray_names(edit out, scoring.catalog, log, row)
}

fn add_broken_rules(edit out: List<u8>, catalog: Catalog, log: [u8], row: Row) {
  claim out == old out + spaced(broken_rules(catalog, catalog.readings, log, row))

  var is_first = true
  spec var words: [[u8]] = []
  for index, reading in catalog.readings {
    invariant words == broken_rules(catalog, catalog.readings[..index], log, row)

    spec earlier = words
    for at, rule in reading.rules {
      invariant words
        == earlier
          + reading.rules[..at]
            .filter(each => verdicts.breaks(catalog, log, row, index, each))
            .map(each => rule_name(reading, each))
      invariant out == old out + spaced(words) and is_first == words.is_empty()

      if not audit.breaks(catalog, log, row, index, rule) { continue }
      if not is_first { out.push(' ') }
      is_first = false
      out.extend(reading.name)
      out.push(':')
      out.extend(rule.kind.name)
      spec words = words + [rule_name(reading, rule)]
    }
  }
}

fn add_stray_names(edit out: List<u8>, catalog: Catalog, log: [u8], row: Row) {
  claim out == old out + spaced(stray_names(catalog, catalog.readings, log, row))

  var is_first = true
  for index, reading in catalog.readings {
    spec names = stray_names(catalog, catalog.readings[..index], log, row)

    invariant out == old out + spaced(names) and is_first == names.is_empty()

    if not audit.is_stray(catalog, log, row, index) { continue }
    if not is_first { out.push(' ') }
    is_first = false
    out.extend(reading.name)
  }
}

// Writes what `decimal.text` would, but usually without making a Text.
fn add_amount(edit out: List<u8>, value: i128, decimals: Places) {
  claim out == old out + fixed_point_text(value, decimals)

  if value < 0 { out.push('-') }
  size = Int.of(value.abs()) else return add_large_amount(edit out, value.abs(), decimals)
  if decimals == 0 { return out.extend_number(size, 10) }

  // The fraction is written after a 1, which keeps its leading zeros and then becomes the point.
  one = 10.pow(decimals)
  out.extend_number(size / one, 10)
  point = out.size
  out.extend_number(one + size % one, 10)
  proof leading_one(size % one, decimals)
  out[point] = '.'
}

fn add_large_amount(edit out: List<u8>, size: i128, decimals: Places) {
  require size >= 0
  claim out == old out + fixed_point_text(size, decimals)

  one = 10.pow(decimals)
  out.extend("{size / one}")
  if decimals > 0 { out.extend(".{Int(size % one).zero_pad(decimals)}") }
}

proof fn leading_one(fraction: Int, places: Int) {
  require places >= 1, 0 <= fraction < pow10(places)
  decreases places
  claim signed_decimal(pow10(places) + fraction) == ['1'] + zero_padded(fraction, places)

  if places > 1 { leading_one(fraction / 10, places - 1) }
}

test "an amount is written as the library writes it" (high: i8, low: Int, decimals: Places) {
  for value in [i128(low), i128(high), i128(low) * high, i128(Int.min_value())] {
    var out = List<u8>()
    add_amount(edit out, value, decimals)
    expect out == decimal.text(value, decimals).bytes
  }
}
