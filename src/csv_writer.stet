// Writes the converted records as CSV, with a row for each record and each gap. csv_spec.stet says
// what it has to be.
import decimal { Places }
import ./audit
import ./catalog { Catalog, Layout, Reading, Rule }
import ./costs
import ./rows { Row, Rows }
import ./scoring { Scoring }
import ./search { Findings }
import ./verdicts
import ./csv_spec

const flush_size = 1 << 16

// The result is all that was passed to `add`.
pub fn write<E>(
  scoring: Scoring,
  log: [u8],
  findings: Findings,
  is_audited: Bool,
  add: fn([u8]) fails E,
) -> ProofOnly<List<u8>> {
  spec all_rows = rows.listed(findings, scoring.catalog.layouts)
  proved require findings.are_sound(scoring.catalog, log)
  claim if succeeds {
    result == csv_spec.text(scoring.catalog, log, all_rows, is_audited)
  }

  catalog = scoring.catalog
  var out = List<u8>(), sent: ProofOnly<List<u8>> = proof_only([])
  out.extend("start,bytes,layout,ambiguous")
  for at, reading in catalog.readings {
    invariant out == csv_spec.header(catalog.readings[..at])

    out.extend(",{reading.name}")
  }

  if is_audited { out.extend(",audit:cost,audit:broke,audit:stray") }
  out.push('\n')

  spec var done = 0
  for row in Rows(findings, catalog.layouts) {
    invariant 0 <= done <= all_rows.size and _rest.remaining() == all_rows[done..]
    invariant sent + out == csv_spec.text(catalog, log, all_rows[..done], is_audited)

    prove row == all_rows[done]
    spec done += 1
    add_row(edit out, catalog, log, row)
    if is_audited { add_audit(edit out, scoring, log, row) }
    out.push('\n')
    if out.size >= flush_size { flush(edit out, edit sent, add) }
  }

  flush(edit out, edit sent, add)
  sent
}

// This is the only call of `add`, so `sent` is all that it has been given.
fn flush<E>(edit out: List<u8>, edit sent: ProofOnly<List<u8>>, add: fn([u8]) fails E) {
  add(out)
  sent = proof_only(sent + out)
  out.clear()
}

fn add_row(edit out: List<u8>, catalog: Catalog, log: [u8], row: Row) {
  claim out == old out + csv_spec.row_text(catalog, log, row)

  out.extend_number(row.start, 10)
  out.push(',')
  out.extend_number(row.end - row.start, 10)
  out.push(',')
  out.extend(if row.layout is some(index) { catalog.layouts[index].name[..] } else { "gap" })
  out.extend(if row.is_ambiguous { ",yes" } else { ",no" })
  spec before = out
  for column, reading in catalog.readings {
    invariant out
      == before + csv_spec.cells(
        catalog.readings[..column],
        csv_spec.layout_of(catalog, row),
        log,
        row.start,
      )

    out.push(',')
    if row.layout is some(index) and catalog.layouts[index].sources[column] is some(source) {
      add_amount(edit out, source.value(log, row.start), reading.decimals)
    }
  }
}

fn add_audit(edit out: List<u8>, scoring: Scoring, log: [u8], row: Row) {
  claim out == old out + csv_spec.audit_text(scoring.catalog, log, row)

  out.push(',')
  out.extend_number(audit.cost(scoring, log, row), 10)
  out.push(',')
  add_broken_rules(edit out, scoring.catalog, log, row)
  out.push(',')
  add_stray_names(edit out, scoring.catalog, log, row)
}

fn add_broken_rules(edit out: List<u8>, catalog: Catalog, log: [u8], row: Row) {
  claim out == old out + csv_spec.spaced(csv_spec.broken_rules(catalog, catalog.readings, log, row))

  var is_first = true
  spec var words: [[u8]] = []
  for index, reading in catalog.readings {
    invariant words == csv_spec.broken_rules(catalog, catalog.readings[..index], log, row)

    spec earlier = words
    for at, rule in reading.rules {
      invariant words
        == earlier
          + reading.rules[..at]
            .filter(each => verdicts.breaks(catalog, log, row, index, each))
            .map(each => csv_spec.rule_name(reading, each))
      invariant out == old out + csv_spec.spaced(words) and is_first == words.is_empty()

      if not audit.breaks(catalog, log, row, index, rule) { continue }
      if not is_first { out.push(' ') }
      is_first = false
      out.extend(reading.name)
      out.push(':')
      out.extend(rule.kind.name)
      spec words = words + [csv_spec.rule_name(reading, rule)]
    }
  }
}

fn add_stray_names(edit out: List<u8>, catalog: Catalog, log: [u8], row: Row) {
  claim out == old out + csv_spec.spaced(csv_spec.stray_names(catalog, catalog.readings, log, row))

  var is_first = true
  for index, reading in catalog.readings {
    spec names = csv_spec.stray_names(catalog, catalog.readings[..index], log, row)

    invariant out == old out + csv_spec.spaced(names) and is_first == names.is_empty()

    if not audit.is_stray(catalog, log, row, index) { continue }
    if not is_first { out.push(' ') }
    is_first = false
    out.extend(reading.name)
  }
}

// Writes what `decimal.text` would, but usually without making a Text.
fn add_amount(edit out: List<u8>, value: i128, decimals: Places) {
  claim out == old out + fixed_point_text(value, decimals)

  if value < 0 { out.push('-') }
  size = Int.of(value.abs()) else return add_large_amount(edit out, value.abs(), decimals)
  if decimals == 0 { return out.extend_number(size, 10) }

  // The fraction is written after a 1, which keeps its leading zeros and then becomes the point.
  one = 10.pow(decimals)
  out.extend_number(size / one, 10)
  point = out.size
  out.extend_number(one + size % one, 10)
  proof leading_one(size % one, decimals)
  out[point] = '.'
}

fn add_large_amount(edit out: List<u8>, size: i128, decimals: Places) {
  require size >= 0
  claim out == old out + fixed_point_text(size, decimals)

  one = 10.pow(decimals)
  out.extend("{size / one}")
  if decimals > 0 { out.extend(".{Int(size % one).zero_pad(decimals)}") }
}

proof fn leading_one(fraction: Int, places: Int) {
  require places >= 1, 0 <= fraction < pow10(places)
  decreases places
  claim signed_decimal(pow10(places) + fraction) == ['1'] + zero_padded(fraction, places)

  if places > 1 { leading_one(fraction / 10, places - 1) }
}

test "an amount is written as the library writes it" (high: i8, low: Int, decimals: Places) {
  for value in [i128(low), i128(high), i128(low) * high, i128(Int.min_value())] {
    var out = List<u8>()
    add_amount(edit out, value, decimals)
    expect out == decimal.text(value, decimals).bytes
  }
}
