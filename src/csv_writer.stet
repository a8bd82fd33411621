// Writes the converted records as CSV, with a row for each record and each gap. csv_spec.stet says
// what it has to be.
import ./amount_writer
import ./audit_columns
import ./catalog { Catalog }
import ./csv_spec
import ./rows { Row, Rows }
import ./scoring { Scoring }
import ./search { Findings }

const flush_size = 1 << 16

// The result is all that was passed to `add`.
pub fn write<E>(
  scoring: Scoring,
  log: [u8],
  findings: Findings,
  is_audited: Bool,
  add: fn([u8]) fails E,
) -> ProofOnly<List<u8>> {
  spec all_rows = rows.listed(findings, scoring.catalog.layouts)
  proved require findings.are_sound(scoring.catalog, log)
  claim if succeeds {
    result == csv_spec.text(scoring.catalog, log, all_rows, is_audited)
  }

  catalog = scoring.catalog
  var out = List<u8>(), sent: ProofOnly<List<u8>> = proof_only([])
  out.extend("start,bytes,layout,ambiguous")
  for at, reading in catalog.readings {
    invariant out == csv_spec.header(catalog.readings[..at])

    out.extend(",{reading.name}")
  }

  if is_audited { out.extend(",audit:cost,audit:broke,audit:stray") }
  out.push('\n')

  spec var done = 0
  for row in Rows(findings, catalog.layouts) {
    invariant 0 <= done <= all_rows.size and _rest.remaining() == all_rows[done..]
    invariant sent + out == csv_spec.text(catalog, log, all_rows[..done], is_audited)

    prove row == all_rows[done]
    spec done += 1
    add_row(edit out, catalog, log, row)
    if is_audited { audit_columns.add(edit out, scoring, log, row) }
    out.push('\n')
    if out.size >= flush_size { flush(edit out, edit sent, add) }
  }

  flush(edit out, edit sent, add)
  sent
}

// This is the only call of `add`, so `sent` is all that it has been given.
fn flush<E>(edit out: List<u8>, edit sent: ProofOnly<List<u8>>, add: fn([u8]) fails E) {
  add(out)
  sent = proof_only(sent + out)
  out.clear()
}

fn add_row(edit out: List<u8>, catalog: Catalog, log: [u8], row: Row) {
  claim out == old out + csv_spec.row_text(catalog, log, row)

  out.extend_number(row.start, 10)
  out.push(',')
  out.extend_number(row.end - row.start, 10)
  out.push(',')
  out.extend(if row.layout is some(index) { catalog.layouts[index].name[..] } else { "gap" })
  out.extend(if row.is_ambiguous { ",yes" } else { ",no" })
  spec before = out
  spec layout = csv_spec.layout_of(catalog, row)
  for column, reading in catalog.readings {
    invariant out == before + csv_spec.cells(catalog.readings[..column], layout, log, row.start)

    out.push(',')
    if row.layout is some(index) and catalog.layouts[index].sources[column] is some(source) {
      amount_writer.add(edit out, source.value(log, row.start), reading.decimals)
    }
  }
}
