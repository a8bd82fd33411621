// Writes the converted records as CSV, with a row for each record and each gap.
import decimal { Places }
import ./catalog { Catalog }
import ./search { Findings }
import ./timeline { Run }

const flush_size = 1 << 16

pub fn write_csv<E>(catalog: Catalog, log: [u8], findings: Findings, add: fn([u8]) fails E) {
  var out = List<u8>(), next_stretch = 0
  out.extend("start,bytes,layout,ambiguous")
  for reading in catalog.readings { out.extend(",{reading.name}") }
  out.push('\n')

  stretches = findings.ambiguous
  for run in findings.runs {
    size = if run.layout is some(index) { catalog.layouts[index].size } else { run.end - run.start }
    for start in run.start..run.end by size {
      while stretches.get(next_stretch) is some(stretch) and stretch.end <= start {
        next_stretch += 1
      }

      is_ambiguous = stretches.get(next_stretch) is some(stretch) and stretch.start < start + size
      add_row(edit out, catalog, log, Run { ..run, start, end: start + size }, is_ambiguous)
      if out.size >= flush_size {
        add(out)
        out.clear()
      }
    }
  }

  add(out)
}

fn add_row(edit out: List<u8>, catalog: Catalog, log: [u8], piece: Run, is_ambiguous: Bool) {
  out.extend_number(piece.start, 10)
  out.push(',')
  out.extend_number(piece.end - piece.start, 10)
  out.push(',')
  out.extend(if piece.layout is some(index) { catalog.layouts[index].name[..] } else { "gap" })
  out.extend(if is_ambiguous { ",yes" } else { ",no" })
  for column, reading in catalog.readings {
    out.push(',')
    if piece.layout is some(index) and catalog.layouts[index].sources[column] is some(source) {
      add_amount(edit out, source.value(log, piece.start), reading.decimals)
    }
  }

  out.push('\n')
}

// Writes what `decimal.text` would, but usually without making a Text.
fn add_amount(edit out: List<u8>, value: i128, decimals: Places) {
  size = Int.of(value.abs()) else return out.extend(decimal.text(value, decimals))
  if value < 0 { out.push('-') }
  if decimals == 0 { return out.extend_number(size, 10) }

  // The fraction is written after a 1, which keeps its leading zeros and then becomes the point.
  one = 10.pow(decimals)
  out.extend_number(size / one, 10)
  point = out.size
  out.extend_number(one + size % one, 10)
  out[point] = '.'
}

test "an amount is written as the library writes it" (high: i8, low: Int, decimals: Places) {
  for value in [i128(low), i128(high), i128(low) * high, i128(Int.min_value())] {
    var out = List<u8>()
    add_amount(edit out, value, decimals)
    expect out == decimal.text(value, decimals).bytes
  }
}
