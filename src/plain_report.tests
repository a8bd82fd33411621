// What the command should print for some findings, written from README.md and NOTES.md.
import decimal
import ./ambiguity { Stretch }
import ./catalog { Catalog }
import ./plain
import ./plain_audit
import ./search { Findings }
import ./timeline { Run }

pub fn text(catalog: Catalog, log: [u8], findings: Findings, is_audited: Bool = false) -> Text {
  var rows = List<Run>()
  for run in findings.runs {
    size = if run.layout is some(index) { catalog.layouts[index].size } else { run.end - run.start }
    for n in 0..(run.end - run.start) / size {
      rows.push(Run {
        start: run.start + n * size,
        end: run.start + (n + 1) * size,
        layout: run.layout,
      })
    }
  }

  header = ["start,bytes,layout,ambiguous"] + catalog.readings.map(reading => reading.name)
  var lines = [header.join(",")] + rows.map(row => csv_line(catalog, log, findings, row))
  var report = summary(catalog, log, findings, rows)
  if is_audited {
    report += section("Costs", cost_lines(catalog, log, rows))
    report += section("Stray readings", stray_lines(catalog, log, findings, rows))
    report += section("Jumps", jump_lines(catalog, log, findings, rows))
    lines[0] += ",audit:cost,audit:broke,audit:stray"
    for at in 0..rows.size { lines[at + 1] += audit_cells(catalog, log, rows, at) }
  }

  "{report}\nRecords:\n{lines.join("\n")}\n"
}

// What `--min-stretch` leaves. A length counts the bytes from the line's first to its last.
pub fn remaining(findings: Findings, min_stretch: Int) -> Findings {
  var ambiguous = List<Stretch>()
  for stretch in findings.ambiguous {
    (first, last) = (stretch.start, stretch.end - 1)
    is_short = last - first + 1 < min_stretch
    has_tie = stretch.rivals.map(rival => rival.extra_cost).has(0)
    if is_short and not has_tie { continue }
    ambiguous.push(stretch)
  }

  Findings { ..findings, ambiguous }
}

fn is_ambiguous(findings: Findings, row: Run) -> Bool {
  findings.ambiguous.any(stretch => max(stretch.start, row.start) < min(stretch.end, row.end))
}

fn csv_line(catalog: Catalog, log: [u8], findings: Findings, row: Run) -> Text {
  var line = "{row.start},{row.end - row.start},{name(catalog, row.layout) else "gap"},"
  line += if is_ambiguous(findings, row) { "yes" } else { "no" }
  for index in 0..catalog.readings.size { line += ",{value(catalog, log, row, index) else ""}" }
  line
}

fn audit_cells(catalog: Catalog, log: [u8], rows: [Run], at: Int) -> Text {
  var broke = List<Text>(), stray = List<Text>()
  for index, reading in catalog.readings {
    broke += plain_audit.broken_rules(catalog, log, rows, at, index)
      .map(rule => "{reading.name}:{rule.kind.name}")
    if plain_audit.is_stray(catalog, log, rows, at, index) { stray.push(reading.name) }
  }

  ",{plain_audit.cost(catalog, log, rows, at)},{broke.join(" ")},{stray.join(" ")}"
}

fn summary(catalog: Catalog, log: [u8], findings: Findings, rows: [Run]) -> Text {
  records = rows.filter(row => row.layout is not none)
  gaps = rows.filter(row => row.layout is none)
  periods = records.chunks_by(record => record.layout).map(period => {
    (first, last) = (period[0], period[period.size - 1])
    var line = "{span(first.start, last.end)}: {name(catalog, first.layout) else ""}, "
    line += period.size.with_noun("record", "records")
    if catalog.date_reading is some(index) and value(catalog, log, first, index) is some(from) {
      to = value(catalog, log, last, index) else ""
      marks = [period.first_items(2), period.last_items(2)].map(pair => {
        if plain.confirm(catalog, log, index, pair) { "" } else { " (unconfirmed)" }
      })

      line += ", {catalog.readings[index].name} {from}{marks[0]} to {to}{marks[1]}"
    }

    line
  })

  stretches = findings.ambiguous.map(stretch => {
    rivals = stretch.rivals.map(rival => {
      price = if rival.extra_cost == 0 { "tie" } else { "+{rival.extra_cost}" }
      "{name(catalog, rival.layout) else "a gap"} ({price})"
    })

    "{span(stretch.start, stretch.end)}: could be {rivals.join(" or ")}"
  })

  gap_bytes = log.size - records.sum(record => record.end - record.start)
  "{records.size.with_noun("record", "records")} and {gap_bytes.with_noun("byte", "bytes")} "
    + "of gaps, at a cost of {findings.cost}\n"
    + section("Periods", periods)
    + section("Gaps", gaps.map(gap => span(gap.start, gap.end)))
    + section("Ambiguous stretches", stretches)
}

fn cost_lines(catalog: Catalog, log: [u8], rows: [Run]) -> List<Text> {
  positions = List.filled_by(rows.size, at => at)
  var lines = List<Text>()
  switches = positions.count(at => plain_audit.is_switch(rows, at))
  if switches > 0 {
    lines.push(
      "{switches.with_noun("switch", "switches")}, at a cost of {switches * catalog.switch_cost}"
    )
  }

  gaps = positions.filter(at => rows[at].layout is none)
  if gaps.size > 0 {
    cost = gaps.sum(at => plain_audit.cost(catalog, log, rows, at))
    lines.push("{gaps.size.with_noun("gap", "gaps")}, at a cost of {cost}")
  }

  for index, reading in catalog.readings {
    broken = positions.flat_map(at => plain_audit.broken_rules(catalog, log, rows, at, index))
    for same in broken.sorted_by(rule => rule.line).chunks_by(rule => rule.line) {
      lines.push(
        "line {same[0].line}, {reading.name} {same[0].kind.name}: "
          + "{same.size.with_noun("record", "records")}, at a cost of {same.sum(rule => rule.cost)}"
      )
    }
  }

  lines
}

fn stray_lines(catalog: Catalog, log: [u8], findings: Findings, rows: [Run]) -> List<Text> {
  var lines = List<Text>()
  for at, row in rows {
    items = List
      .filled_by(catalog.readings.size, index => index)
      .filter(index => plain_audit.is_stray(catalog, log, rows, at, index))
      .map(index => "{catalog.readings[index].name} {value(catalog, log, row, index) else ""}")
    mark = if is_ambiguous(findings, row) { " (ambiguous)" } else { "" }
    if items.size > 0 {
      lines.push("{span(row.start, row.end)}: {items.join(", ")}{mark}")
    }
  }

  lines
}

fn jump_lines(catalog: Catalog, log: [u8], findings: Findings, rows: [Run]) -> List<Text> {
  across_rows = plain_audit.jumps_across_rows(catalog, log, rows)
  var lines = List<Text>()
  for at, row in rows {
    var items = List<Text>(), ends: List<Run> = [row]
    for index, reading in catalog.readings {
      var origins = List<(Int, Text)>()
      if plain_audit.is_jump(catalog, log, rows, at, index) { origins.push((at - 1, "")) }
      for (from, to) in across_rows {
        if to != at or catalog.date_reading != index { continue }
        has_gap = rows[from..to].any(between => between.layout is none)
        origins.push((from, if has_gap { " across a gap" } else { " across other records" }))
      }

      for (from, remark) in origins {
        values = [rows[from], row].map(end => value(catalog, log, end, index) else "")
        items.push("{reading.name} {values[0]} to {values[1]}{remark}")
        ends.push(rows[from])
      }
    }

    mark = if ends.any(end => is_ambiguous(findings, end)) { " (ambiguous)" } else { "" }
    if items.size > 0 {
      lines.push("{span(row.start, row.end)}: {items.join(", ")}{mark}")
    }
  }

  lines
}

fn section(title: Str, lines: [Text]) -> Text {
  if lines.is_empty() { "\n{title}: none\n" } else { "\n{title}:\n  {lines.join("\n  ")}\n" }
}

fn span(start: Int, end: Int) -> Text { "bytes {start}..{end - 1}" }

fn name(catalog: Catalog, layout: Size?) -> Text? { catalog.layouts[try layout].name }

fn value(catalog: Catalog, log: [u8], row: Run, index: Int) -> Text? {
  source = try catalog.layouts[try row.layout].sources[index]
  decimal.text(plain.converted(source, log, row.start), catalog.readings[index].decimals)
}
