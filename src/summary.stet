// Writes the periods, the gaps and the ambiguous stretches, for a person to read.
import ./ambiguity { Rival, Stretch }
import ./catalog { Catalog }
import ./scoring
import ./search { Findings }
import ./sections { span, value_text }
import ./timeline { Period }

pub fn write<E>(catalog: Catalog, log: [u8], findings: Findings, add: fn([u8]) fails E) {
  proved require findings.are_sound(catalog, log)

  periods = timeline.periods(findings.runs, catalog.layouts)
  gaps = findings.runs.filter(run => run.layout is none)
  records = periods.sum(period => period.records).with_noun("record", "records")
  in_gaps = gaps.sum(gap => gap.end - gap.start).with_noun("byte", "bytes")
  add("{records} and {in_gaps} of gaps, at a cost of {findings.cost}\n")

  var line = ""  // This is reused, since a damaged log may have millions of lines.
  sections.write("Periods", add, add_line => {
    for period in periods {
      line.clear()
      add_period(edit line, catalog, log, period)
      add_line(line)
    }
  })

  sections.write("Gaps", add, add_line => {
    for gap in gaps { add_line(span(gap.start, gap.end)) }
  })

  sections.write("Ambiguous stretches", add, add_line => {
    for stretch in findings.ambiguous {
      line.clear()
      add_stretch(edit line, catalog, stretch)
      add_line(line)
    }
  })
}

fn add_period(edit line: Text, catalog: Catalog, log: [u8], period: Period) {
  name = catalog.layouts[period.layout].name
  count = period.records.with_noun("record", "records")
  line.add("{span(period.start, period.end)}: {name}, {count}")
  add_dates(edit line, catalog, log, period)
}

// This adds nothing unless the period's layout has the reading that dates it.
fn add_dates(edit line: Text, catalog: Catalog, log: [u8], period: Period) {
  index = catalog.date_reading else return
  layout = catalog.layouts[period.layout]
  source = layout.sources[index] else return
  reading = catalog.readings[index]
  (first, last) = (period.start, period.end - layout.size)
  is_first_confirmed = period.first_two_touch
    and scoring.is_steady(reading, source, source, log, first, first + layout.size)
  is_last_confirmed = period.last_two_touch
    and scoring.is_steady(reading, source, source, log, last - layout.size, last)
  from = value_text(catalog, log, period.layout, first, index)
  to = value_text(catalog, log, period.layout, last, index)
  line.add(", {reading.name} {from}{mark(is_first_confirmed)} to {to}{mark(is_last_confirmed)}")
}

fn mark(is_confirmed: Bool) -> Str {
  if is_confirmed { "" } else { " (unconfirmed)" }
}

fn add_stretch(edit line: Text, catalog: Catalog, stretch: Stretch) {
  line.add("{span(stretch.start, stretch.end)}: could be ")
  for at, rival in stretch.rivals {
    if at > 0 { line.add(" or ") }
    line.add(describe_rival(catalog, rival))
  }
}

fn describe_rival(catalog: Catalog, rival: Rival) -> Text {
  name = if rival.layout is some(index) { catalog.layouts[index].name } else { "a gap" }
  if rival.extra_cost == 0 { "{name} (tie)" } else { "{name} (+{rival.extra_cost})" }
}
