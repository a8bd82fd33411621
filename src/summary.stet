// Writes the periods, the gaps and the ambiguous stretches, for a person to read.
import ./ambiguity { Rival, Stretch }
import ./catalog { Catalog }
import ./scoring
import ./search { Findings }
import ./sections { span, value_text }
import ./timeline { Period }

pub fn write<E>(catalog: Catalog, log: [u8], findings: Findings, add: fn([u8]) fails E) {
  proved require findings.are_sound(catalog, log)

  periods = timeline.periods(findings.runs, catalog.layouts)
  gaps = findings.runs.filter(run => run.layout is none)
  records = periods.sum(period => period.records).with_noun("record", "records")
  in_gaps = gaps.sum(gap => gap.end - gap.start).with_noun("byte", "bytes")
  add("{records} and {in_gaps} of gaps, at a cost of {findings.cost}\n")

  sections.write("Periods", add, add_line => {
    for period in periods { add_line(period_line(catalog, log, period)) }
  })

  sections.write("Gaps", add, add_line => {
    for gap in gaps { add_line(span(gap.start, gap.end)) }
  })

  sections.write("Ambiguous stretches", add, add_line => {
    for stretch in findings.ambiguous { add_line(stretch_line(catalog, stretch)) }
  })
}

fn period_line(catalog: Catalog, log: [u8], period: Period) -> Text {
  name = catalog.layouts[period.layout].name
  count = period.records.with_noun("record", "records")
  "{span(period.start, period.end)}: {name}, {count}{dates(catalog, log, period)}"
}

// This is empty unless the period's layout has the reading that dates it.
fn dates(catalog: Catalog, log: [u8], period: Period) -> Text {
  index = catalog.date_reading else return ""
  layout = catalog.layouts[period.layout]
  source = layout.sources[index] else return ""
  reading = catalog.readings[index]
  (first, last) = (period.start, period.end - layout.size)
  is_first_confirmed = period.first_two_touch
    and scoring.is_steady(reading, source, source, log, first, first + layout.size)
  is_last_confirmed = period.last_two_touch
    and scoring.is_steady(reading, source, source, log, last - layout.size, last)
  from = value_text(catalog, log, period.layout, first, index)
  to = value_text(catalog, log, period.layout, last, index)
  ", {reading.name} {from}{mark(is_first_confirmed)} to {to}{mark(is_last_confirmed)}"
}

fn mark(is_confirmed: Bool) -> Str {
  if is_confirmed { "" } else { " (unconfirmed)" }
}

fn stretch_line(catalog: Catalog, stretch: Stretch) -> Text {
  rivals = stretch.rivals.map(rival => describe_rival(catalog, rival)).join(" or ")
  "{span(stretch.start, stretch.end)}: could be {rivals}"
}

fn describe_rival(catalog: Catalog, rival: Rival) -> Text {
  name = if rival.layout is some(index) { catalog.layouts[index].name } else { "a gap" }
  if rival.extra_cost == 0 { "{name} (tie)" } else { "{name} (+{rival.extra_cost})" }
}
