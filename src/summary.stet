// Describes the periods, the gaps and the ambiguous stretches, for a person to read.
import decimal
import ./ambiguity { Rival }
import ./catalog { Catalog }
import ./scoring
import ./search { Findings }
import ./timeline { Period }

pub fn describe(catalog: Catalog, log: [u8], findings: Findings) -> Text {
  proved require findings.are_sound(catalog, log)

  periods = timeline.periods(findings.runs, catalog.layouts)
  gaps = findings.runs.filter(run => run.layout is none)
  records = periods.sum(period => period.records).with_noun("record", "records")
  in_gaps = gaps.sum(gap => gap.end - gap.start).with_noun("byte", "bytes")
  var text = "{records} and {in_gaps} of gaps, at a cost of {findings.cost}\n"

  text.add(heading("Periods", periods.is_empty()))
  for period in periods {
    name = catalog.layouts[period.layout].name
    count = period.records.with_noun("record", "records")
    text.add("{span(period.start, period.end)}: {name}, {count}{dates(catalog, log, period)}\n")
  }

  text.add(heading("Gaps", gaps.is_empty()))
  for gap in gaps { text.add("{span(gap.start, gap.end)}\n") }

  text.add(heading("Ambiguous stretches", findings.ambiguous.is_empty()))
  for stretch in findings.ambiguous {
    rivals = stretch.rivals.map(rival => describe_rival(catalog, rival)).join(" or ")
    text.add("{span(stretch.start, stretch.end)}: could be {rivals}\n")
  }

  text
}

pub fn heading(title: Str, is_empty: Bool) -> Text {
  if is_empty { "\n{title}: none\n" } else { "\n{title}:\n" }
}

// People see the first byte and the last, as in a layouts file's ranges.
pub fn span(start: Size, end: Size) -> Text { "  bytes {start}..{end - 1}" }

// This is empty unless the period's layout has the reading that dates it.
fn dates(catalog: Catalog, log: [u8], period: Period) -> Text {
  index = catalog.date_reading else return ""
  layout = catalog.layouts[period.layout]
  source = layout.sources[index] else return ""
  reading = catalog.readings[index]
  (first, last) = (period.start, period.end - layout.size)
  is_first_confirmed = period.first_two_touch
    and scoring.is_steady(reading, source, source, log, first, first + layout.size)
  is_last_confirmed = period.last_two_touch
    and scoring.is_steady(reading, source, source, log, last - layout.size, last)
  from = decimal.text(source.value(log, first), reading.decimals)
  to = decimal.text(source.value(log, last), reading.decimals)
  ", {reading.name} {from}{mark(is_first_confirmed)} to {to}{mark(is_last_confirmed)}"
}

fn mark(is_confirmed: Bool) -> Str {
  if is_confirmed { "" } else { " (unconfirmed)" }
}

fn describe_rival(catalog: Catalog, rival: Rival) -> Text {
  name = if rival.layout is some(index) { catalog.layouts[index].name } else { "a gap" }
  if rival.extra_cost == 0 { "{name} (tie)" } else { "{name} (+{rival.extra_cost})" }
}
