// Writes the three columns that `--audit` adds to a row of the CSV.
import ./audit
import ./catalog { Catalog }
import ./csv_spec { audit_text, broken_rules, rule_name, spaced, stray_names }
import ./rows { Row }
import ./scoring { Scoring }
import ./verdicts

pub fn add(edit out: List<u8>, scoring: Scoring, log: [u8], row: Row) {
  claim out == old out + audit_text(scoring.catalog, log, row)

  out.push(',')
  out.extend_number(audit.cost(scoring, log, row), 10)
  out.push(',')
  add_broken_rules(edit out, scoring.catalog, log, row)
  out.push(',')
  add_stray_names(edit out, scoring.catalog, log, row)
}

fn add_broken_rules(edit out: List<u8>, catalog: Catalog, log: [u8], row: Row) {
  claim out == old out + spaced(broken_rules(catalog, catalog.readings, log, row))

  var is_first = true
  spec var words: [[u8]] = []
  for index, reading in catalog.readings {
    invariant words == broken_rules(catalog, catalog.readings[..index], log, row)

    spec earlier = words
    for at, rule in reading.rules {
      invariant words
        == earlier
          + reading.rules[..at]
            .filter(each => verdicts.breaks(catalog, log, row, index, each))
            .map(each => rule_name(reading, each))
      invariant out == old out + spaced(words) and is_first == words.is_empty()

      if not audit.breaks(catalog, log, row, index, rule) { continue }
      if not is_first { out.push(' ') }
      is_first = false
      out.extend(reading.name)
      out.push(':')
      out.extend(rule.kind.name)
      spec words = words + [rule_name(reading, rule)]
    }
  }
}

fn add_stray_names(edit out: List<u8>, catalog: Catalog, log: [u8], row: Row) {
  claim out == old out + spaced(stray_names(catalog, catalog.readings, log, row))

  var is_first = true
  for index, reading in catalog.readings {
    spec names = stray_names(catalog, catalog.readings[..index], log, row)

    invariant out == old out + spaced(names) and is_first == names.is_empty()

    if not audit.is_stray(catalog, log, row, index) { continue }
    if not is_first { out.push(' ') }
    is_first = false
    out.extend(reading.name)
  }
}
