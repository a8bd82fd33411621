import ./layouts_file
import ./rows { Rows }
import ./search
import ./toy_clock { clock, timed }

// What `judge` says of each row. A record is an A or a B and then one digit, its time.
fn judged<T: Owned>(rules: Str, log: Str, judge: fn(Scoring, Row) -> T) -> List<T> {
  time = "offset -48"
  others = [timed("b", "hard 0x42", time)]
  layouts = clock(gap_cost: 30, per_byte: 20, rules: [rules], time: time, others: others)
  scoring = Scoring(layouts_file.parse(layouts))
  findings = search.search(scoring, log, 0)
  Rows(findings, scoring.catalog.layouts).map(row => judge(scoring, row))
}

test "a record pays for its switch, its values and the step into it, and a gap pays in full" {
  log = "..A0A5B6.A9A0"
  rules = "rises 1 cost 2\nusually 0..8 cost 4"
  expect judged(rules, log, (scoring, row) => cost(scoring, log, row)) == [70, 0, 2, 1, 50, 5, 2]
}

test "a rule is broken even if it costs nothing, but not across a gap" {
  log = "A0A1B5.A9"
  expect judged("rises 1 cost 0", log, (scoring, row) => {
    breaks(scoring.catalog, log, row, 0, scoring.catalog.readings[0].rules[0])
  }) == [false, false, true, false, false]
}

// A mark for each row: ! if its time is stray, and - if it isn't.
fn strays(rules: Str, log: Str) -> Text {
  judged(rules, log, (scoring, row) => is_stray(scoring.catalog, log, row, 0))
    .map(is_marked => if is_marked { "!" } else { "-" })
    .join("")
}

test strays {
  "rises 1 cost 0", "A0A1A9B3B4"   => "--!--"
  "rises 1 cost 0", "A9A1A2A0"     => "!--!"
  "rises 1 cost 0", "A0A1A7A8"     => "----"     // Both ends of the failed step have a passing one.
  "rises 1 cost 0", "A0A9.A2.A3A4" => "!!-----"  // Neither of two can be told from the other.
  "usually 0..1 cost 1", "A0A9A1"  => "---"
}
