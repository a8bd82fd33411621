import random
import ./ambiguity { Stretch }
import ./layouts_file
import ./plain
import ./plain_report
import ./scoring { Scoring }
import ./small_worlds
import ./summary
import ./toy_clock { clock, timed, untimed, wrapping_digit }

// A record is a letter and then one digit, its time, except that a C has no time. A dot is a gap.
const digit_clock = clock(
  switch_cost: 0,
  gap_cost: 3000,
  per_byte: 2000,
  rules: ["drifts 3 cost 0", "usually 0..8 cost 1", "rises 1..2 cost 2"],
  time: "offset -48",
  others: [timed("b", "hard 0x42", time: wrapping_digit), untimed],
)

fn written(catalog: Catalog, log: [u8], findings: Findings) -> Text {
  var bytes = List<u8>()
  write(catalog, log, findings, part => bytes.extend(part))
  bytes.into_text() else panic("the summary isn't text")
}

// The lines under one heading.
fn section(title: Str, log: Str) -> List<Text> {
  catalog = layouts_file.parse(digit_clock)
  text = written(catalog, log, search.search(Scoring(catalog), log, 0))
  (_, some(rest)) = text.cut_text("\n{title}:") else panic("there's no such heading")
  rest.cut_text("\n\n").0.trim().lines().map(line => "{line.trim()}")
}

test "Costs has switches, gaps and then rules by their lines, even those that cost nothing" {
  expect section("Costs", "A0A9.B1..") == [
    "1 switch, at a cost of 0",
    "2 gaps, at a cost of 12000",
    "line 4, time drifts: 1 record, at a cost of 0",
    "line 5, time usually: 1 record, at a cost of 1",
    "line 6, time rises: 1 record, at a cost of 2",
  ]
  expect section("Costs", "A0A1") == ["none"]
}

test "a count has commas and a cost doesn't, as in the summary's first line" {
  expect section("Costs", "A0B0".repeat(600))
    == ["1,199 switches, at a cost of 0", "line 6, time rises: 1,199 records, at a cost of 2398"]
}

test "a damaged record is stray, and so is a good one that has no other neighbor" {
  expect section("Stray readings", "A0A1A9A3A4") == ["bytes 4..5: time 9"]
  expect section("Stray readings", "A0A9A2A3") == ["bytes 0..1: time 0", "bytes 2..3: time 9"]
  expect section("Stray readings", "A0A1CA9.A5") == ["none"]
}

test "a failed step is a jump if the steps on both sides of it pass" {
  expect section("Jumps", "A0A1A7A8") == ["bytes 4..5: time 1 to 7"]
  expect section("Jumps", "A6A7B3B4") == ["bytes 4..5: time 7 to 3"]
  expect section("Jumps", each("A0A1A7", "A1A7A8", "A0A1A9A3A4", "A7A8B0B1")) == ["none"]
}

test "a date that falls across a gap is a jump, past any records that lack it or are stray" {
  expect section("Jumps", "A5.A4") == ["bytes 3..4: time 5 to 4 across a gap"]
  expect section("Jumps", "A5C.C.CA4") == ["bytes 7..8: time 5 to 4 across a gap"]
  expect section("Jumps", "A5A6A0.A9A1A2") == ["bytes 9..10: time 6 to 1 across a gap"]
}

test "a date that falls across only stray or undated records is a jump, whatever gaps lie elsewhere" {
  expect section("Jumps", ".A5CA4.") == ["bytes 4..5: time 5 to 4 across other records"]
  expect section("Jumps", "A1.A5CA4") == ["bytes 6..7: time 5 to 4 across other records"]
  expect section("Jumps", "A5A6A9A1A2") == ["bytes 6..7: time 6 to 1 across other records"]
}

test "a date doesn't jump across a gap or other records if it holds, rises or wraps at either end" {
  log = each("A5.A5", "A0.A8", "B5.A4", "A5.B4", "A5.B6.A4").replace(".", each(".", "C"))
  expect section("Jumps", log) == ["none"]
}

test "a line is ambiguous if its record is, or the earlier record of either of its jumps" {
  catalog = layouts_file.parse("""
    switch cost 0
    gap cost 30 per-byte 20
    reading time
    reading heat
      drifts 1 cost 0
    date by time
    layout a big-endian
      check u8 hard 0x41
      field time u8 offset -48
      field heat u8 offset -48
    layout d big-endian
      check u8 hard 0x44
      field heat u8 offset -48
    layout c big-endian
      check u8 hard 0x43
    """)
  (first, remark) = each((".", "a gap"), ("C", "other records"))
  log = "A59{first}D0D0A19A29"
  byte = each(0..log.size)
  findings = Findings {
    ..search.search(Scoring(catalog), log, 0),
    ambiguous: [Stretch { start: byte, end: byte + 1, rivals: [] }],
  }

  mark = if byte is 0..=2 | 6..=10 { " (ambiguous)" } else { "" }
  expect written(catalog, log, findings)
    .ends_with("\nJumps:\n  bytes 8..10: time 5 to 1 across {remark}, heat 0 to 9{mark}\n")
}

// The search avoids failed steps, so the ways that it doesn't choose have many more.
test "the audit's sections are the plain version's, for every way to read a small log" {
  for seed in 0..150 {
    var rng = random.new(seed)
    catalog = Catalog { ..small_worlds.random_catalog(edit rng), date_reading: seed % 2 }
    log = small_worlds.random_log(edit rng, 7)
    for way in plain.all_ways(catalog, log) {
      byte = rng.below(log.size)
      ambiguous: List<Stretch> = [Stretch { start: byte, end: byte + 1, rivals: [] }]
      findings = Findings { cost: plain.cost(catalog, log, way), runs: plain.runs(way), ambiguous }
      (expected, _) =
        plain_report.text(catalog, log, findings, is_audited: true).cut_text("\nRecords:")
      expect summary.written(catalog, log, findings) + written(catalog, log, findings) == expected
    }
  }
}
