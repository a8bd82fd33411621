// A period's dates, and when they're marked as unconfirmed.
import server/scenarios { CommandResult }
import ../main { run_on }
import ../toy_clock { clock, rises, timed, untimed, wrapping_digit }

// The result of `--show summary`, for a log with no ambiguous stretch and at most one gap.
fn summary_with(totals: Str, periods: [Str], gap: Str? = none) -> CommandResult {
  gaps = if gap is some(span) { "\n  {span}" } else { " none" }
  CommandResult {
    stdout: "{totals}\n\nPeriods:\n  {periods.join("\n  ")}\n\nGaps:{gaps}\n\n"
      + "Ambiguous stretches: none\n",
  }
}

test "a date beyond a gap is unconfirmed, even if its reading has no rules" with scenarios {
  expect run_on(clock(rules: [rises]), "A5A6A7..A0", "--show summary") == summary_with(
    "4 records and 2 bytes of gaps, at a cost of 7",
    ["bytes 0..9: a, 4 records, time 53 to 48 (unconfirmed)"],
    gap: "bytes 6..7",
  )
  expect run_on(clock(rules: []), "A9A0.A5", "--show summary") == summary_with(
    "3 records and 1 byte of gaps, at a cost of 5",
    ["bytes 0..6: a, 3 records, time 57 to 53 (unconfirmed)"],
    gap: "bytes 4..4",
  )
}

test "a first date that breaks a rule is marked, but not in the CSV" with scenarios {
  expect run_on(clock(rules: [rises]), "A!A5A6A9") == CommandResult {
    stdout: "4 records and 0 bytes of gaps, at a cost of 2\n\n"
      + "Periods:\n  bytes 0..7: a, 4 records, time 33 (unconfirmed) to 57\n\n"
      + "Gaps: none\n\nAmbiguous stretches: none\n\n"
      + "Records:\nstart,bytes,layout,ambiguous,time\n"
      + "0,2,a,no,33\n2,2,a,no,53\n4,2,a,no,54\n6,2,a,no,57\n",
  }
}

test "another period confirms nothing, and one with no dates has no mark" with scenarios {
  three = clock(rules: [rises], others: [timed("b", "hard 0x42"), untimed])
  expect run_on(three, "A0A1B2A3.A4C", "--show summary") == summary_with(
    "6 records and 1 byte of gaps, at a cost of 8",
    [
      "bytes 0..3: a, 2 records, time 48 to 49",
      "bytes 4..5: b, 1 record, time 50 (unconfirmed) to 50 (unconfirmed)",
      "bytes 6..10: a, 2 records, time 51 (unconfirmed) to 52 (unconfirmed)",
      "bytes 11..11: c, 1 record",
    ],
    gap: "bytes 8..8",
  )
}

test "an unusual date isn't marked, and nor is a jump in the middle of a period" with scenarios {
  narrow = clock(rules: [rises, "usually 50..60 cost 1"])
  expect run_on(narrow, "A5A6.A0A1", "--show summary") == summary_with(
    "4 records and 1 byte of gaps, at a cost of 7",
    ["bytes 0..8: a, 4 records, time 53 to 49"],
    gap: "bytes 4..4",
  )
}

test "a date is confirmed across a wrap, but not if its step breaks a rule that costs nothing"
    with scenarios {
  wrapping = clock(rules: [rises, "drifts 2 cost 0"], time: wrapping_digit)
  period = "bytes 0..7: a, 4 records, time 9 to 4 (unconfirmed)"
  expect run_on(wrapping, "A9A0A1A4", "--show summary")
    == summary_with("4 records and 0 bytes of gaps, at a cost of 0", [period])
}
