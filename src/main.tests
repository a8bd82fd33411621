// These tests run the real main on a simulated machine.
import random
import server/scenarios { CommandResult, run_command, start_command, write_file }
import ./catalog { Catalog }
import ./example_station { early_record, v3_record }
import ./plain_report
import ./plain_table
import ./toy_clock { clock, rises, timed, untimed, wrapping_digit }
import ./wide_worlds

// The new firmware swapped the two bytes, and changed the unit of heat.
const layouts = """
  switch cost 5
  gap cost 10 per-byte 2
  reading count
    rises 1 cost 4
  reading heat decimals 1
  date by count
  layout old big-endian
    check u8 hard 0xA5
    field count u8 wraps
    field heat u8 scale 0.5 offset -5
  layout new big-endian
    check u8 hard 0xA5
    field heat i8
    field count u8 wraps
  """

// A stray byte, two old records, one that could be either, and two new ones.
const log: [u8; 16] = [0, 0xA5, 1, 9, 0xA5, 2, 51, 0xA5, 3, 3, 0xA5, 20, 4, 0xA5, 255, 5]

const log_summary = """
  5 records and 1 byte of gaps, at a cost of 17

  Periods:
    bytes 1..9: old, 3 records, count 1 to 3
    bytes 10..15: new, 2 records, count 4 to 5

  Gaps:
    bytes 0..0

  Ambiguous stretches:
    bytes 7..9: could be new (tie)

  """

const log_records = """
  start,bytes,layout,ambiguous,count,heat
  0,1,gap,no,,
  1,3,old,no,1,-0.5
  4,3,old,no,2,20.5
  7,3,old,yes,3,-3.5
  10,3,new,no,4,20.0
  13,3,new,no,5,-1.0

  """

// Plays the scene on a machine that has the tool, and the files `layouts` and `log` from above.
fn with_tool(scene: fn()) {
  scenarios.run(main, autostart: false, files: [("layouts", layouts)], () => {
    write_file("log", log)
    scene()
  })
}

type LogSource = stdin | file

// Runs the tool once, on a machine of its own.
fn run_on(
  layouts_text: Str,
  bytes: [u8],
  options: Str = "",
  from: LogSource = :stdin,
) -> CommandResult {
  var outcome = CommandResult {}
  with_tool(() => {
    write_file("layouts", layouts_text)
    outcome = match from {
      :stdin => run_command("layouts - {options}", input: bytes)
      :file => {
        write_file("log", bytes)
        run_command("layouts log {options}")
      }
    }
  })

  outcome
}

fn refusal(message: Str) -> CommandResult {
  CommandResult { exit_code: 2, stderr: "unmarked: {message}\n" }
}

test "prints the summary, the records or both" with scenarios {
  with_tool(() => {
    expect run_command("layouts log --show summary") == CommandResult { stdout: log_summary }
    expect run_command("layouts log --show records") == CommandResult { stdout: log_records }
    expect run_command("layouts log")
      == CommandResult { stdout: "{log_summary}\nRecords:\n{log_records}" }
  })
}

test "a margin discloses near ties too" with scenarios {
  with_tool(() => {
    // With no switch, two counts would jump: 4 + 4 in place of 5.
    expect run_command("layouts log --margin 3").stdout
      .contains("bytes 1..15: could be old (+3) or new (tie)\n")
    expect run_command("layouts log --margin -1").exit_code == 2
  })
}

test "a gap that may hide a record is flagged, and a missing reading is blank" with scenarios {
  tie = "switch cost 0\ngap cost 1 per-byte 1\nreading t\nlayout v big-endian\ncheck u8 hard 65"
  expect run_on(tie, ".A.AA", "--show records").stdout
    == "start,bytes,layout,ambiguous,t\n0,1,gap,no,\n1,1,v,yes,\n2,1,gap,no,\n3,1,v,no,\n4,1,v,no,\n"
  near = "switch cost 0\ngap cost 2 per-byte 1\nlayout v big-endian\ncheck u8 hard 65"
  expect run_on(near, ".A.", "--show records --margin 1").stdout
    == "start,bytes,layout,ambiguous\n0,3,gap,yes\n"
}

// The result of `--show summary`, for a log with no ambiguous stretch and at most one gap.
fn summary_with(totals: Str, periods: [Str], gap: Str? = none) -> CommandResult {
  gaps = if gap is some(span) { "\n  {span}" } else { " none" }
  CommandResult {
    stdout: "{totals}\n\nPeriods:\n  {periods.join("\n  ")}\n\nGaps:{gaps}\n\n"
      + "Ambiguous stretches: none\n",
  }
}

test "a date beyond a gap is unconfirmed, even if its reading has no rules" with scenarios {
  expect run_on(clock(rules: [rises]), "A5A6A7..A0", "--show summary") == summary_with(
    "4 records and 2 bytes of gaps, at a cost of 7",
    ["bytes 0..9: a, 4 records, time 53 to 48 (unconfirmed)"],
    gap: "bytes 6..7",
  )
  expect run_on(clock(rules: []), "A9A0.A5", "--show summary") == summary_with(
    "3 records and 1 byte of gaps, at a cost of 5",
    ["bytes 0..6: a, 3 records, time 57 to 53 (unconfirmed)"],
    gap: "bytes 4..4",
  )
}

test "a first date that breaks a rule is marked, but not in the CSV" with scenarios {
  expect run_on(clock(rules: [rises]), "A!A5A6A9") == CommandResult {
    stdout: "4 records and 0 bytes of gaps, at a cost of 2\n\n"
      + "Periods:\n  bytes 0..7: a, 4 records, time 33 (unconfirmed) to 57\n\n"
      + "Gaps: none\n\nAmbiguous stretches: none\n\n"
      + "Records:\nstart,bytes,layout,ambiguous,time\n"
      + "0,2,a,no,33\n2,2,a,no,53\n4,2,a,no,54\n6,2,a,no,57\n",
  }
}

test "another period confirms nothing, and one with no dates has no mark" with scenarios {
  three = clock(rules: [rises], others: [timed("b", "hard 0x42"), untimed])
  expect run_on(three, "A0A1B2A3.A4C", "--show summary") == summary_with(
    "6 records and 1 byte of gaps, at a cost of 8",
    [
      "bytes 0..3: a, 2 records, time 48 to 49",
      "bytes 4..5: b, 1 record, time 50 (unconfirmed) to 50 (unconfirmed)",
      "bytes 6..10: a, 2 records, time 51 (unconfirmed) to 52 (unconfirmed)",
      "bytes 11..11: c, 1 record",
    ],
    gap: "bytes 8..8",
  )
}

test "an unusual date isn't marked, and nor is a jump in the middle of a period" with scenarios {
  narrow = clock(rules: [rises, "usually 50..60 cost 1"])
  expect run_on(narrow, "A5A6.A0A1", "--show summary") == summary_with(
    "4 records and 1 byte of gaps, at a cost of 7",
    ["bytes 0..8: a, 4 records, time 53 to 49"],
    gap: "bytes 4..4",
  )
}

test "a clock may wrap, and has to keep even a rule that costs nothing" with scenarios {
  wrapping = clock(rules: [rises, "drifts 2 cost 0"], time: wrapping_digit)
  period = "bytes 0..7: a, 4 records, time 9 to 4 (unconfirmed)"
  expect run_on(wrapping, "A9A0A1A4", "--show summary")
    == summary_with("4 records and 0 bytes of gaps, at a cost of 0", [period])
}

fn expect_plain_report(catalog: Catalog, bytes: [u8], margin: Int) {
  text = wide_worlds.layouts_text(catalog)
  findings = plain_table.findings(catalog, bytes, margin)
  expect run_on(text, bytes, "--margin {margin}", from: :file)
    == CommandResult { stdout: plain_report.text(catalog, bytes, findings) }
  audited = run_on(text, bytes, "--margin {margin} --audit", from: :file)
  expect audited
    == CommandResult { stdout: plain_report.text(catalog, bytes, findings, is_audited: true) }
  expect_costs_to_add_up(audited.stdout)
}

// This reads only what was printed, so it shares no belief about the rules with either version.
fn expect_costs_to_add_up(printed: Str) {
  (report, some(csv)) = printed.cut_text("\nRecords:\n") else panic("there's no CSV")
  costs = report.lines().filter_map(line => line.cut_text(", at a cost of ").1?.to_int())
  expect costs[1..].sum() == costs[0]
  cells = csv.lines()[1..].map(line => line.split(',').list())
  expect cells.sum(row => row[row.size - 3].to_int() else panic("not a cost")) == costs[0]
}

test "prints just what the plain versions do, for random layouts and logs" with scenarios {
  for seed in 0..150 {
    var rng = random.new(seed)
    unit = [1, 1000][seed % 2]
    catalog = wide_worlds.random_catalog(edit rng, unit)
    bytes = wide_worlds.random_log(edit rng, catalog, rng.below(200))
    expect_plain_report(catalog, bytes, rng.below(4) * unit)
  }
}

test "and at the widest margin, with costs of up to a million" with scenarios {
  for seed in 0..20 {
    var rng = random.new(seed)
    catalog = wide_worlds.random_catalog(edit rng, 125_000)
    expect_plain_report(catalog, wide_worlds.random_log(edit rng, catalog, 60), 1_000_000_000_000)
  }
}

test "and for a log that fills two blocks, and whose CSV is written in several parts"
    with scenarios {
  var rng = random.new(1)
  catalog = layouts_file.parse(layouts)
  expect_plain_report(catalog, wide_worlds.random_log(edit rng, catalog, 20_000), 0)
}

test "an empty log, on standard input" with scenarios {
  expect run_on(layouts, "") == CommandResult {
    stdout: "0 records and 0 bytes of gaps, at a cost of 0\n\n"
      + "Periods: none\n\nGaps: none\n\nAmbiguous stretches: none\n\n"
      + "Records:\nstart,bytes,layout,ambiguous,count,heat\n",
  }
}

test "input that can't be used is refused, and nothing is printed" with scenarios {
  with_tool(() => {
    write_file("typo", "switch cost 1\ngap cost x")
    write_file("empty", "")
    expect run_command("typo log")
      == refusal("typo:2: expected a cost from 0 to 1000000, but found `x`")
    expect run_command("empty log") == refusal("empty: there's no `switch` line")
    expect run_command("x log") == refusal("\"x\": no such file or folder")
    expect run_command("layouts x") == refusal("\"x\": no such file or folder")
    expect run_command("layouts").exit_code == 2
  })
}

test "a check with no hard limit is refused, and one that allows its whole type isn't"
    with scenarios {
  with_tool(() => {
    write_file("station.layouts", clock(rules: [rises], sync: ""))
    expect run_command("station.layouts -", input: "A0A1")
      == refusal("station.layouts:7: expected `hard`, but the line ends")
  })

  stdout = """
    2 records and 0 bytes of gaps, at a cost of 0

    Periods:
      bytes 0..3: a, 2 records, time 48 to 49

    Gaps: none

    Ambiguous stretches: none

    """

  any_sync = clock(rules: [rises], sync: "hard 0..255")
  expect run_on(any_sync, "A0Z1", "--show summary") == CommandResult { stdout }
}

test "a degree sign that was saved as Latin-1 is refused with its line" with scenarios {
  with_tool(() => {
    write_file("latin", concat(["switch cost 1\nreading heat # ", [u8(0xB0)], "C\n"]))
    expect run_command("latin log") == refusal("latin:2: this line isn't UTF-8 text")
  })
}

test "a stray byte anywhere in the layouts file is refused with its line" with scenarios {
  with_tool(() => {
    strays: [u8; 5] = [0, '$', 0x80, 0xC3, 0xFF]
    for at in 0..=layouts.size {
      before = layouts.bytes[..at]
      line = 1 + before.count(byte => byte == '\n')
      for stray in strays {
        write_file("damaged", concat([before, [stray], layouts.bytes[at..]]))
        result = run_command("damaged log")
        expect result.exit_code == 2 and result.stdout == ""
        expect result.stderr.starts_with("unmarked: damaged:{line}: ")
      }
    }
  })
}

test "a reader that goes away ends the tool with 141" with scenarios {
  with_tool(() => {
    process = start_command("layouts log")
    process.close_output()
    expect process.wait_for_exit(1m) == 141
  })
}

test "a reading may be called `cost`, and a gap's lists are blank" with scenarios {
  named_cost = "switch cost 0\ngap cost 3 per-byte 2\n"
    + "reading cost\n  usually 48..49 cost 1\n  drifts 1 cost 1\n"
    + "layout a big-endian\n  check u8 hard 0x41\n  field cost u8\n"
    + "layout b big-endian\n  check u8 hard 0x42\n  field cost u8\n"
  expect run_on(named_cost, "..A0A1.B9B:A1.", "--audit --show records") == CommandResult {
    stdout: """
      start,bytes,layout,ambiguous,cost,audit:cost,audit:broke,audit:stray
      0,2,gap,no,,7,,
      2,2,a,no,48,0,,
      4,2,a,no,49,0,,
      6,1,gap,no,,5,,
      7,2,b,no,57,1,cost:usually,
      9,2,b,no,58,1,cost:usually,
      11,2,a,no,49,1,cost:drifts,cost
      13,1,gap,no,,5,,

      """,
  }
}

const three_layouts = """
  switch cost 1
  gap cost 9 per-byte 2
  reading time
    rises 1..3 cost 2
  reading heat decimals 1
    drifts 1 cost 1
  date by time
  layout a big-endian
    check u8 hard 0x41
    field time u8
    field heat u8 scale 0.5 offset -25
  layout b big-endian
    check u8 hard 0x42
    field heat u8 scale 0.5 offset -25
    field time u8
  layout c big-endian
    check u8 hard 0x43
    field time u8
  """

test "a damaged record is stray, and the next one pays for the step out of it" with scenarios {
  stdout = """
    5 records and 0 bytes of gaps, at a cost of 5

    Periods:
      bytes 0..9: a, 5 records, time 48 to 52

    Gaps: none

    Ambiguous stretches: none

    Costs:
      line 4, time rises: 2 records, at a cost of 4
      line 5, time usually: 1 record, at a cost of 1

    Stray readings:
      bytes 4..5: time 33

    Jumps: none

    Records:
    start,bytes,layout,ambiguous,time,audit:cost,audit:broke,audit:stray
    0,2,a,no,48,0,,
    2,2,a,no,49,0,,
    4,2,a,no,33,3,time:rises time:usually,time
    6,2,a,no,51,2,time:rises,
    8,2,a,no,52,0,,

    """

  expect run_on(clock(), "A0A1A!A3A4", "--audit") == CommandResult { stdout }
}

test "a line of the audit has each of its record's readings, whatever the layouts" with scenarios {
  stdout = """
    7 records and 0 bytes of gaps, at a cost of 11

    Periods:
      bytes 0..5: a, 2 records, time 48 to 49
      bytes 6..17: b, 4 records, time 57 to 60 (unconfirmed)
      bytes 18..20: a, 1 record, time 61 (unconfirmed) to 61 (unconfirmed)

    Gaps: none

    Ambiguous stretches: none

    Costs:
      2 switches, at a cost of 2
      line 4, time rises: 3 records, at a cost of 6
      line 6, heat drifts: 3 records, at a cost of 3

    Stray readings:
      bytes 12..14: time 33, heat -1.0

    Jumps:
      bytes 6..8: time 49 to 57, heat -0.5 to 3.5

    Records:
    start,bytes,layout,ambiguous,time,heat,audit:cost,audit:broke,audit:stray
    0,3,a,no,48,-1.0,0,,
    3,3,a,no,49,-0.5,0,,
    6,3,b,no,57,3.5,4,time:rises heat:drifts,
    9,3,b,no,58,4.0,0,,
    12,3,b,no,33,-1.0,3,time:rises heat:drifts,time heat
    15,3,b,no,60,3.5,3,time:rises heat:drifts,
    18,3,a,no,61,3.5,1,,

    """

  expect run_on(three_layouts, "A00A11B99B::B0!B9<A=9", "--audit") == CommandResult { stdout }
}

test "a fall across a gap is measured from the latest date that isn't stray" with scenarios {
  stdout = """
    6 records and 2 bytes of gaps, at a cost of 13

    Periods:
      bytes 0..13: a, 6 records, time 53 to 57 (unconfirmed)

    Gaps:
      bytes 6..6
      bytes 11..11

    Ambiguous stretches: none

    Costs:
      2 gaps, at a cost of 10
      line 4, time rises: 1 record, at a cost of 2
      line 5, time usually: 1 record, at a cost of 1

    Stray readings:
      bytes 4..5: time 33

    Jumps:
      bytes 7..8: time 54 to 48 across a gap

    Records:
    start,bytes,layout,ambiguous,time,audit:cost,audit:broke,audit:stray
    0,2,a,no,53,0,,
    2,2,a,no,54,0,,
    4,2,a,no,33,3,time:rises time:usually,time
    6,1,gap,no,,5,,
    7,2,a,no,48,0,,
    9,2,a,no,49,0,,
    11,1,gap,no,,5,,
    12,2,a,no,57,0,,

    """

  expect run_on(clock(), "A5A6A!.A0A1.A9", "--audit") == CommandResult { stdout }
}

test "the audit lists free rules and repeated ones, and lets a clock wrap across a gap"
    with scenarios {
  stdout = """
    8 records and 1 byte of gaps, at a cost of 8

    Periods:
      bytes 0..16: a, 8 records, time 8 to 7 (unconfirmed)

    Gaps:
      bytes 10..10

    Ambiguous stretches: none

    Costs:
      1 gap, at a cost of 5
      line 5, time rises: 1 record, at a cost of 2
      line 6, time drifts: 2 records, at a cost of 0
      line 7, time rises: 1 record, at a cost of 1

    Stray readings:
      bytes 15..16: time 7

    Jumps:
      bytes 6..7: time 0 to 3

    Records:
    start,bytes,layout,ambiguous,time,audit:cost,audit:broke,audit:stray
    0,2,a,no,8,0,,
    2,2,a,no,9,0,,
    4,2,a,no,0,0,,
    6,2,a,no,3,0,time:drifts,
    8,2,a,no,4,0,,
    10,1,gap,no,,5,,
    11,2,a,no,0,0,,
    13,2,a,no,1,0,,
    15,2,a,no,7,3,time:rises time:drifts time:rises,time

    """

  rules = ["# One digit, which wraps.", rises, "drifts 2 cost 0", "rises 1..4 cost 1"]
  wrapping = clock(rules: rules, time: wrapping_digit)
  expect run_on(wrapping, "A8A9A0A3A4.A0A1A7", "--audit") == CommandResult { stdout }
}

test "the audit marks a line whose record is ambiguous" with scenarios {
  stdout = """
    7 records and 0 bytes of gaps, at a cost of 7

    Periods:
      bytes 0..13: a, 7 records, time 48 to 57

    Gaps: none

    Ambiguous stretches:
      bytes 4..5: could be a gap (+2)

    Costs:
      line 4, time rises: 3 records, at a cost of 6
      line 5, time usually: 1 record, at a cost of 1

    Stray readings:
      bytes 4..5: time 33 (ambiguous)

    Jumps:
      bytes 10..11: time 52 to 56

    """

  expect run_on(clock(), "A0A1A!A3A4A8A9", "--audit --show summary --margin 2")
    == CommandResult { stdout }
}

test "a layout that lacks a reading has no step for it" with scenarios {
  stdout = """
    5 records and 1 byte of gaps, at a cost of 14

    Periods:
      bytes 0..5: a, 2 records, time 48 to 49
      bytes 6..7: c, 1 record, time 50 (unconfirmed) to 50 (unconfirmed)
      bytes 8..14: a, 2 records, time 51 (unconfirmed) to 48 (unconfirmed)

    Gaps:
      bytes 11..11

    Ambiguous stretches: none

    Costs:
      2 switches, at a cost of 2
      1 gap, at a cost of 11
      line 6, heat drifts: 1 record, at a cost of 1

    Stray readings:
      bytes 0..2: heat -1.0
      bytes 3..5: heat 3.5

    Jumps:
      bytes 12..14: time 51 to 48 across a gap

    Records:
    start,bytes,layout,ambiguous,time,heat,audit:cost,audit:broke,audit:stray
    0,3,a,no,48,-1.0,0,,heat
    3,3,a,no,49,3.5,1,heat:drifts,heat
    6,2,c,no,50,,1,,
    8,3,a,no,51,3.5,1,,
    11,1,gap,no,,,11,,
    12,3,a,no,48,3.5,0,,

    """

  expect run_on(three_layouts, "A00A19C2A39.A09", "--audit") == CommandResult { stdout }
}

test "the audit of an empty log" with scenarios {
  stdout = """
    0 records and 0 bytes of gaps, at a cost of 0

    Periods: none

    Gaps: none

    Ambiguous stretches: none

    Costs: none

    Stray readings: none

    Jumps: none

    Records:
    start,bytes,layout,ambiguous,time,audit:cost,audit:broke,audit:stray

    """

  expect run_on(clock(), "", "--audit") == CommandResult { stdout }
}

test "a line may have a jump across a gap, and another reading's jump by a step" with scenarios {
  with_undated = three_layouts + "\nlayout d big-endian\ncheck u8 hard 0x44\nfield heat u8"
  expect run_on(with_undated, "A59.D0D0A19A29", "--audit --show summary").stdout
    .ends_with("\nJumps:\n  bytes 8..10: time 53 to 49 across a gap, heat 48.0 to 3.5\n")
}

test "a short stretch is left out, and a long one stays" with scenarios {
  rival = timed("b", "hard 0x42..0x43")
  two_layouts = clock(switch_cost: 4, per_byte: 4, sync: "hard 0x41..0x42", others: [rival])
  stdout = """
    10 records and 0 bytes of gaps, at a cost of 9

    Periods:
      bytes 0..15: a, 8 records, time 48 to 55
      bytes 16..19: b, 2 records, time 56 to 57

    Gaps: none

    Ambiguous stretches:
      bytes 10..15: could be b (tie)

    """

  expect run_on(two_layouts, "A0A1A!A3A4B5B6B7C8C9", "--margin 6 --min-stretch 3 --show summary")
    == CommandResult { stdout }
}

test "a stretch of exactly --min-stretch stays, and the marks follow the list" with scenarios {
  at_four = """
    6 records and 9 bytes of gaps, at a cost of 15

    Periods:
      bytes 0..20: a, 6 records, time 48 to 54

    Gaps:
      bytes 4..10
      bytes 15..16

    Ambiguous stretches:
      bytes 11..14: could be a gap (+1)

    Records:
    start,bytes,layout,ambiguous,time
    0,2,a,no,48
    2,2,a,no,49
    4,7,gap,no,
    11,2,a,yes,51
    13,2,a,yes,52
    15,2,gap,no,
    17,2,a,no,53
    19,2,a,no,54

    """
  at_five = at_four.replace("\n  bytes 11..14: could be a gap (+1)", " none").replace("yes", "no")
  input = "A0A1..A2...A3A4..A5A6"
  expect run_on(clock(per_byte: 1), input, "--margin 2 --min-stretch 4")
    == CommandResult { stdout: at_four }
  expect run_on(clock(per_byte: 1), input, "--margin 2 --min-stretch 5")
    == CommandResult { stdout: at_five }
}

test "a gap stays marked if one of its stretches remains" with scenarios {
  options = "--margin 3 --min-stretch 3 --show records"
  expect run_on(clock(gap_cost: 5, per_byte: 1), "A0..A2..A4A5..A7", options) == CommandResult {
    stdout: "start,bytes,layout,ambiguous,time\n0,2,a,no,48\n2,12,gap,yes,\n14,2,a,no,55\n",
  }
}

test "a stray reading loses its mark when its stretch is left out" with scenarios {
  stdout = """
    5 records and 0 bytes of gaps, at a cost of 5

    Periods:
      bytes 0..9: a, 5 records, time 48 to 52

    Gaps: none

    Ambiguous stretches: none

    Costs:
      line 4, time rises: 2 records, at a cost of 4
      line 5, time usually: 1 record, at a cost of 1

    Stray readings:
      bytes 4..5: time 33

    Jumps: none

    Records:
    start,bytes,layout,ambiguous,time,audit:cost,audit:broke,audit:stray
    0,2,a,no,48,0,,
    2,2,a,no,49,0,,
    4,2,a,no,33,3,time:rises time:usually,time
    6,2,a,no,51,2,time:rises,
    8,2,a,no,52,0,,

    """

  expect run_on(clock(), "A0A1A!A3A4", "--audit --margin 2 --min-stretch 3")
    == CommandResult { stdout }
}

test "and so does a jump, at the largest --min-stretch" with scenarios {
  stdout = """
    6 records and 0 bytes of gaps, at a cost of 2

    Periods:
      bytes 0..11: a, 6 records, time 48 to 57

    Gaps: none

    Ambiguous stretches: none

    Costs:
      line 4, time rises: 1 record, at a cost of 2

    Stray readings: none

    Jumps:
      bytes 6..7: time 50 to 55

    """

  options = "--audit --margin 5 --min-stretch 1000000000000 --show summary"
  expect run_on(clock(), "A0A1A2A7A8A9", options) == CommandResult { stdout }
}

test "a --min-stretch of 0 leaves nothing out" with scenarios {
  stdout = """
    9 records and 1 byte of gaps, at a cost of 5

    Periods:
      bytes 0..18: a, 9 records, time 48 to 56

    Gaps:
      bytes 8..8

    Ambiguous stretches:
      bytes 6..7: could be a gap (+4)
      bytes 9..10: could be a gap (+4)

    """

  expect run_on(clock(), "A0A1A2A3.A4A5A6A7A8", "--margin 4 --min-stretch 0 --show summary")
    == CommandResult { stdout }
}

test "a stretch with a tie is never left out, and keeps its other rivals and its marks"
    with scenarios {
  with_tool(() => {
    expect run_command("layouts log --min-stretch 4")
      == CommandResult { stdout: "{log_summary}\nRecords:\n{log_records}" }
    mixed = run_command("layouts log --margin 3 --min-stretch 1000000000000")
    expect mixed.stdout.contains("bytes 1..15: could be old (+3) or new (tie)\n")
    expect mixed == run_command("layouts log --margin 3")
  })
}

test "a bad --min-stretch is refused as a bad --margin is" with scenarios {
  with_tool(() => {
    for outside in ["-1", "1000000000001", "9".repeat(19), "9".repeat(50), "-" + "9".repeat(50)] {
      expect run_command("layouts log --min-stretch {outside}")
        == refusal("--min-stretch must be 0 to 1000000000000 (see --help)")
    }

    for other in ["x", "1.5", "4k", ""] {
      expect run_command("layouts log --min-stretch={other}")
        == refusal("--min-stretch has to be an integer (see --help)")
    }
  })
}

fn marked_rows(printed: Str) -> List<Text> {
  printed.lines().filter(line => line.contains(",yes")).map(line => "{line}")
}

test "--min-stretch prints just what the plain version does, and never unmarks a tie"
    with scenarios {
  var left_out = 0, short_but_kept = 0
  for seed in 0..100 {
    var rng = random.new(seed)
    catalog = wide_worlds.random_catalog(edit rng, 1)
    bytes = wide_worlds.random_log(edit rng, catalog, rng.below(200))
    margin = 1 + rng.below(8)
    whole = plain_table.findings(catalog, bytes, margin)

    // The limit is one stretch's length, or just over it.
    stretch = rng.choice(whole.ambiguous) else continue
    min_stretch = stretch.end - stretch.start + rng.below(2)
    findings = plain_report.remaining(whole, min_stretch)
    left_out += whole.ambiguous.size - findings.ambiguous.size
    short_but_kept += findings.ambiguous.count(each => each.end - each.start < min_stretch)

    text = wide_worlds.layouts_text(catalog)
    options = "--audit --margin {margin} --min-stretch {min_stretch}"
    printed = run_on(text, bytes, options, from: :file)
    expect printed
      == CommandResult { stdout: plain_report.text(catalog, bytes, findings, is_audited: true) }

    // With no margin, only ties are marked.
    tied_rows = marked_rows(run_on(text, bytes, "--audit", from: :file).stdout)
    expect Set.of(marked_rows(printed.stdout)).has_all(Set.of(tied_rows))
  }

  expect left_out >= 50 and short_but_kept >= 50
}

test "a rule below another reading's `date by` is refused" with scenarios {
  misplaced = """
    switch cost 1
    gap cost 3 per-byte 2
    reading time
      rises 1..3 cost 2
    reading heat
    date by time
    # the clock
      drifts 2 cost 1
    layout a big-endian
      check u8 hard 0x41
      field time u8
      field heat u8
    """

  expect run_on(misplaced, "A0xA1y", "")
    == refusal("layouts:8: rules go under their reading, but this one follows `date by time`")
}

test "a rule may follow its own reading's `date by`, or a `switch` line" with scenarios {
  interleaved = """
    gap cost 3 per-byte 2
    reading time
    date by time
      rises 1..3 cost 2
    reading heat
    switch cost 1
      drifts 2 cost 1
    layout a big-endian
      check u8 hard 0x41
      field time u8
      field heat u8
    """
  stdout = """
    4 records and 0 bytes of gaps, at a cost of 3

    Periods:
      bytes 0..11: a, 4 records, time 48 to 56

    Gaps: none

    Ambiguous stretches: none

    Costs:
      line 4, time rises: 1 record, at a cost of 2
      line 7, heat drifts: 1 record, at a cost of 1

    Stray readings:
      bytes 9..11: heat 120

    Jumps:
      bytes 6..8: time 49 to 55

    """

  expect run_on(interleaved, "A0aA1bA7cA8x", "--audit --show summary") == CommandResult { stdout }
}

test "a clock that's set back just after a damaged record is a jump" with scenarios {
  stdout = """
    7 records and 0 bytes of gaps, at a cost of 5

    Periods:
      bytes 0..13: a, 7 records, time 53 to 50

    Gaps: none

    Ambiguous stretches: none

    Costs:
      line 4, time rises: 2 records, at a cost of 4
      line 5, time usually: 1 record, at a cost of 1

    Stray readings:
      bytes 6..7: time 33

    Jumps:
      bytes 8..9: time 55 to 48 across other records

    """

  expect run_on(clock(), "A5A6A7A!A0A1A2", "--audit --show summary") == CommandResult { stdout }
}

test "a fall is across other records unless a gap is among them, and a hold or a rise isn't listed"
    with scenarios {
  stdout = """
    14 records and 1 byte of gaps, at a cost of 20

    Periods:
      bytes 0..3: a, 2 records, time 53 to 54
      bytes 4..4: c, 1 record
      bytes 5..27: a, 11 records, time 51 to 57

    Gaps:
      bytes 11..11

    Ambiguous stretches: none

    Costs:
      2 switches, at a cost of 2
      1 gap, at a cost of 5
      line 4, time rises: 5 records, at a cost of 10
      line 5, time usually: 3 records, at a cost of 3

    Stray readings:
      bytes 9..10: time 33
      bytes 16..17: time 33
      bytes 22..23: time 33

    Jumps:
      bytes 5..6: time 54 to 51 across other records
      bytes 12..13: time 52 to 49 across a gap

    """

  with_undated = clock(others: [untimed])
  expect run_on(with_undated, "A5A6CA3A4A!.A1A2A!A2A3A!A8A9", "--audit --show summary")
    == CommandResult { stdout }
}

test "a clock may wrap across a damaged record" with scenarios {
  stdout = """
    5 records and 0 bytes of gaps, at a cost of 4

    Periods:
      bytes 0..9: a, 5 records, time 7 to 1

    Gaps: none

    Ambiguous stretches: none

    Costs:
      line 4, time rises: 2 records, at a cost of 4

    Stray readings:
      bytes 4..5: time 3

    Jumps: none

    """

  wrapping = clock(rules: [rises], time: wrapping_digit)
  expect run_on(wrapping, "A7A8A3A0A1", "--audit --show summary") == CommandResult { stdout }
}

test "a jump across other records is ambiguous if its earlier record is" with scenarios {
  stdout = """
    5 records and 0 bytes of gaps, at a cost of 4

    Periods:
      bytes 0..9: a, 5 records, time 53 to 49

    Gaps: none

    Ambiguous stretches:
      bytes 0..3: could be b (+1)

    Costs:
      line 4, time rises: 2 records, at a cost of 4

    Stray readings:
      bytes 4..5: time 33

    Jumps:
      bytes 6..7: time 54 to 48 across other records (ambiguous)

    """

  with_rival = clock(rules: [rises], others: [timed("b", "hard 0x41", time: "hard 53..54")])
  expect run_on(with_rival, "A5A6A!A0A1", "--audit --show summary --margin 1")
    == CommandResult { stdout }
}

test "a missed change shows at a margin of the switch's cost, and as a jump" with scenarios {
  swapped = """
    switch cost 6
    gap cost 9 per-byte 2
    reading heat
      drifts 2 cost 1
    reading volts
      drifts 2 cost 1
    layout a big-endian
      check u8 hard 0x41
      field heat u8
      field volts u8 hard 48..57
    layout b big-endian
      check u8 hard 0x41
      field volts u8 hard 49..57
      field heat u8
    """
  stdout = """
    5 records and 0 bytes of gaps, at a cost of 2

    Periods:
      bytes 0..14: a, 5 records

    Gaps: none

    Ambiguous stretches:
      bytes 9..14: could be b (+4)

    Costs:
      line 4, heat drifts: 1 record, at a cost of 1
      line 6, volts drifts: 1 record, at a cost of 1

    Stray readings: none

    Jumps:
      bytes 9..11: heat 50 to 56, volts 56 to 50 (ambiguous)

    """

  expect run_on(swapped, "A08A18A28A82A82", "--audit --show summary --margin 6")
    == CommandResult { stdout }
}

const station = example_station.layouts

fn lines_of(outcome: CommandResult) -> List<Text> {
  outcome.stdout.lines().map(line => "{line.trim()}")
}

test "README.md's missed change, at the end of a log and inside a period" with scenarios {
  var bytes = List<u8>()
  for minute in 0..100 { bytes += early_record("v1", minute, 16 * minute / 99) }
  for minute in 100..1100 { bytes += early_record("v2", minute, 16) }
  missed = lines_of(run_on(station, bytes, "--show summary --margin 47 --audit", from: :file))
  expect missed.has("bytes 0..13199: v1, 1,100 records, time 1000000000 to 1000065940")
  expect missed.has("Ambiguous stretches: none")
  expect missed.last() == "bytes 1200..1211: temperature 16.00 to 24.00, battery 25.60 to 22.40"
  shown = lines_of(run_on(station, bytes, "--show summary --margin 60", from: :file))
  expect shown.last() == "bytes 1188..13199: could be v2 (+48) or a gap (+52)"

  for minute in 1100..1200 {
    bytes += early_record("v1", minute, 16 * (1199 - minute) / 99)
  }

  missed_inside = lines_of(run_on(station, bytes, "--show summary --margin 60", from: :file))
  expect not missed_inside.any(line => line.contains("v2"))
  shown_inside = lines_of(run_on(station, bytes, "--show summary --margin 120", from: :file))
  expect shown_inside.last() == "bytes 0..14399: could be v2 (+80) or a gap (+52)"
}

test "README.md's good records between gaps are kept once a gap costs less than their bytes"
    with scenarios {
  var bytes: List<u8> = [0xFF]
  for minute in 0..1000 {
    bytes += v3_record(u32(1_000_000_000 + 60 * minute), u32(minute))
    bytes.push(0xFF)
  }

  lost = lines_of(run_on(station, bytes, "--show summary", from: :file))
  expect lost[0] == "0 records and 15,001 bytes of gaps, at a cost of 30042"
  expect lost.last() == "Ambiguous stretches: none"
  shown = lines_of(run_on(station, bytes, "--show summary --margin 12", from: :file))
  expect shown.has("bytes 1..14: could be v3 (+12)")

  for costs in ["27 per-byte 2", "20 per-byte 2", "40 per-byte 4"] {
    repriced = station.replace("40 per-byte 2", costs)
    kept = lines_of(run_on(repriced, bytes, "--show summary", from: :file))
    expect kept[0].starts_with("1,000 records and 1,001 bytes of gaps,")
    expect kept.last() == "Ambiguous stretches: none"
  }
}

test "a short stretch where two layouts tie stays, and so do its rows' marks" with scenarios {
  rival = timed("b", "hard 0x41", time: "hard 51..57")
  overlapping = clock(rules: [rises], time: "hard 48..52", others: [rival])
  stdout = """
    6 records and 0 bytes of gaps, at a cost of 1

    Periods:
      bytes 0..7: a, 4 records, time 48 to 52
      bytes 8..11: b, 2 records, time 53 to 54

    Gaps: none

    Ambiguous stretches:
      bytes 4..7: could be b (tie)

    Records:
    start,bytes,layout,ambiguous,time
    0,2,a,no,48
    2,2,a,no,49
    4,2,a,yes,51
    6,2,a,yes,52
    8,2,b,no,53
    10,2,b,no,54

    """

  expect run_on(overlapping, "A0A1A3A4A5A6", "--min-stretch 30") == CommandResult { stdout }
}
