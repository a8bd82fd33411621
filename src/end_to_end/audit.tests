// What `--audit` adds: costs, stray readings and three columns. jumps.tests has the clock's falls.
import server/scenarios { CommandResult }
import ../main { run_on }
import ../toy_clock { clock, rises, timed, wrapping_digit }

const three_layouts = """
  switch cost 1
  gap cost 9 per-byte 2
  reading time
    rises 1..3 cost 2
  reading heat decimals 1
    drifts 1 cost 1
  date by time
  layout a big-endian
    check u8 hard 0x41
    field time u8
    field heat u8 scale 0.5 offset -25
  layout b big-endian
    check u8 hard 0x42
    field heat u8 scale 0.5 offset -25
    field time u8
  layout c big-endian
    check u8 hard 0x43
    field time u8
  """

test "a damaged record is stray, and the next one pays for the step out of it" with scenarios {
  stdout = """
    5 records and 0 bytes of gaps, at a cost of 5

    Periods:
      bytes 0..9: a, 5 records, time 48 to 52

    Gaps: none

    Ambiguous stretches: none

    Costs:
      line 4, time rises: 2 records, at a cost of 4
      line 5, time usually: 1 record, at a cost of 1

    Stray readings:
      bytes 4..5: time 33

    Jumps: none

    Records:
    start,bytes,layout,ambiguous,time,audit:cost,audit:broke,audit:stray
    0,2,a,no,48,0,,
    2,2,a,no,49,0,,
    4,2,a,no,33,3,time:rises time:usually,time
    6,2,a,no,51,2,time:rises,
    8,2,a,no,52,0,,

    """

  expect run_on(clock(), "A0A1A!A3A4", "--audit") == CommandResult { stdout }
}

test "a line of the audit has each of its record's readings, whatever the layouts" with scenarios {
  stdout = """
    7 records and 0 bytes of gaps, at a cost of 11

    Periods:
      bytes 0..5: a, 2 records, time 48 to 49
      bytes 6..17: b, 4 records, time 57 to 60 (unconfirmed)
      bytes 18..20: a, 1 record, time 61 (unconfirmed) to 61 (unconfirmed)

    Gaps: none

    Ambiguous stretches: none

    Costs:
      2 switches, at a cost of 2
      line 4, time rises: 3 records, at a cost of 6
      line 6, heat drifts: 3 records, at a cost of 3

    Stray readings:
      bytes 12..14: time 33, heat -1.0

    Jumps:
      bytes 6..8: time 49 to 57, heat -0.5 to 3.5

    Records:
    start,bytes,layout,ambiguous,time,heat,audit:cost,audit:broke,audit:stray
    0,3,a,no,48,-1.0,0,,
    3,3,a,no,49,-0.5,0,,
    6,3,b,no,57,3.5,4,time:rises heat:drifts,
    9,3,b,no,58,4.0,0,,
    12,3,b,no,33,-1.0,3,time:rises heat:drifts,time heat
    15,3,b,no,60,3.5,3,time:rises heat:drifts,
    18,3,a,no,61,3.5,1,,

    """

  expect run_on(three_layouts, "A00A11B99B::B0!B9<A=9", "--audit") == CommandResult { stdout }
}

test "a line may have a jump across a gap, and another reading's jump by a step" with scenarios {
  with_undated = three_layouts + "\nlayout d big-endian\ncheck u8 hard 0x44\nfield heat u8"
  expect run_on(with_undated, "A59.D0D0A19A29", "--audit --show summary").stdout
    .ends_with("\nJumps:\n  bytes 8..10: time 53 to 49 across a gap, heat 48.0 to 3.5\n")
}

test "a layout that lacks a reading has no step for it" with scenarios {
  stdout = """
    5 records and 1 byte of gaps, at a cost of 14

    Periods:
      bytes 0..5: a, 2 records, time 48 to 49
      bytes 6..7: c, 1 record, time 50 (unconfirmed) to 50 (unconfirmed)
      bytes 8..14: a, 2 records, time 51 (unconfirmed) to 48 (unconfirmed)

    Gaps:
      bytes 11..11

    Ambiguous stretches: none

    Costs:
      2 switches, at a cost of 2
      1 gap, at a cost of 11
      line 6, heat drifts: 1 record, at a cost of 1

    Stray readings:
      bytes 0..2: heat -1.0
      bytes 3..5: heat 3.5

    Jumps:
      bytes 12..14: time 51 to 48 across a gap

    Records:
    start,bytes,layout,ambiguous,time,heat,audit:cost,audit:broke,audit:stray
    0,3,a,no,48,-1.0,0,,heat
    3,3,a,no,49,3.5,1,heat:drifts,heat
    6,2,c,no,50,,1,,
    8,3,a,no,51,3.5,1,,
    11,1,gap,no,,,11,,
    12,3,a,no,48,3.5,0,,

    """

  expect run_on(three_layouts, "A00A19C2A39.A09", "--audit") == CommandResult { stdout }
}

test "the audit lists free rules and repeated ones, and lets a clock wrap across a gap"
    with scenarios {
  stdout = """
    8 records and 1 byte of gaps, at a cost of 8

    Periods:
      bytes 0..16: a, 8 records, time 8 to 7 (unconfirmed)

    Gaps:
      bytes 10..10

    Ambiguous stretches: none

    Costs:
      1 gap, at a cost of 5
      line 5, time rises: 1 record, at a cost of 2
      line 6, time drifts: 2 records, at a cost of 0
      line 7, time rises: 1 record, at a cost of 1

    Stray readings:
      bytes 15..16: time 7

    Jumps:
      bytes 6..7: time 0 to 3

    Records:
    start,bytes,layout,ambiguous,time,audit:cost,audit:broke,audit:stray
    0,2,a,no,8,0,,
    2,2,a,no,9,0,,
    4,2,a,no,0,0,,
    6,2,a,no,3,0,time:drifts,
    8,2,a,no,4,0,,
    10,1,gap,no,,5,,
    11,2,a,no,0,0,,
    13,2,a,no,1,0,,
    15,2,a,no,7,3,time:rises time:drifts time:rises,time

    """

  rules = ["# One digit, which wraps.", rises, "drifts 2 cost 0", "rises 1..4 cost 1"]
  wrapping = clock(rules: rules, time: wrapping_digit)
  expect run_on(wrapping, "A8A9A0A3A4.A0A1A7", "--audit") == CommandResult { stdout }
}

test "the audit marks a line whose record is ambiguous" with scenarios {
  stdout = """
    7 records and 0 bytes of gaps, at a cost of 7

    Periods:
      bytes 0..13: a, 7 records, time 48 to 57

    Gaps: none

    Ambiguous stretches:
      bytes 4..5: could be a gap (+2)

    Costs:
      line 4, time rises: 3 records, at a cost of 6
      line 5, time usually: 1 record, at a cost of 1

    Stray readings:
      bytes 4..5: time 33 (ambiguous)

    Jumps:
      bytes 10..11: time 52 to 56

    """

  expect run_on(clock(), "A0A1A!A3A4A8A9", "--audit --show summary --margin 2")
    == CommandResult { stdout }
}

test "a reading may be called `cost`, and a gap's lists are blank" with scenarios {
  named_cost = "switch cost 0\ngap cost 3 per-byte 2\n"
    + "reading cost\n  usually 48..49 cost 1\n  drifts 1 cost 1\n"
    + "layout a big-endian\n  check u8 hard 0x41\n  field cost u8\n"
    + "layout b big-endian\n  check u8 hard 0x42\n  field cost u8\n"
  expect run_on(named_cost, "..A0A1.B9B:A1.", "--audit --show records") == CommandResult {
    stdout: """
      start,bytes,layout,ambiguous,cost,audit:cost,audit:broke,audit:stray
      0,2,gap,no,,7,,
      2,2,a,no,48,0,,
      4,2,a,no,49,0,,
      6,1,gap,no,,5,,
      7,2,b,no,57,1,cost:usually,
      9,2,b,no,58,1,cost:usually,
      11,2,a,no,49,1,cost:drifts,cost
      13,1,gap,no,,5,,

      """,
  }
}

test "the audit of an empty log has empty sections, and its columns in the header" with scenarios {
  stdout = """
    0 records and 0 bytes of gaps, at a cost of 0

    Periods: none

    Gaps: none

    Ambiguous stretches: none

    Costs: none

    Stray readings: none

    Jumps: none

    Records:
    start,bytes,layout,ambiguous,time,audit:cost,audit:broke,audit:stray

    """

  expect run_on(clock(), "", "--audit") == CommandResult { stdout }
}

test "a reading that's too large for an Int is exact in every section and in the CSV"
    with scenarios {
  huge = """
    switch cost 1
    gap cost 3 per-byte 2
    reading energy decimals 2
      drifts 1000 cost 1
    date by energy
    layout a big-endian
      check u8 hard 0x41
      field energy u64 scale -1000.01
    """
  stdout = """
    2 records and 0 bytes of gaps, at a cost of 1

    Periods:
      bytes 0..17: a, 2 records, energy -3472363019510642580803.04 (unconfirmed) to -3472363019510642581803.05 (unconfirmed)

    Gaps: none

    Ambiguous stretches: none

    Costs:
      line 4, energy drifts: 1 record, at a cost of 1

    Stray readings:
      bytes 0..8: energy -3472363019510642580803.04
      bytes 9..17: energy -3472363019510642581803.05

    Jumps: none

    Records:
    start,bytes,layout,ambiguous,energy,audit:cost,audit:broke,audit:stray
    0,9,a,no,-3472363019510642580803.04,0,,energy
    9,9,a,no,-3472363019510642581803.05,1,energy:drifts,energy

    """

  expect run_on(huge, "A00000000A00000001", "--audit") == CommandResult { stdout }
}

test "counts have thousands separators, and costs and positions have none" with scenarios {
  log = "A0".repeat(1200) + ".".repeat(1000)
  narrow = clock(rules: ["usually 49..57 cost 1"])
  stdout = """
    1,200 records and 1,000 bytes of gaps, at a cost of 3203

    Periods:
      bytes 0..2399: a, 1,200 records, time 48 to 48

    Gaps:
      bytes 2400..3399

    Ambiguous stretches: none

    Costs:
      1 gap, at a cost of 2003
      line 4, time usually: 1,200 records, at a cost of 1200

    Stray readings: none

    Jumps: none

    """

  expect run_on(narrow, log, "--show summary --audit") == CommandResult { stdout }
}

test "a step between two layouts that wrap is judged by the shorter cycle" with scenarios {
  longer = timed("b", "hard 0x42", time: wrapping_digit)
  two_cycles =
    clock(rules: ["rises 1 cost 2"], time: "hard 48..51 offset -48 wraps", others: [longer])
  stdout = """
    6 records and 0 bytes of gaps, at a cost of 3

    Periods:
      bytes 0..3: a, 2 records, time 1 to 2
      bytes 4..11: b, 4 records, time 7 to 4

    Gaps: none

    Ambiguous stretches: none

    Costs:
      1 switch, at a cost of 1
      line 4, time rises: 1 record, at a cost of 2

    Stray readings: none

    Jumps:
      bytes 8..9: time 8 to 3

    Records:
    start,bytes,layout,ambiguous,time,audit:cost,audit:broke,audit:stray
    0,2,a,no,1,0,,
    2,2,a,no,2,0,,
    4,2,b,no,7,1,,
    6,2,b,no,8,0,,
    8,2,b,no,3,2,time:rises,
    10,2,b,no,4,0,,

    """

  expect run_on(two_cycles, "A1A2B7B8B3B4", "--audit") == CommandResult { stdout }
}
