// A clock that falls across a gap or other records, as `--audit` lists it.
import server/scenarios { CommandResult }
import ../main { run_on }
import ../toy_clock { clock, rises, timed, untimed, wrapping_digit }

test "a fall across a gap is measured from the latest date that isn't stray" with scenarios {
  stdout = """
    6 records and 2 bytes of gaps, at a cost of 13

    Periods:
      bytes 0..13: a, 6 records, time 53 to 57 (unconfirmed)

    Gaps:
      bytes 6..6
      bytes 11..11

    Ambiguous stretches: none

    Costs:
      2 gaps, at a cost of 10
      line 4, time rises: 1 record, at a cost of 2
      line 5, time usually: 1 record, at a cost of 1

    Stray readings:
      bytes 4..5: time 33

    Jumps:
      bytes 7..8: time 54 to 48 across a gap

    Records:
    start,bytes,layout,ambiguous,time,audit:cost,audit:broke,audit:stray
    0,2,a,no,53,0,,
    2,2,a,no,54,0,,
    4,2,a,no,33,3,time:rises time:usually,time
    6,1,gap,no,,5,,
    7,2,a,no,48,0,,
    9,2,a,no,49,0,,
    11,1,gap,no,,5,,
    12,2,a,no,57,0,,

    """

  expect run_on(clock(), "A5A6A!.A0A1.A9", "--audit") == CommandResult { stdout }
}

test "a clock that's set back just after a damaged record is a jump" with scenarios {
  stdout = """
    7 records and 0 bytes of gaps, at a cost of 5

    Periods:
      bytes 0..13: a, 7 records, time 53 to 50

    Gaps: none

    Ambiguous stretches: none

    Costs:
      line 4, time rises: 2 records, at a cost of 4
      line 5, time usually: 1 record, at a cost of 1

    Stray readings:
      bytes 6..7: time 33

    Jumps:
      bytes 8..9: time 55 to 48 across other records

    """

  expect run_on(clock(), "A5A6A7A!A0A1A2", "--audit --show summary") == CommandResult { stdout }
}

test "a fall is across other records unless a gap is among them, and a hold or a rise isn't listed"
    with scenarios {
  stdout = """
    14 records and 1 byte of gaps, at a cost of 20

    Periods:
      bytes 0..3: a, 2 records, time 53 to 54
      bytes 4..4: c, 1 record
      bytes 5..27: a, 11 records, time 51 to 57

    Gaps:
      bytes 11..11

    Ambiguous stretches: none

    Costs:
      2 switches, at a cost of 2
      1 gap, at a cost of 5
      line 4, time rises: 5 records, at a cost of 10
      line 5, time usually: 3 records, at a cost of 3

    Stray readings:
      bytes 9..10: time 33
      bytes 16..17: time 33
      bytes 22..23: time 33

    Jumps:
      bytes 5..6: time 54 to 51 across other records
      bytes 12..13: time 52 to 49 across a gap

    """

  with_undated = clock(others: [untimed])
  expect run_on(with_undated, "A5A6CA3A4A!.A1A2A!A2A3A!A8A9", "--audit --show summary")
    == CommandResult { stdout }
}

test "a clock that wraps across a damaged record isn't a jump" with scenarios {
  stdout = """
    5 records and 0 bytes of gaps, at a cost of 4

    Periods:
      bytes 0..9: a, 5 records, time 7 to 1

    Gaps: none

    Ambiguous stretches: none

    Costs:
      line 4, time rises: 2 records, at a cost of 4

    Stray readings:
      bytes 4..5: time 3

    Jumps: none

    """

  wrapping = clock(rules: [rises], time: wrapping_digit)
  expect run_on(wrapping, "A7A8A3A0A1", "--audit --show summary") == CommandResult { stdout }
}

test "a jump across other records is ambiguous if its earlier record is" with scenarios {
  stdout = """
    5 records and 0 bytes of gaps, at a cost of 4

    Periods:
      bytes 0..9: a, 5 records, time 53 to 49

    Gaps: none

    Ambiguous stretches:
      bytes 0..3: could be b (+1)

    Costs:
      line 4, time rises: 2 records, at a cost of 4

    Stray readings:
      bytes 4..5: time 33

    Jumps:
      bytes 6..7: time 54 to 48 across other records (ambiguous)

    """

  with_rival = clock(rules: [rises], others: [timed("b", "hard 0x41", time: "hard 53..54")])
  expect run_on(with_rival, "A5A6A!A0A1", "--audit --show summary --margin 1")
    == CommandResult { stdout }
}

test "a line's jumps are in the readings' order, and the remark follows the date's own"
    with scenarios {
  heat_first = """
    switch cost 1
    gap cost 9 per-byte 2
    reading heat
      drifts 1 cost 1
    reading time
      rises 1..3 cost 2
    date by time
    layout a big-endian
      check u8 hard 0x41
      field time u8
      field heat u8
    layout d big-endian
      check u8 hard 0x44
      field heat u8
    """
  stdout = """
    6 records and 0 bytes of gaps, at a cost of 3

    Periods:
      bytes 0..5: a, 2 records, time 53 to 54
      bytes 6..9: d, 2 records
      bytes 10..15: a, 2 records, time 49 to 50

    Gaps: none

    Ambiguous stretches: none

    Costs:
      2 switches, at a cost of 2
      line 4, heat drifts: 1 record, at a cost of 1

    Stray readings: none

    Jumps:
      bytes 10..12: heat 48 to 57, time 54 to 49 across other records

    """

  expect run_on(heat_first, "A50A60D0D0A19A29", "--show summary --audit")
    == CommandResult { stdout }
}
