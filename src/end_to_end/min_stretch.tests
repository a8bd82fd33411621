// Which ambiguous stretches `--min-stretch` leaves out, and which marks go with them.
import random
import server/scenarios { CommandResult, run_command }
import ../main { run_on, sample_records, sample_summary, with_tool }
import ../plain_report
import ../plain_table
import ../toy_clock { clock, rises, timed }
import ../wide_worlds

test "a short stretch is left out, and a long one stays" with scenarios {
  rival = timed("b", "hard 0x42..0x43")
  two_layouts = clock(switch_cost: 4, per_byte: 4, sync: "hard 0x41..0x42", others: [rival])
  stdout = """
    10 records and 0 bytes of gaps, at a cost of 9

    Periods:
      bytes 0..15: a, 8 records, time 48 to 55
      bytes 16..19: b, 2 records, time 56 to 57

    Gaps: none

    Ambiguous stretches:
      bytes 10..15: could be b (tie)

    """

  expect run_on(two_layouts, "A0A1A!A3A4B5B6B7C8C9", "--margin 6 --min-stretch 3 --show summary")
    == CommandResult { stdout }
}

test "a stretch of exactly --min-stretch stays, and the marks follow the list" with scenarios {
  at_four = """
    6 records and 9 bytes of gaps, at a cost of 15

    Periods:
      bytes 0..20: a, 6 records, time 48 to 54

    Gaps:
      bytes 4..10
      bytes 15..16

    Ambiguous stretches:
      bytes 11..14: could be a gap (+1)

    Records:
    start,bytes,layout,ambiguous,time
    0,2,a,no,48
    2,2,a,no,49
    4,7,gap,no,
    11,2,a,yes,51
    13,2,a,yes,52
    15,2,gap,no,
    17,2,a,no,53
    19,2,a,no,54

    """
  at_five = at_four.replace("\n  bytes 11..14: could be a gap (+1)", " none").replace("yes", "no")
  input = "A0A1..A2...A3A4..A5A6"
  expect run_on(clock(per_byte: 1), input, "--margin 2 --min-stretch 4")
    == CommandResult { stdout: at_four }
  expect run_on(clock(per_byte: 1), input, "--margin 2 --min-stretch 5")
    == CommandResult { stdout: at_five }
}

test "a --min-stretch of 0 leaves nothing out" with scenarios {
  stdout = """
    9 records and 1 byte of gaps, at a cost of 5

    Periods:
      bytes 0..18: a, 9 records, time 48 to 56

    Gaps:
      bytes 8..8

    Ambiguous stretches:
      bytes 6..7: could be a gap (+4)
      bytes 9..10: could be a gap (+4)

    """

  expect run_on(clock(), "A0A1A2A3.A4A5A6A7A8", "--margin 4 --min-stretch 0 --show summary")
    == CommandResult { stdout }
}

test "a gap stays marked if one of its stretches remains" with scenarios {
  options = "--margin 3 --min-stretch 3 --show records"
  expect run_on(clock(gap_cost: 5, per_byte: 1), "A0..A2..A4A5..A7", options) == CommandResult {
    stdout: "start,bytes,layout,ambiguous,time\n0,2,a,no,48\n2,12,gap,yes,\n14,2,a,no,55\n",
  }
}

test "a stray reading loses its mark when its stretch is left out" with scenarios {
  stdout = """
    5 records and 0 bytes of gaps, at a cost of 5

    Periods:
      bytes 0..9: a, 5 records, time 48 to 52

    Gaps: none

    Ambiguous stretches: none

    Costs:
      line 4, time rises: 2 records, at a cost of 4
      line 5, time usually: 1 record, at a cost of 1

    Stray readings:
      bytes 4..5: time 33

    Jumps: none

    Records:
    start,bytes,layout,ambiguous,time,audit:cost,audit:broke,audit:stray
    0,2,a,no,48,0,,
    2,2,a,no,49,0,,
    4,2,a,no,33,3,time:rises time:usually,time
    6,2,a,no,51,2,time:rises,
    8,2,a,no,52,0,,

    """

  expect run_on(clock(), "A0A1A!A3A4", "--audit --margin 2 --min-stretch 3")
    == CommandResult { stdout }
}

test "a jump loses its mark when the largest --min-stretch leaves its stretch out" with scenarios {
  stdout = """
    6 records and 0 bytes of gaps, at a cost of 2

    Periods:
      bytes 0..11: a, 6 records, time 48 to 57

    Gaps: none

    Ambiguous stretches: none

    Costs:
      line 4, time rises: 1 record, at a cost of 2

    Stray readings: none

    Jumps:
      bytes 6..7: time 50 to 55

    """

  options = "--audit --margin 5 --min-stretch 1000000000000 --show summary"
  expect run_on(clock(), "A0A1A2A7A8A9", options) == CommandResult { stdout }
}

test "a stretch with a tie is never left out, and keeps its other rivals and its marks"
    with scenarios {
  with_tool(() => {
    expect run_command("layouts log --min-stretch 4")
      == CommandResult { stdout: "{sample_summary}\nRecords:\n{sample_records}" }
    mixed = run_command("layouts log --margin 3 --min-stretch 1000000000000")
    expect mixed.stdout.contains("bytes 1..15: could be old (+3) or new (tie)\n")
    expect mixed == run_command("layouts log --margin 3")
  })
}

test "a short stretch where two layouts tie stays, and so do its rows' marks" with scenarios {
  rival = timed("b", "hard 0x41", time: "hard 51..57")
  overlapping = clock(rules: [rises], time: "hard 48..52", others: [rival])
  stdout = """
    6 records and 0 bytes of gaps, at a cost of 1

    Periods:
      bytes 0..7: a, 4 records, time 48 to 52
      bytes 8..11: b, 2 records, time 53 to 54

    Gaps: none

    Ambiguous stretches:
      bytes 4..7: could be b (tie)

    Records:
    start,bytes,layout,ambiguous,time
    0,2,a,no,48
    2,2,a,no,49
    4,2,a,yes,51
    6,2,a,yes,52
    8,2,b,no,53
    10,2,b,no,54

    """

  expect run_on(overlapping, "A0A1A3A4A5A6", "--min-stretch 30") == CommandResult { stdout }
}

fn marked_rows(printed: Str) -> List<Text> {
  printed.lines().filter(line => line.contains(",yes")).map(line => "{line}")
}

test "--min-stretch prints just what the plain version does, and never unmarks a tie"
    with scenarios {
  var left_out = 0, short_but_kept = 0
  for seed in 0..100 {
    var rng = random.new(seed)
    catalog = wide_worlds.random_catalog(edit rng, 1)
    bytes = wide_worlds.random_log(edit rng, catalog, rng.below(200))
    margin = 1 + rng.below(8)
    whole = plain_table.findings(catalog, bytes, margin)

    // The limit is one stretch's length, or just over it.
    stretch = rng.choice(whole.ambiguous) else continue
    min_stretch = stretch.end - stretch.start + rng.below(2)
    findings = plain_report.remaining(whole, min_stretch)
    left_out += whole.ambiguous.size - findings.ambiguous.size
    short_but_kept += findings.ambiguous.count(each => each.end - each.start < min_stretch)

    text = wide_worlds.layouts_text(catalog)
    options = "--audit --margin {margin} --min-stretch {min_stretch}"
    printed = run_on(text, bytes, options, from: :file)
    expect printed
      == CommandResult { stdout: plain_report.text(catalog, bytes, findings, is_audited: true) }

    // With no margin, only ties are marked.
    tied_rows = marked_rows(run_on(text, bytes, "--audit", from: :file).stdout)
    expect Set.of(marked_rows(printed.stdout)).has_all(Set.of(tied_rows))
  }

  expect left_out >= 50 and short_but_kept >= 50
}
