// Arguments and files that are refused, and some near misses that aren't.
import server/scenarios { CommandResult, run_command, write_file }
import ../main { run_on, sample_layouts, with_tool }
import ../toy_clock { clock, rises }

fn refusal(message: Str) -> CommandResult {
  CommandResult { exit_code: 2, stderr: "unmarked: {message}\n" }
}

test "input that can't be used is refused, and nothing is printed" with scenarios {
  with_tool(() => {
    write_file("typo", "switch cost 1\ngap cost x")
    write_file("empty", "")
    expect run_command("typo log")
      == refusal("typo:2: expected a cost from 0 to 1000000, but found `x`")
    expect run_command("empty log") == refusal("empty: there's no `switch` line")
    expect run_command("x log") == refusal("\"x\": no such file or folder")
    expect run_command("layouts x") == refusal("\"x\": no such file or folder")
    expect run_command("layouts").exit_code == 2
  })
}

test "a bad --min-stretch is refused as a bad --margin is" with scenarios {
  with_tool(() => {
    for outside in ["-1", "1000000000001", "9".repeat(19), "9".repeat(50), "-" + "9".repeat(50)] {
      expect run_command("layouts log --min-stretch {outside}")
        == refusal("--min-stretch must be 0 to 1000000000000 (see --help)")
    }

    for other in ["x", "1.5", "4k", ""] {
      expect run_command("layouts log --min-stretch={other}")
        == refusal("--min-stretch has to be an integer (see --help)")
    }
  })
}

test "a number that's too long for an Int is told --min-stretch's range, but not --margin's"
    with scenarios {
  sync_only = "switch cost 1\ngap cost 3 per-byte 2\nlayout a big-endian\ncheck u8 hard 0x41"
  expect run_on(sync_only, "AA", "--min-stretch 99999999999999999999")
    == refusal("--min-stretch must be 0 to 1000000000000 (see --help)")
  expect run_on(sync_only, "AA", "--margin 99999999999999999999")
    == refusal("--margin is out of range (see --help)")
}

test "a check with no hard limit is refused, and one that allows its whole type isn't"
    with scenarios {
  with_tool(() => {
    write_file("station.layouts", clock(rules: [rises], sync: ""))
    expect run_command("station.layouts -", input: "A0A1")
      == refusal("station.layouts:7: expected `hard`, but the line ends")
  })

  stdout = """
    2 records and 0 bytes of gaps, at a cost of 0

    Periods:
      bytes 0..3: a, 2 records, time 48 to 49

    Gaps: none

    Ambiguous stretches: none

    """

  any_sync = clock(rules: [rises], sync: "hard 0..255")
  expect run_on(any_sync, "A0Z1", "--show summary") == CommandResult { stdout }
}

test "a degree sign that was saved as Latin-1 is refused with its line" with scenarios {
  with_tool(() => {
    write_file("latin", concat(["switch cost 1\nreading heat # ", [u8(0xB0)], "C\n"]))
    expect run_command("latin log") == refusal("latin:2: this line isn't UTF-8 text")
  })
}

test "a stray byte anywhere in the layouts file is refused with its line" with scenarios {
  with_tool(() => {
    strays: [u8; 5] = [0, '$', 0x80, 0xC3, 0xFF]
    for at in 0..=sample_layouts.size {
      before = sample_layouts.bytes[..at]
      line = 1 + before.count(byte => byte == '\n')
      for stray in strays {
        write_file("damaged", concat([before, [stray], sample_layouts.bytes[at..]]))
        result = run_command("damaged log")
        expect result.exit_code == 2 and result.stdout == ""
        expect result.stderr.starts_with("unmarked: damaged:{line}: ")
      }
    }
  })
}

test "a rule below another reading's `date by` is refused" with scenarios {
  misplaced = """
    switch cost 1
    gap cost 3 per-byte 2
    reading time
      rises 1..3 cost 2
    reading heat
    date by time
    # the clock
      drifts 2 cost 1
    layout a big-endian
      check u8 hard 0x41
      field time u8
      field heat u8
    """

  expect run_on(misplaced, "A0xA1y", "")
    == refusal("layouts:8: rules go under their reading, but this one follows `date by time`")
}

test "a rule may follow its own reading's `date by`, or a `switch` line" with scenarios {
  interleaved = """
    gap cost 3 per-byte 2
    reading time
    date by time
      rises 1..3 cost 2
    reading heat
    switch cost 1
      drifts 2 cost 1
    layout a big-endian
      check u8 hard 0x41
      field time u8
      field heat u8
    """
  stdout = """
    4 records and 0 bytes of gaps, at a cost of 3

    Periods:
      bytes 0..11: a, 4 records, time 48 to 56

    Gaps: none

    Ambiguous stretches: none

    Costs:
      line 4, time rises: 1 record, at a cost of 2
      line 7, heat drifts: 1 record, at a cost of 1

    Stray readings:
      bytes 9..11: heat 120

    Jumps:
      bytes 6..8: time 49 to 55

    """

  expect run_on(interleaved, "A0aA1bA7cA8x", "--audit --show summary") == CommandResult { stdout }
}

test "a rule may follow another reading's `date by` once its own reading is declared"
    with scenarios {
  declared_later = """
    switch cost 1
    gap cost 3 per-byte 2
    reading time
    reading heat
    date by time
    reading volts
      usually 48..50 cost 1
    layout a big-endian
      check u8 hard 0x41
      field time u8
      field heat u8
      field volts u8
    """
  stdout = """
    2 records and 0 bytes of gaps, at a cost of 1

    Periods:
      bytes 0..7: a, 2 records, time 48 to 49

    Gaps: none

    Ambiguous stretches: none

    Costs:
      line 7, volts usually: 1 record, at a cost of 1

    Stray readings: none

    Jumps: none

    Records:
    start,bytes,layout,ambiguous,time,heat,volts,audit:cost,audit:broke,audit:stray
    0,4,a,no,48,57,48,0,,
    4,4,a,no,49,48,57,1,volts:usually,

    """

  expect run_on(declared_later, "A090A109", "--audit") == CommandResult { stdout }
}
