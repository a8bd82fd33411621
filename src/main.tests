// Runs the real main on a simulated machine. This file has the helpers that do so, and the tests of
// the main job. The other topics each have a file in end_to_end/.
import server/scenarios { CommandResult, run_command, start_command, write_file }

// The new firmware swapped the two bytes, and changed the unit of heat.
pub const sample_layouts = """
  switch cost 5
  gap cost 10 per-byte 2
  reading count
    rises 1 cost 4
  reading heat decimals 1
  date by count
  layout old big-endian
    check u8 hard 0xA5
    field count u8 wraps
    field heat u8 scale 0.5 offset -5
  layout new big-endian
    check u8 hard 0xA5
    field heat i8
    field count u8 wraps
  """

// A stray byte, two old records, one that could be either, and two new ones.
const sample_log: [u8; 16] = [0, 0xA5, 1, 9, 0xA5, 2, 51, 0xA5, 3, 3, 0xA5, 20, 4, 0xA5, 255, 5]

pub const sample_summary = """
  5 records and 1 byte of gaps, at a cost of 17

  Periods:
    bytes 1..9: old, 3 records, count 1 to 3
    bytes 10..15: new, 2 records, count 4 to 5

  Gaps:
    bytes 0..0

  Ambiguous stretches:
    bytes 7..9: could be new (tie)

  """

pub const sample_records = """
  start,bytes,layout,ambiguous,count,heat
  0,1,gap,no,,
  1,3,old,no,1,-0.5
  4,3,old,no,2,20.5
  7,3,old,yes,3,-3.5
  10,3,new,no,4,20.0
  13,3,new,no,5,-1.0

  """

// Runs the scene on a machine that has the tool, with the samples in the files `layouts` and `log`.
pub fn with_tool(scene: fn()) {
  scenarios.run(main, autostart: false, files: [("layouts", sample_layouts)], () => {
    write_file("log", sample_log)
    scene()
  })
}

pub type LogSource = stdin | file

// Runs the tool once, on a machine of its own.
pub fn run_on(
  layouts_text: Str,
  bytes: [u8],
  options: Str = "",
  from: LogSource = :stdin,
) -> CommandResult {
  var outcome = CommandResult {}
  with_tool(() => {
    write_file("layouts", layouts_text)
    outcome = match from {
      :stdin => run_command("layouts - {options}", input: bytes)
      :file => {
        write_file("log", bytes)
        run_command("layouts log {options}")
      }
    }
  })

  outcome
}

test "--show prints the summary, the records or both" with scenarios {
  with_tool(() => {
    expect run_command("layouts log --show summary") == CommandResult { stdout: sample_summary }
    expect run_command("layouts log --show records") == CommandResult { stdout: sample_records }
    expect run_command("layouts log")
      == CommandResult { stdout: "{sample_summary}\nRecords:\n{sample_records}" }
  })
}

test "a margin discloses near ties, and can't be negative" with scenarios {
  with_tool(() => {
    // With no switch, two counts would fail to rise by 1: 4 + 4 in place of 5.
    expect run_command("layouts log --margin 3").stdout
      .contains("bytes 1..15: could be old (+3) or new (tie)\n")
    expect run_command("layouts log --margin -1").exit_code == 2
  })
}

test "a gap that may hide a record is flagged, and a missing reading is blank" with scenarios {
  tie = "switch cost 0\ngap cost 1 per-byte 1\nreading t\nlayout v big-endian\ncheck u8 hard 65"
  expect run_on(tie, ".A.AA", "--show records").stdout
    == "start,bytes,layout,ambiguous,t\n0,1,gap,no,\n1,1,v,yes,\n2,1,gap,no,\n3,1,v,no,\n4,1,v,no,\n"
  near = "switch cost 0\ngap cost 2 per-byte 1\nlayout v big-endian\ncheck u8 hard 65"
  expect run_on(near, ".A.", "--show records --margin 1").stdout
    == "start,bytes,layout,ambiguous\n0,3,gap,yes\n"
}

test "an empty log on standard input has empty sections and no rows" with scenarios {
  expect run_on(sample_layouts, "") == CommandResult {
    stdout: "0 records and 0 bytes of gaps, at a cost of 0\n\n"
      + "Periods: none\n\nGaps: none\n\nAmbiguous stretches: none\n\n"
      + "Records:\nstart,bytes,layout,ambiguous,count,heat\n",
  }
}

test "a reader that goes away ends the tool with 141" with scenarios {
  with_tool(() => {
    process = start_command("layouts log")
    process.close_output()
    expect process.wait_for_exit(1m) == 141
  })
}

test "a reading may share its bytes, in either order, and a small negative one keeps its sign"
    with scenarios {
  packed = """
    switch cost 1
    gap cost 3 per-byte 2
    reading tilt decimals 3
    reading level
    layout a little-endian
      check u8 hard 0x41
      field tilt i4 scale 0.005
      field level u8
      skip 4 bits
    layout b big-endian
      check u8 hard 0x42
      field tilt i4 scale 0.005
      field level u8
      skip 4 bits
    """
  stdout = """
    start,bytes,layout,ambiguous,tilt,level
    0,3,a,no,-0.005,19
    3,3,a,no,0.000,19
    6,3,b,no,0.015,243

    """

  expect run_on(packed, "A?1A01B?1", "--show records") == CommandResult { stdout }
}

test "a stretch's rivals are in the layouts file's order, and a gap comes last" with scenarios {
  shifted = """
    switch cost 1
    gap cost 3 per-byte 2
    reading time
      usually 48..57 cost 2
    layout c big-endian
      check u8 hard 0x41
      field time u8 offset 20
    layout b big-endian
      check u8 hard 0x41
      field time u8
    layout a big-endian
      check u8 hard 0x41
      field time u8 offset 1
    """
  stdout = """
    1 record and 0 bytes of gaps, at a cost of 0

    Periods:
      bytes 0..1: b, 1 record

    Gaps: none

    Ambiguous stretches:
      bytes 0..1: could be c (+2) or a (tie) or a gap (+7)

    Records:
    start,bytes,layout,ambiguous,time
    0,2,b,yes,53

    """

  expect run_on(shifted, "A5", "--margin 7") == CommandResult { stdout }
}
