// Follows README.md's advice on what the costs can hide.
import server/scenarios { CommandResult }
import ../example_station { early_record, v3_record }
import ../main { run_on }

const station = example_station.layouts

fn lines_of(outcome: CommandResult) -> List<Text> {
  outcome.stdout.lines().map(line => "{line.trim()}")
}

test "a missed change shows at a margin of the switch's cost, and as a jump" with scenarios {
  swapped = """
    switch cost 6
    gap cost 9 per-byte 2
    reading heat
      drifts 2 cost 1
    reading volts
      drifts 2 cost 1
    layout a big-endian
      check u8 hard 0x41
      field heat u8
      field volts u8 hard 48..57
    layout b big-endian
      check u8 hard 0x41
      field volts u8 hard 49..57
      field heat u8
    """
  stdout = """
    5 records and 0 bytes of gaps, at a cost of 2

    Periods:
      bytes 0..14: a, 5 records

    Gaps: none

    Ambiguous stretches:
      bytes 9..14: could be b (+4)

    Costs:
      line 4, heat drifts: 1 record, at a cost of 1
      line 6, volts drifts: 1 record, at a cost of 1

    Stray readings: none

    Jumps:
      bytes 9..11: heat 50 to 56, volts 56 to 50 (ambiguous)

    """

  expect run_on(swapped, "A08A18A28A82A82", "--audit --show summary --margin 6")
    == CommandResult { stdout }
}

test "README.md's missed change shows at the switch's cost, or at twice that inside a period"
    with scenarios {
  var bytes = List<u8>()
  for minute in 0..100 { bytes += early_record("v1", minute, 16 * minute / 99) }
  for minute in 100..1100 { bytes += early_record("v2", minute, 16) }
  missed = lines_of(run_on(station, bytes, "--show summary --margin 47 --audit", from: :file))
  expect missed.has("bytes 0..13199: v1, 1,100 records, time 1000000000 to 1000065940")
  expect missed.has("Ambiguous stretches: none")
  expect missed.last() == "bytes 1200..1211: temperature 16.00 to 24.00, battery 25.60 to 22.40"
  shown = lines_of(run_on(station, bytes, "--show summary --margin 60", from: :file))
  expect shown.last() == "bytes 1188..13199: could be v2 (+48) or a gap (+52)"

  for minute in 1100..1200 {
    bytes += early_record("v1", minute, 16 * (1199 - minute) / 99)
  }

  missed_inside = lines_of(run_on(station, bytes, "--show summary --margin 60", from: :file))
  expect not missed_inside.any(line => line.contains("v2"))
  shown_inside = lines_of(run_on(station, bytes, "--show summary --margin 120", from: :file))
  expect shown_inside.last() == "bytes 0..14399: could be v2 (+80) or a gap (+52)"
}

test "README.md's good records between gaps are kept once a gap costs less than their bytes"
    with scenarios {
  var bytes: List<u8> = [0xFF]
  for minute in 0..1000 {
    bytes += v3_record(u32(1_000_000_000 + 60 * minute), u32(minute))
    bytes.push(0xFF)
  }

  lost = lines_of(run_on(station, bytes, "--show summary", from: :file))
  expect lost[0] == "0 records and 15,001 bytes of gaps, at a cost of 30042"
  expect lost.last() == "Ambiguous stretches: none"
  shown = lines_of(run_on(station, bytes, "--show summary --margin 12", from: :file))
  expect shown.has("bytes 1..14: could be v3 (+12)")

  for costs in ["27 per-byte 2", "20 per-byte 2", "40 per-byte 4"] {
    repriced = station.replace("40 per-byte 2", costs)
    kept = lines_of(run_on(repriced, bytes, "--show summary", from: :file))
    expect kept[0].starts_with("1,000 records and 1,001 bytes of gaps,")
    expect kept.last() == "Ambiguous stretches: none"
  }
}
