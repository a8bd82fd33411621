import random
import ./ambiguity { Rival }
import ./layouts_file
import ./plain
import ./plain_table
import ./small_worlds
import ./wide_worlds

// The layouts differ only in which byte is the counter.
const swapped = """
  switch cost 5
  gap cost 10 per-byte 2
  reading count
    rises 1 cost 4
  layout first big-endian
    check u8 hard 0xA5
    field count u8 wraps
    skip 1 byte
  layout second big-endian
    check u8 hard 0xA5
    skip 1 byte
    field count u8 wraps
  """

const example: Str = embed "../examples/station.layouts"

const first = 0
const second = 1

fn records(pairs: [(u8, u8)]) -> List<u8> {
  var log = List<u8>()
  for (a, b) in pairs { log.extend([0xA5, a, b]) }
  log
}

fn search_swapped(log: [u8], margin: Margin = 0) -> Findings {
  search(Scoring(layouts_file.parse(swapped)), log, margin)
}

fn run(start: Size, end: Size, layout: Size?) -> Run { Run { start, end, layout } }

test "finds where the firmware changed" {
  found = search_swapped(records([(1, 9), (2, 9), (3, 9), (7, 4), (7, 5), (7, 6)]))
  expect found.cost == 5 and found.runs == [run(0, 9, first), run(9, 18, second)]
  expect found.ambiguous == []
}

test "one odd record isn't worth two switches" {
  found = search_swapped(records([(1, 9), (2, 9), (7, 3), (4, 9), (5, 9)]))
  expect found.cost == 8 and found.runs == [run(0, 15, first)]
}

test "damage becomes a gap, and a switch across it is still paid for" {
  found = search_swapped(
    records([(1, 9), (2, 9), (3, 9)]) + [0, 0] + records([(7, 50), (7, 51), (7, 52)]) + [0xA5]
  )

  expect found.cost == 14 + 5 + 12
  expect found.runs == [run(0, 9, first), run(9, 11, none), run(11, 20, second), run(20, 21, none)]
}

test "an empty log has no runs, and one with no records is a single gap" {
  expect search_swapped([]).runs == [] and search_swapped([]).cost == 0
  expect search_swapped([1, 2, 3, 4]).runs == [run(0, 4, none)]
}

test "where the change could be at several records, it's put last and the tie is disclosed" {
  found = search_swapped(records([(1, 9), (2, 9), (3, 3), (4, 4), (7, 5), (7, 6)]))
  expect found.runs == [run(0, 12, first), run(12, 18, second)]
  expect found.ambiguous
    == [Stretch { start: 6, end: 12, rivals: [Rival { layout: second, extra_cost: 0 }] }]
}

test "a near tie is disclosed once the margin reaches it" {
  log = records([(1, 9), (2, 9)])
  expect search_swapped(log, 3).ambiguous == []
  expect search_swapped(log, 4).ambiguous
    == [Stretch { start: 0, end: 6, rivals: [Rival { layout: second, extra_cost: 4 }] }]
}

test "agrees with trying every way to read a small log" {
  for seed in 0..1000 {
    var rng = random.new(seed)
    catalog = small_worlds.random_catalog(edit rng)
    log = small_worlds.random_log(edit rng, seed % 10)
    margin = seed % 3
    way = plain.chosen_way(catalog, log)
    expect search(Scoring(catalog), log, margin) == Findings {
      cost: plain.cost(catalog, log, way),
      runs: plain.runs(way),
      ambiguous: plain.ambiguous(catalog, log, way, margin),
    }
  }
}

test "the plain table agrees with trying every way to read a small log" {
  for seed in 0..300 {
    var rng = random.new(seed)
    catalog = small_worlds.random_catalog(edit rng)
    log = small_worlds.random_log(edit rng, seed % 8)
    margin = rng.below(12)
    way = plain.chosen_way(catalog, log)
    expect plain_table.findings(catalog, log, margin) == Findings {
      cost: plain.cost(catalog, log, way),
      runs: plain.runs(way),
      ambiguous: plain.ambiguous(catalog, log, way, margin),
    }
  }
}

test "agrees with the plain table on long logs, in blocks of any size and at any margin" {
  for seed in 0..400 {
    var rng = random.new(seed)
    unit = [1, 1000, 125_000][seed % 3]
    catalog = wide_worlds.random_catalog(edit rng, unit)
    log = wide_worlds.random_log(edit rng, catalog, rng.below(400))
    margin = [0, 0, rng.below(4 * unit), rng.below(20) * unit, 1_000_000_000_000][seed % 5]
    expected = plain_table.findings(catalog, log, margin)
    expect search(Scoring(catalog), log, margin) == expected
    expect search_in_blocks(Scoring(catalog), log, margin, 1 + rng.below(70)) == expected
  }
}

test "the size of the blocks makes no difference" {
  for seed in 0..300 {
    var rng = random.new(seed)
    scoring = Scoring(small_worlds.random_catalog(edit rng))
    log = small_worlds.random_log(edit rng, seed % 100)
    whole = search(scoring, log, seed % 3)
    for block_size in [1, 2, 3, 7, 32] {
      expect search_in_blocks(scoring, log, seed % 3, block_size) == whole
    }
  }
}

test "on a longer log, the chosen records and gaps add up to the cost that's reported" {
  for seed in 0..100 {
    var rng = random.new(seed)
    catalog = small_worlds.random_catalog(edit rng)
    log = small_worlds.random_log(edit rng, 300)
    found = search_in_blocks(Scoring(catalog), log, 0, 70)
    var way = List<plain.Piece>()
    for each in found.runs {
      size = if each.layout is some(index) { catalog.layouts[index].size } else { 1 }
      for start in each.start..each.end by size {
        way.push(plain.Piece { start, end: start + size, layout: each.layout })
      }
    }

    expect found.cost == plain.cost(catalog, log, way)
  }
}

test "with the example's scoring, noise is one gap" {
  var rng = random.new(1)
  found = search(Scoring(layouts_file.parse(example)), rng.bytes(50_000), 0)
  expect found.runs == [run(0, 50_000, none)] and found.ambiguous == []
}

test "a limit rules a record out at either end, even if its other end is the type's own" {
  for (limit, refused) in [
    ("u8 hard 1..255", 0),
    ("u8 hard 0..254", 255),
    ("i8 hard -127..127", 128),
  ] {
    text = "switch cost 0\ngap cost 9 per-byte 9\nlayout a big-endian\ncheck {limit}"
    found = search(Scoring(layouts_file.parse(text)), [7, u8(refused), 7], 0)
    expect found.runs == [run(0, 1, first), run(1, 2, none), run(2, 3, first)]
  }
}

test "a long record may reach across several blocks" {
  scoring = Scoring(layouts_file.parse("""
    switch cost 1
    gap cost 1 per-byte 1
    layout long big-endian
      check u8 hard 1
      skip 299 bytes
    """))

  log = List.filled_by(901, at => if at % 300 == 1 { u8(1) } else { 0 })
  found = search_in_blocks(scoring, log, 0, each(1, 100, 301, 302, 600))
  expect found == Findings { cost: 2, runs: [run(0, 1, none), run(1, 901, first)], ambiguous: [] }
}

test "a wide margin reaches a rival that costs millions more" {
  scoring = Scoring(layouts_file.parse("""
    switch cost 0
    gap cost 1000000 per-byte 1000000
    layout a big-endian
      skip 2 bytes
    """))

  expect search(scoring, [0, 0], 2_999_999).ambiguous == []
  expect search(scoring, [0, 0], each(3_000_000, 1_000_000_000_000)).ambiguous
    == [Stretch { start: 0, end: 2, rivals: [Rival { layout: none, extra_cost: 3_000_000 }] }]
}
