import ./layouts_file

const layouts = """
  switch cost 9
  gap cost 1 per-byte 1
  reading count
    rises 1..2 cost 100
  reading heat decimals 1
    usually 0..30 cost 1
    usually -10..40 cost 2
    drifts 1.5 cost 10
  layout narrow big-endian
    field count u8 wraps
    field heat u8 scale 0.5 offset -20
  layout wide big-endian
    field count u16 wraps
    field heat i8
  layout dial big-endian
    field count u8 hard 0..59 wraps
  layout unwrapped big-endian
    field count u8
  """

const narrow = 0
const wide = 1
const dial = 2
const unwrapped = 3

fn step_cost(earlier: Size, first: List<u8>, later: Size, second: List<u8>) -> Int {
  Scoring(layouts_file.parse(layouts)).step_cost(first + second, earlier, later, first.size)
}

test "a reading pays for each range that it's outside" {
  scoring = Scoring(layouts_file.parse(layouts))
  heats: List<u8> = [19, 20, 39, 40, 100, 101, 121]
  expect heats.map(heat => scoring.value_cost([0, heat], narrow, 0)) == [3, 1, 1, 0, 0, 1, 3]
}

test "a counter has to rise, but may wrap" {
  counts: List<u8> = [254, 255, 0, 1, 2]
  expect counts.map(count => step_cost(narrow, [255, 0], narrow, [count, 0]))
    == [100, 100, 0, 0, 100]
  expect step_cost(dial, [59], dial, [0]) == 0
  expect step_cost(unwrapped, [255], unwrapped, [0]) == 100
}

test "readings are compared in common units across a switch" {
  expect step_cost(narrow, [7, 83], wide, [0, 8, 20]) == 0
  expect step_cost(narrow, [7, 84], wide, [0, 8, 20]) == 10
}

test "a widened counter is compared by the part that both layouts store" {
  expect step_cost(narrow, [7, 80], wide, [3, 8, 20]) == 0
  expect step_cost(narrow, [7, 80], wide, [3, 7, 20]) == 100
}

test "a reading that one layout lacks isn't compared" {
  expect step_cost(narrow, [7, 255], unwrapped, [8]) == 0
}

test "only a change of layout is a switch" {
  scoring = Scoring(layouts_file.parse(layouts))
  expect scoring.switch_cost(none, wide) == 0 and scoring.switch_cost(wide, wide) == 0
  expect scoring.switch_cost(narrow, wide) == 9
}

test "the largest numbers that a layouts file allows don't overflow" {
  most = "9".repeat(30)
  scoring = Scoring(layouts_file.parse("""
    switch cost 0
    gap cost 0 per-byte 0
    reading n
      drifts {most} cost 1
    layout up big-endian
      field n u64 scale 1000000000000000000 offset {most} wraps
    layout down big-endian
      field n u64 scale -1000000000000000000 offset -{most}
    """))

  // Between the layouts, the step is two cycles and nearly twice the allowed drift.
  ones = [u8(0xFF); 16]
  expect scoring.step_cost(ones, 0, 1, 8) == 1 and scoring.step_cost(ones, 1, 0, 8) == 1
  expect scoring.step_cost(ones, 0, 0, 8) == 0
}

test "a step pays for each rule that it breaks" {
  scoring = Scoring(layouts_file.parse("""
    switch cost 0
    gap cost 0 per-byte 0
    reading n
      rises 0..9 cost 1
      drifts 2 cost 10
      drifts 20 cost 100
    layout a big-endian
      field n u8
    """))

  seconds: List<u8> = [51, 49, 55, 60, 71]
  expect seconds.map(second => scoring.step_cost([50, second], 0, 0, 1)) == [0, 1, 10, 11, 111]
}

test "a counter that's stored counting down wraps at its whole cycle" {
  scoring = Scoring(layouts_file.parse("""
    switch cost 0
    gap cost 0 per-byte 0
    reading n
      rises 5 cost 1
    layout a big-endian
      field n u8 hard 0..9 scale -5 wraps
    """))

  // The cycle is 50, so a fall of 45 is a rise of 5, and a fall of 5 isn't.
  expect scoring.step_cost([0, 9], 0, 0, 1) == 0
  expect scoring.step_cost([0, 1], 0, 0, 1) == 1
}
