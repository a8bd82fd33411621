import ./layouts_file

const two_layouts = """
  switch cost 1
  gap cost 1 per-byte 1
  layout pair big-endian
    check u8 hard 1
    skip 1 byte
  layout single big-endian
    check u8 hard 2
  """

fn run(start: Size, end: Size, layout: Size?) -> Run { Run { start, end, layout } }

fn accepts(runs: [Run]) -> Bool {
  is_sound(runs, layouts_file.parse(two_layouts).layouts, [1, 1, 1, 0, 9, 2])
}

test "neighbors of one kind join into a run" {
  var runs = List<Run>()
  for piece in [run(0, 2, 0), run(2, 4, 0), run(4, 5, none), run(5, 6, none), run(6, 8, 0)] {
    append(edit runs, piece)
  }

  expect runs == [run(0, 4, 0), run(4, 6, none), run(6, 8, 0)]
}

test "a period spans the gaps inside it, but not those around it" {
  runs = [
    run(0, 1, none),
    run(1, 5, 0),
    run(5, 6, none),
    run(6, 8, 0),
    run(8, 9, none),
    run(9, 10, 1),
  ]
  expect periods(runs, layouts_file.parse(two_layouts).layouts) == [
    Period {
      start: 1,
      end: 8,
      layout: 0,
      records: 3,
      first_two_touch: true,
      last_two_touch: false,
    },
    Period {
      start: 9,
      end: 10,
      layout: 1,
      records: 1,
      first_two_touch: false,
      last_two_touch: false,
    },
  ]
}

test "records touch even if they're in different runs" {
  runs = [run(0, 2, 0), run(2, 4, 0)]
  expect periods(runs, layouts_file.parse(two_layouts).layouts)
    is [Period { first_two_touch: true, last_two_touch: true, .. }]
}

test "the check accepts sound runs" {
  expect accepts([run(0, 4, 0), run(4, 5, none), run(5, 6, 1)])
  expect accepts([run(0, 6, none)])
  expect is_sound([], [], [])
}

test "the check rejects a hole, an overlap, a short cover and a long one" {
  expect not accepts([run(0, 4, 0), run(5, 6, 1)])
  expect not accepts([run(0, 4, 0), run(3, 6, none)])
  expect not accepts([run(0, 4, 0)])
  expect not accepts([run(0, 7, none)])
}

test "the check rejects a broken limit, part of a record and an unknown layout" {
  expect not accepts([run(0, 6, 0)])
  expect not accepts([run(0, 3, 0), run(3, 6, none)])
  expect not accepts([run(0, 6, 2)])
}
