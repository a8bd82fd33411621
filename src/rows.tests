import ./layouts_file

const two_layouts = """
  switch cost 1
  gap cost 1 per-byte 1
  layout pair big-endian
    skip 2 bytes
  layout single big-endian
    skip 1 byte
  """

// Two pairs, a gap of three bytes, a single and a pair.
fn sample_rows(ambiguous: [(Size, Size)]) -> List<Row> {
  findings = Findings {
    cost: 0,
    runs: [
      Run { start: 0, end: 4, layout: 0 },
      Run { start: 4, end: 7, layout: none },
      Run { start: 7, end: 8, layout: 1 },
      Run { start: 8, end: 10, layout: 0 },
    ],
    ambiguous: ambiguous.map(((start, end)) => Stretch { start, end, rivals: [] }),
  }

  layouts = layouts_file.parse(two_layouts).layouts
  Rows(findings, layouts).list()
}

test "a run is cut into its records, but a gap stays whole" {
  expect sample_rows([]).map(row => (row.start, row.end, row.layout))
    == [(0, 2, 0), (2, 4, 0), (4, 7, none), (7, 8, 1), (8, 10, 0)]
}

test "a row is ambiguous if any of its bytes is" {
  expect sample_rows([(0, 2), (4, 5), (6, 7), (9, 10)]).map(row => row.is_ambiguous)
    == [true, false, true, false, true]
}

test "the latest layout is remembered across a gap, but no record touches one that's beyond it" {
  expect sample_rows([]).map(row => row.latest_layout) == [none, 0, 0, 0, 1]
  expect sample_rows([]).map(row => row.layout_before()) == [none, 0, 0, none, 1]
  expect sample_rows([]).map(row => row.layout_after) == [0, none, 1, 0, none]
}
