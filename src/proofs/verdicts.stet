// Why a way costs the same whether it's counted by segments or by pieces.
part of verdicts

spec fn cost_of_segments(catalog: Catalog, log: [u8], segments: [Run]) -> Int {
  last = segments.last() else return 0
  others = segments[..segments.size - 1]
  cost_of_segments(catalog, log, others)
    + cost_of_segment(catalog, log, ways.place_after(others), last)
}

spec fn cost_of_segment(catalog: Catalog, log: [u8], from: ways.Place, segment: Run) -> Int {
  layout = segment.layout
    else return catalog.gap_cost + catalog.gap_byte_cost * (segment.end - segment.start)
  costs.of_record(catalog, log, segment.start, layout, from.latest_layout, from.follows_gap)
}

proof fn sum_of_charges(
  catalog: Catalog,
  log: [u8],
  segments: [Run],
  stretches: [Stretch],
  count: Int,
) {
  require 0 <= count <= segments.size
  decreases count
  claim rows.rows_of(segments, stretches)[..count].sum(row => charge(catalog, log, row))
    == cost_of_segments(catalog, log, segments[..count])

  if count > 0 { sum_of_charges(catalog, log, segments, stretches, count - 1) }
}

spec fn agree(catalog: Catalog, log: [u8], pieces: [Run], segments: [Run]) -> Bool {
  ways.place_after(pieces) == ways.place_after(segments)
    and ways.cost(catalog, log, pieces) == cost_of_segments(catalog, log, segments)
}

proof fn start_begins_way(catalog: Catalog, log: [u8], first: [Run], rest: [Run]) {
  require ways.begins_way(catalog, log, first + rest)
  decreases rest.size
  claim ways.begins_way(catalog, log, first)

  if rest.size > 0 { start_begins_way(catalog, log, first, rest[..rest.size - 1]) }
}

proof fn records_agree(
  catalog: Catalog,
  log: [u8],
  pieces: [Run],
  segments: [Run],
  run: Run,
  size: Int,
) {
  spec records = timeline.pieces_of(run, size)

  require agree(catalog, log, pieces, segments), run.layout is not none
  require ways.begins_way(catalog, log, pieces + records)
  decreases run.end

  claim agree(catalog, log, pieces + records, segments + records)
  claim not ways.place_after(pieces + records).follows_gap

  if size > 0 and run.end - size > run.start {
    records_agree(catalog, log, pieces, segments, Run { ..run, end: run.end - size }, size)
  }
}

proof fn gap_pays_once(catalog: Catalog, log: [u8], pieces: [Run], gap: Run) {
  spec from = ways.place_after(pieces)
  spec longer = pieces + timeline.pieces_of(gap, 1)

  require gap.layout is none, gap.start < gap.end, not from.follows_gap
  decreases gap.end

  claim ways.place_after(longer) == from.after(gap)
  claim ways.cost(catalog, log, longer)
    == ways.cost(catalog, log, pieces) + cost_of_segment(catalog, log, from, gap)

  if gap.end - 1 > gap.start {
    gap_pays_once(catalog, log, pieces, Run { ..gap, end: gap.end - 1 })
  }
}

proof fn segments_cost_the_same(catalog: Catalog, log: [u8], runs: [Run]) {
  spec way = timeline.pieces(runs, catalog.layouts)

  require ways.begins_way(catalog, log, way), timeline.are_joined(runs)
  require every run in runs { run.start < run.end }
  decreases runs.size

  claim agree(catalog, log, way, timeline.segments(runs, catalog.layouts))
  claim ways.place_after(way).follows_gap == (runs.last() is some(last) and last.layout is none)

  if runs.last() is some(last) {
    others = runs[..runs.size - 1]
    pieces = timeline.pieces(others, catalog.layouts)
    size = timeline.piece_size(last, catalog.layouts)
    start_begins_way(catalog, log, pieces, timeline.pieces_of(last, size))
    segments_cost_the_same(catalog, log, others)
    if last.layout is none {
      gap_pays_once(catalog, log, pieces, last)
    } else {
      records_agree(catalog, log, pieces, timeline.segments(others, catalog.layouts), last, size)
    }
  }
}
