// Goes through a log's records and gaps one at a time, without ever listing them all. timeline.stet
// tells rows, segments, runs and pieces apart.
part proofs/rows

import ./ambiguity { Stretch }
import ./catalog { Layout }
import ./search { Findings }
import ./timeline { Run }
import ./ways

// One record, or a whole gap if `layout` is none.
pub data Row {
  start: Size,
  end: Size,
  layout: Size?,
  is_ambiguous: Bool,
  latest_layout: Size?,  // of the latest record before it, even if a gap lies between
  follows_gap: Bool,     // as for the `ways.Place` where it begins
  layout_after: Size?,   // of the record that begins where it ends
}

// The layout of the record that ends where this row begins.
pub fn Row.layout_before(self) -> Size? {
  if @follows_gap { none } else { @latest_layout }
}

pub type Rows {
  runs: [Run],
  layouts: [Layout],
  stretches: [Stretch],
  next_run: Size = 0,
  offset: Size = 0,        // how far into that run the next row begins
  next_stretch: Size = 0,  // Those before it have ended.
  latest_layout: Size? = none,
  follows_gap: Bool = false,
  given: ProofOnly<List<Run>> = proof_only([]),
}
  claim are_whole(@runs, @layouts) and ambiguity.are_in_order(@stretches, Int.max_value())
  claim is_position(@runs, @layouts, @next_run, @offset)
  claim @given == segments_before(@runs, @layouts, @next_run, @offset)
  claim @latest_layout == ways.place_after(@given).latest_layout
  claim @follows_gap == ways.place_after(@given).follows_gap
  claim @next_stretch <= @stretches.size
  claim if @runs.get(@next_run) is some(run) {
    every i in 0..@next_stretch { @stretches[i].end <= run.start + @offset }
  }

// The runs are in order, and each is a gap or a whole number of records.
pub spec fn are_whole(runs: [Run], layouts: [Layout]) -> Bool {
  timeline.are_in_order(runs) and every run in runs {
    if run.layout is some(index) {
      index < layouts.size and (run.end - run.start) % layouts[index].size == 0
    }
  }
}

// All that `Rows` gives.
pub spec fn listed(findings: Findings, layouts: [Layout]) -> [Row] {
  rows_of(timeline.segments(findings.runs, layouts), findings.ambiguous)
}

pub spec fn rows_of(segments: [Run], stretches: [Stretch]) -> [Row] {
  range_list(0, segments.size).map(at => row_at(segments, stretches, at))
}

pub spec fn row_at(segments: [Run], stretches: [Stretch], at: Int) -> Row {
  segment = segments.get(at) else Run { start: 0, end: 0, layout: none }
  from = ways.place_after(segments.first_items(at))
  Row {
    start: segment.start,
    end: segment.end,
    layout: segment.layout,
    is_ambiguous: any stretch in stretches {
      stretch.start < segment.end and segment.start < stretch.end
    },
    latest_layout: from.latest_layout,
    follows_gap: from.follows_gap,
    layout_after: segments.get(at + 1)?.layout,
  }
}

pub spec fn Rows.remaining(self) -> [Row] {
  rows_of(timeline.segments(@runs, @layouts), @stretches)
    .last_items(timeline.segments(@runs, @layouts).size - @given.size)
}

pub fn Rows.new(findings: Findings, layouts: [Layout]) -> Rows {
  proved require are_whole(findings.runs, layouts),
    ambiguity.are_in_order(findings.ambiguous, Int.max_value())
  claim result.remaining() == listed(findings, layouts)

  Rows { runs: findings.runs, layouts, stretches: findings.ambiguous }
}

pub Rows is Iterator {
  fn next(edit self) -> Row? {
    claim if result is some(row) {
      (old self).remaining() == [row] + @remaining()
    } else {
      (old self).remaining() == [] and @remaining() == []
    }

    spec segments = timeline.segments(@runs, @layouts)
    spec count = @given.size
    proof find_next_segment(@runs, @layouts, @next_run, @offset)
    run = try @runs.get(@next_run)
    start = run.start + @offset
    end = if run.layout is some(index) { start + @layouts[index].size } else { run.end }
    proof take_segment(@runs, @layouts, @next_run, @offset)
    if end == run.end {
      @next_run += 1
      @offset = 0
    } else {
      @offset = end - run.start
    }

    proof find_next_segment(@runs, @layouts, @next_run, @offset)
    while @stretches.get(@next_stretch) is some(stretch) and stretch.end <= start {
      invariant @next_stretch <= @stretches.size
        and every i in 0..@next_stretch { @stretches[i].end <= start }

      @next_stretch += 1
    }

    row = Row {
      start,
      end,
      layout: run.layout,
      is_ambiguous: @stretches.get(@next_stretch) is some(stretch) and stretch.start < end,
      latest_layout: @latest_layout,
      follows_gap: @follows_gap,
      layout_after: @runs.get(@next_run)?.layout,
    }

    @latest_layout = run.layout else @latest_layout
    @follows_gap = run.layout is none
    prove segments[..count] == @given and segments[count] == Run { start, end, layout: run.layout }
    prove row == row_at(segments, @stretches, count)
    @given = proof_only(@given + [Run { start, end, layout: run.layout }])
    row
  }
}
