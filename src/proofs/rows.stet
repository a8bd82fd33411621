// Why the iterator gives the runs' rows.
part of rows

spec fn segment_size(run: Run, layouts: [Layout]) -> Int {
  if run.layout is none { run.end - run.start } else { timeline.piece_size(run, layouts) }
}

// A segment begins this far into the run at `index`, or else all the runs are done.
spec fn is_position(runs: [Run], layouts: [Layout], index: Int, offset: Int) -> Bool {
  run = runs.get(index) else return index == runs.size and offset == 0
  offset == 0
    or (run.layout is not none
      and timeline.piece_size(run, layouts) <= offset < run.end - run.start
      and (run.end - run.start - offset) % timeline.piece_size(run, layouts) == 0)
}

spec fn segments_before(runs: [Run], layouts: [Layout], index: Int, offset: Int) -> [Run] {
  earlier = timeline.segments(runs.first_items(index), layouts)
  run = runs.get(index) else return earlier
  if offset <= 0 { return earlier }
  earlier + timeline.pieces_of(
    Run { ..run, end: min(run.start + offset, run.end) },
    segment_size(run, layouts),
  )
}

spec fn segment_at(run: Run, layouts: [Layout], offset: Int) -> Run {
  if offset < 0 { return run }
  Run {
    ..run,
    start: min(run.start + offset, run.end),
    end: min(run.start + offset + max(segment_size(run, layouts), 0), run.end),
  }
}

// Taking the segment at a position leads to the next position.
proof fn take_segment(runs: [Run], layouts: [Layout], index: Int, offset: Int) {
  require are_whole(runs, layouts),
    is_position(runs, layouts, index, offset),
    0 <= index < runs.size

  spec run = runs[index]
  spec further = offset + segment_size(run, layouts)
  spec taken = segments_before(runs, layouts, index, offset) + [segment_at(run, layouts, offset)]
  claim offset < further <= run.end - run.start
  claim if run.start + further == run.end {
    segments_before(runs, layouts, index + 1, 0) == taken
  } else {
    is_position(runs, layouts, index, further)
      and segments_before(runs, layouts, index, further) == taken
  }
}

proof fn are_first_segments(runs: [Run], layouts: [Layout], index: Int, offset: Int) {
  require are_whole(runs, layouts), is_position(runs, layouts, index, offset)
  decreases (
    runs.size - index,
    if runs.get(index) is some(run) { run.end - run.start - offset } else { 0 },
  )
  claim segments_before(runs, layouts, index, offset).is_prefix_of(timeline.segments(runs, layouts))

  // It holds at the next position, whose segments are these and one more.
  if runs.get(index) is some(run) {
    take_segment(runs, layouts, index, offset)
    further = offset + segment_size(run, layouts)
    if run.start + further == run.end {
      are_first_segments(runs, layouts, index + 1, 0)
    } else {
      are_first_segments(runs, layouts, index, further)
    }
  }
}

proof fn find_next_segment(runs: [Run], layouts: [Layout], index: Int, offset: Int) {
  require are_whole(runs, layouts), is_position(runs, layouts, index, offset)

  spec before = segments_before(runs, layouts, index, offset)
  spec segments = timeline.segments(runs, layouts)
  claim before.is_prefix_of(segments)
  claim if runs.get(index) is some(run) {
    before.size < segments.size and segments[before.size] == segment_at(run, layouts, offset)
  } else {
    before == segments
  }

  // The segments so far begin the whole list.
  are_first_segments(runs, layouts, index, offset)

  // So do the next position's, which end with the segment that's here.
  if runs.get(index) is some(run) {
    take_segment(runs, layouts, index, offset)
    further = offset + segment_size(run, layouts)
    if run.start + further == run.end {
      are_first_segments(runs, layouts, index + 1, 0)
    } else {
      are_first_segments(runs, layouts, index, further)
    }
  }
}
