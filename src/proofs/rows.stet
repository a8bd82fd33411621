// Why the iterator gives the runs' rows.
part of rows

spec fn part_size(run: Run, layouts: [Layout]) -> Int {
  if run.layout is none { run.end - run.start } else { timeline.piece_size(run, layouts) }
}

// A row begins this far into the run at `index`, or else all the runs are done.
spec fn is_position(runs: [Run], layouts: [Layout], index: Int, offset: Int) -> Bool {
  run = runs.get(index) else return index == runs.size and offset == 0
  offset == 0
    or (run.layout is not none
      and timeline.piece_size(run, layouts) <= offset < run.end - run.start
      and (run.end - run.start - offset) % timeline.piece_size(run, layouts) == 0)
}

spec fn parts_before(runs: [Run], layouts: [Layout], index: Int, offset: Int) -> [Run] {
  earlier = timeline.rows(runs.first_items(index), layouts)
  run = runs.get(index) else return earlier
  if offset <= 0 { return earlier }
  earlier + timeline.pieces_of(
    Run { ..run, end: min(run.start + offset, run.end) },
    part_size(run, layouts),
  )
}

spec fn part_at(run: Run, layouts: [Layout], offset: Int) -> Run {
  if offset < 0 { return run }
  Run {
    ..run,
    start: min(run.start + offset, run.end),
    end: min(run.start + offset + max(part_size(run, layouts), 0), run.end),
  }
}

// Taking the part at a position leads to the next position.
proof fn take_part(runs: [Run], layouts: [Layout], index: Int, offset: Int) {
  require are_whole(runs, layouts),
    is_position(runs, layouts, index, offset),
    0 <= index < runs.size

  spec run = runs[index]
  spec further = offset + part_size(run, layouts)
  spec taken = parts_before(runs, layouts, index, offset) + [part_at(run, layouts, offset)]
  claim offset < further <= run.end - run.start
  claim if run.start + further == run.end {
    parts_before(runs, layouts, index + 1, 0) == taken
  } else {
    is_position(runs, layouts, index, further)
      and parts_before(runs, layouts, index, further) == taken
  }
}

proof fn are_first_parts(runs: [Run], layouts: [Layout], index: Int, offset: Int) {
  require are_whole(runs, layouts), is_position(runs, layouts, index, offset)
  decreases (
    runs.size - index,
    if runs.get(index) is some(run) { run.end - run.start - offset } else { 0 },
  )
  claim parts_before(runs, layouts, index, offset).is_prefix_of(timeline.rows(runs, layouts))

  // It holds at the next position, whose parts are these and one more.
  if runs.get(index) is some(run) {
    take_part(runs, layouts, index, offset)
    further = offset + part_size(run, layouts)
    if run.start + further == run.end {
      are_first_parts(runs, layouts, index + 1, 0)
    } else {
      are_first_parts(runs, layouts, index, further)
    }
  }
}

proof fn find_next_part(runs: [Run], layouts: [Layout], index: Int, offset: Int) {
  require are_whole(runs, layouts), is_position(runs, layouts, index, offset)

  spec before = parts_before(runs, layouts, index, offset)
  spec parts = timeline.rows(runs, layouts)
  claim before.is_prefix_of(parts)
  claim if runs.get(index) is some(run) {
    before.size < parts.size and parts[before.size] == part_at(run, layouts, offset)
  } else {
    before == parts
  }

  // The parts so far begin the whole list.
  are_first_parts(runs, layouts, index, offset)

  // So do the next position's, which end with the part that's here.
  if runs.get(index) is some(run) {
    take_part(runs, layouts, index, offset)
    further = offset + part_size(run, layouts)
    if run.start + further == run.end {
      are_first_parts(runs, layouts, index + 1, 0)
    } else {
      are_first_parts(runs, layouts, index, further)
    }
  }
}
