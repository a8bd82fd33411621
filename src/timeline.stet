// How a log is divided into records and gaps.
import ./catalog { Layout }

// Records of one layout with nothing between them, or a gap if `layout` is none.
pub data Run { start: Size, end: Size, layout: Size? }

// The time from one change of firmware to the next. It may have gaps inside, but not at its ends.
pub data Period { start: Size, end: Size, layout: Size, records: Int }

// The runs, cut into single records and single bytes of gaps.
pub spec fn pieces(runs: [Run], layouts: [Layout]) -> [Run] {
  last = runs.last() else return []
  pieces(runs[..runs.size - 1], layouts) + pieces_of(last, piece_size(last, layouts))
}

spec fn pieces_of(run: Run, size: Int) -> [Run] {
  decreases run.end

  cut = run.end - size
  if size <= 0 or cut <= run.start { return [run] }
  pieces_of(Run { ..run, end: cut }, size) + [Run { ..run, start: cut }]
}

pub spec fn piece_size(run: Run, layouts: [Layout]) -> Int {
  if run.layout is some(index) and layouts.get(index) is some(layout) { layout.size } else { 1 }
}

// Adds a record or a part of a gap, which begins where the last run ends.
pub fn append(edit runs: List<Run>, piece: Run) {
  spec joins = piece.start < piece.end
    and if (old runs).last() is some(last) {
      last.start < last.end and last.end == piece.start
    } else {
      true
    }

  claim if joins {
    runs.last() is some(last) and last.start < last.end and last.end == piece.end
  }

  claim every layouts: List<Layout> {
    if joins and piece.end - piece.start == piece_size(piece, layouts) {
      pieces(runs, layouts) == pieces(old runs, layouts) + [piece]
    }
  }

  if edit runs.last() is some(last) and last.layout == piece.layout {
    last.end = piece.end
  } else {
    runs.push(piece)
  }
}

pub fn periods(runs: [Run], layouts: [Layout]) -> List<Period> {
  var found = List<Period>()
  for run in runs {
    layout = run.layout else continue
    records = (run.end - run.start) / layouts[layout].size
    if edit found.last() is some(last) and last.layout == layout {
      last.end = run.end
      last.records += records
    } else {
      found.push(Period { start: run.start, end: run.end, layout, records })
    }
  }

  found
}

// Each byte of the log is in exactly one run, and no run reaches past the log.
pub spec fn is_exact_cover(runs: [Run], size: Int) -> Bool {
  (every run in runs { run.start < run.end <= size })
    and every byte in 0..size { runs.count(run => run.start <= byte < run.end) == 1 }
}

// Unless it's a gap, the run is a whole number of records, and each keeps its layout's hard limits.
pub spec fn keeps_limits(run: Run, layouts: [Layout], log: [u8]) -> Bool {
  index = run.layout else return true
  layout = layouts.get(index) else return false
  (run.end - run.start) % layout.size == 0 and every n in 0..(run.end - run.start) / layout.size {
    layout.is_kept_at(log, run.start + n * layout.size)
  }
}

pub fn is_sound(runs: [Run], layouts: [Layout], log: [u8]) -> Bool {
  claim if result { is_exact_cover(runs, log.size) }
  claim if result {
    every run in runs { keeps_limits(run, layouts, log) }
  }

  covers_once(runs, log.size) and runs.all(run => holds_records(run, layouts, log))
}

fn covers_once(runs: [Run], size: Size) -> Bool {
  claim if result { is_exact_cover(runs, size) }

  var covered: Size = 0
  for at, run in runs {
    invariant is_exact_cover(runs[..at], covered)

    if run.start != covered or run.end <= run.start { return false }
    covered = run.end
  }

  covered == size
}

fn holds_records(run: Run, layouts: [Layout], log: [u8]) -> Bool {
  claim result == keeps_limits(run, layouts, log)

  index = run.layout else return true
  layout = layouts.get(index) else return false
  length = run.end - run.start
  length % layout.size == 0
    and every n in 0..length / layout.size { layout.fits(log, run.start + n * layout.size) }
}
