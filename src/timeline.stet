// How a log is divided into records and gaps.
import ./catalog { Layout }

// Records of one layout with nothing between them, or a gap if `layout` is none.
pub data Run { start: Size, end: Size, layout: Size? }

// The time from one change of firmware to the next. It may have gaps inside, but not at its ends.
pub data Period { start: Size, end: Size, layout: Size, records: Int }

// Adds a record or a part of a gap, which begins where the last run ends.
pub fn append(edit runs: List<Run>, piece: Run) {
  if edit runs.last() is some(last) and last.layout == piece.layout {
    last.end = piece.end
  } else {
    runs.push(piece)
  }
}

pub fn periods(runs: [Run], layouts: [Layout]) -> List<Period> {
  var found = List<Period>()
  for run in runs {
    layout = run.layout else continue
    records = (run.end - run.start) / layouts[layout].size
    if edit found.last() is some(last) and last.layout == layout {
      last.end = run.end
      last.records += records
    } else {
      found.push(Period { start: run.start, end: run.end, layout, records })
    }
  }

  found
}

// Whether the runs cover the log exactly once, with whole records that keep their hard limits.
pub fn is_sound(runs: [Run], layouts: [Layout], log: [u8]) -> Bool {
  covers_once(runs, log.size) and runs.all(run => holds_records(run, layouts, log))
}

fn covers_once(runs: [Run], size: Size) -> Bool {
  var covered: Size = 0
  for run in runs {
    if run.start != covered or run.end <= run.start { return false }
    covered = run.end
  }

  covered == size
}

fn holds_records(run: Run, layouts: [Layout], log: [u8]) -> Bool {
  index = run.layout else return true
  layout = layouts.get(index) else return false
  var start = run.start
  while start < run.end {
    if not layout.fits(log, start) { return false }
    start += layout.size
  }

  start == run.end
}
