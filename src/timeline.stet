// How a log is divided into records and gaps. One division can be listed in three ways, each of
// which is a list of `Run` values:
// - A *run* is all the touching records of one layout, or a whole gap. The search returns these.
// - A *segment* is one record, or a whole gap. Only claims list these.
// - A *piece* is one record, or one byte of a gap. The search moves by one piece at a time.
//
// A *row*, in rows.stet, is a segment along with its neighbors' layouts and whether it's ambiguous.
// The CSV has a line for each row, and the audit judges them.
part proofs/timeline

import ./catalog { Layout }

// Bytes that are records of one layout, or that are in a gap if `layout` is none.
pub data Run { start: Size, end: Size, layout: Size? }

// The time from one change of firmware to the next. It may have gaps inside, but not at its ends.
pub data Period {
  start: Size,
  end: Size,
  layout: Size,
  records: Int,
  first_two_touch: Bool,  // It has a second record, and no gap comes before that.
  last_two_touch: Bool,
}

// The runs, cut into single records and single bytes of gaps.
pub spec fn pieces(runs: [Run], layouts: [Layout]) -> [Run] {
  last = runs.last() else return []
  pieces(runs[..runs.size - 1], layouts) + pieces_of(last, piece_size(last, layouts))
}

// The runs, cut into single records and whole gaps.
pub spec fn segments(runs: [Run], layouts: [Layout]) -> [Run] {
  last = runs.last() else return []
  segments(runs[..runs.size - 1], layouts)
    + if last.layout is none { [last] } else { pieces_of(last, piece_size(last, layouts)) }
}

pub spec fn pieces_of(run: Run, size: Int) -> [Run] {
  decreases run.end

  cut = run.end - size
  if size <= 0 or cut <= run.start { return [run] }
  pieces_of(Run { ..run, end: cut }, size) + [Run { ..run, start: cut }]
}

pub spec fn piece_size(run: Run, layouts: [Layout]) -> Int {
  if run.layout is some(index) and layouts.get(index) is some(layout) { layout.size } else { 1 }
}

// Neighbors differ, so no gap is in two parts.
pub spec fn are_joined(runs: [Run]) -> Bool {
  every i in 1..runs.size { runs[i - 1].layout != runs[i].layout }
}

// Adds a piece, which begins where the last run ends.
pub fn append(edit runs: List<Run>, piece: Run) {
  spec joins = piece.start < piece.end
    and if (old runs).last() is some(last) {
      last.start < last.end and last.end == piece.start
    } else {
      true
    }

  claim if joins {
    runs.last() is some(last) and last.start < last.end and last.end == piece.end
  }

  claim every layouts: List<Layout> {
    if joins and piece.end - piece.start == piece_size(piece, layouts) {
      pieces(runs, layouts) == pieces(old runs, layouts) + [piece]
    }
  }

  claim if are_joined(old runs) { are_joined(runs) }

  if edit runs.last() is some(last) and last.layout == piece.layout {
    last.end = piece.end
  } else {
    runs.push(piece)
  }
}

// Each record is in a period of its own layout. The periods are in order, and neighbors differ.
pub spec fn are_periods(found: [Period], runs: [Run], layouts: [Layout]) -> Bool {
  (every run in runs {
    run.layout is none or any period in found { period.layout == run.layout and period.holds(run) }
  })
    and (every period in found { period.is_made_of(runs, layouts) })
    and (every j in 0..found.size {
      every i in 0..j { found[i].end <= found[j].start }
    })
    and every i in 1..found.size { found[i - 1].layout != found[i].layout }
}

spec fn Period.holds(self, run: Run) -> Bool { @start <= run.start and run.end <= @end }

// It begins and ends with a record of its layout, and counts the records that it holds.
spec fn Period.is_made_of(self, runs: [Run], layouts: [Layout]) -> Bool {
  (any run in runs {
    run.layout == @layout and run.start == @start and @holds(run)
  })
    and (any run in runs { run.layout == @layout and run.end == @end and @holds(run) })
    and @records == runs.sum(run => if @holds(run) { record_count(run, layouts) } else { 0 })
}

spec fn record_count(run: Run, layouts: [Layout]) -> Int {
  if run.layout is none { 0 } else { (run.end - run.start) / piece_size(run, layouts) }
}

// Its first two records touch just if it has a record on the byte after the first one, and its last
// two just if it has one on the byte before the last.
spec fn Period.knows_what_touches(self, runs: [Run], layouts: [Layout]) -> Bool {
  layout = layouts.get(@layout) else return false
  @first_two_touch == @has_record_on(@start + layout.size, runs)
    and @last_two_touch == @has_record_on(@end - layout.size - 1, runs)
}

spec fn Period.has_record_on(self, byte: Int, runs: [Run]) -> Bool {
  any run in runs {
    run.layout == @layout and @holds(run) and run.start <= byte < run.end
  }
}

pub fn periods(runs: [Run], layouts: [Layout]) -> List<Period> {
  proved require are_in_order(runs)
  proved require every run in runs { (run.end - run.start) % piece_size(run, layouts) == 0 }
  claim are_periods(result, runs, layouts)
  claim every period in result { period.knows_what_touches(runs, layouts) }

  // A record that's alone in its period has nothing to confirm it.
  claim every period in result {
    if period.first_two_touch or period.last_two_touch { period.records >= 2 }
  }

  var found = List<Period>()
  for at, run in runs {
    invariant are_periods(found, runs[..at], layouts)
    invariant every period in found { at > 0 and period.start < period.end <= runs[at - 1].end }
    invariant every period in found { period.knows_what_touches(runs[..at], layouts) }
    invariant every period in found { period.is_long_enough(layouts) }

    layout = run.layout else continue
    records = (run.end - run.start) / layouts[layout].size
    if edit found.last() is some(last) and last.layout == layout {
      touches = last.end == run.start
      if last.records == 1 { last.first_two_touch = touches }
      last.last_two_touch = records > 1 or touches
      last.end = run.end
      last.records += records
    } else {
      found.push(Period {
        start: run.start,
        end: run.end,
        layout,
        records,
        first_two_touch: records > 1,
        last_two_touch: records > 1,
      })
    }
  }

  found
}

// None is empty, and each ends before any later one begins.
pub spec fn are_in_order(runs: [Run]) -> Bool {
  (every run in runs { run.start < run.end }) and every j in 0..runs.size {
    every i in 0..j { runs[i].end <= runs[j].start }
  }
}

// Each byte of the log is in exactly one run, and no run reaches past the log.
pub spec fn is_exact_cover(runs: [Run], size: Int) -> Bool {
  (every run in runs { run.start < run.end <= size })
    and every byte in 0..size { runs.count(run => run.start <= byte < run.end) == 1 }
}

// Unless it's a gap, the run is a whole number of records, and each keeps its layout's hard limits.
pub spec fn keeps_limits(run: Run, layouts: [Layout], log: [u8]) -> Bool {
  index = run.layout else return true
  layout = layouts.get(index) else return false
  (run.end - run.start) % layout.size == 0 and every n in 0..(run.end - run.start) / layout.size {
    layout.is_kept_at(log, run.start + n * layout.size)
  }
}

pub spec fn is_gap_or_record(segment: Run, layouts: [Layout], log: [u8]) -> Bool {
  index = segment.layout else return true
  layout = layouts.get(index) else return false
  segment.end == segment.start + layout.size and layout.is_kept_at(log, segment.start)
}

// Each byte of the log is in exactly one segment, and no segment breaks its layout's hard limits.
pub proof fn segments_are_sound(runs: [Run], layouts: [Layout], log: [u8]) {
  require is_exact_cover(runs, log.size), every run in runs { keeps_limits(run, layouts, log) }
  claim is_exact_cover(segments(runs, layouts), log.size)
  claim every segment in segments(runs, layouts) { is_gap_or_record(segment, layouts, log) }

  segments_fit(runs, layouts, log)
  segments_cover(runs, layouts, log.size, 0)
  prove every byte in 0..log.size {
    segments(runs, layouts).count(segment => segment.start <= byte < segment.end) == 1
  } by {
    segments_cover(runs, layouts, log.size, byte)
  }
}

pub fn is_sound(runs: [Run], layouts: [Layout], log: [u8]) -> Bool {
  claim if result { is_exact_cover(runs, log.size) and are_in_order(runs) }
  claim if result {
    every run in runs { keeps_limits(run, layouts, log) }
  }

  covers_once(runs, log.size) and runs.all(run => holds_records(run, layouts, log))
}

fn covers_once(runs: [Run], size: Size) -> Bool {
  claim if result { is_exact_cover(runs, size) and are_in_order(runs) }

  var covered: Size = 0
  for at, run in runs {
    invariant is_exact_cover(runs[..at], covered) and are_in_order(runs[..at])

    if run.start != covered or run.end <= run.start { return false }
    covered = run.end
  }

  covered == size
}

fn holds_records(run: Run, layouts: [Layout], log: [u8]) -> Bool {
  claim result == keeps_limits(run, layouts, log)

  index = run.layout else return true
  layout = layouts.get(index) else return false
  length = run.end - run.start
  length % layout.size == 0
    and every n in 0..length / layout.size { layout.fits(log, run.start + n * layout.size) }
}
