// Why cutting runs into records keeps their cover and their limits.
part of timeline

proof fn cuts_cover(run: Run, size: Int, byte: Int) {
  require run.start < run.end
  decreases run.end
  claim pieces_of(run, size).count(each => each.start <= byte < each.end)
    == if run.start <= byte < run.end { 1 } else { 0 }
  claim every each in pieces_of(run, size) { run.start <= each.start < each.end <= run.end }

  if size > 0 and run.end - size > run.start {
    cuts_cover(Run { ..run, end: run.end - size }, size, byte)
  }
}

proof fn segments_cover(runs: [Run], layouts: [Layout], size: Int, byte: Int) {
  require every run in runs { run.start < run.end <= size }
  claim segments(runs, layouts).count(segment => segment.start <= byte < segment.end)
    == runs.count(run => run.start <= byte < run.end)
  claim every segment in segments(runs, layouts) { segment.start < segment.end <= size }

  if runs.last() is some(last) {
    segments_cover(runs[..runs.size - 1], layouts, size, byte)
    cuts_cover(last, piece_size(last, layouts), byte)
  }
}

proof fn cuts_fit(run: Run, layout: Layout, log: [u8], count: Int) {
  require count > 0, run.end == run.start + count * layout.size
  require every n in 0..count { layout.is_kept_at(log, run.start + n * layout.size) }
  decreases count
  claim every each in pieces_of(run, layout.size) {
    each.layout == run.layout
      and each.end == each.start + layout.size
      and layout.is_kept_at(log, each.start)
  }

  prove layout.is_kept_at(log, run.start + (count - 1) * layout.size)

  if count > 1 {
    cuts_fit(Run { ..run, end: run.end - layout.size }, layout, log, count - 1)
  }
}

proof fn segments_fit(runs: [Run], layouts: [Layout], log: [u8]) {
  require every run in runs { run.start < run.end and keeps_limits(run, layouts, log) }
  claim every segment in segments(runs, layouts) { is_gap_or_record(segment, layouts, log) }

  if runs.last() is some(last) {
    segments_fit(runs[..runs.size - 1], layouts, log)
    if last.layout is some(index) {
      cuts_fit(last, layouts[index], log, (last.end - last.start) / layouts[index].size)
    }
  }
}

// A period of one record is just that long, and nothing in it touches. Any other is longer.
spec fn Period.is_long_enough(self, layouts: [Layout]) -> Bool {
  layout = layouts.get(@layout) else return false
  if @records == 1 {
    @end - @start == layout.size and not @first_two_touch and not @last_two_touch
  } else {
    @records > 1 and @end - @start > layout.size
  }
}
