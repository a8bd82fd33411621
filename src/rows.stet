// Goes through a log's records and gaps one at a time, without ever listing them all.
import ./ambiguity { Stretch }
import ./catalog { Layout }
import ./search { Findings }
import ./timeline { Run }
import ./ways

// One record, or a whole gap if `layout` is none.
pub data Row {
  start: Size,
  end: Size,
  layout: Size?,
  is_ambiguous: Bool,
  latest_layout: Size?,  // of the latest record before it, even if a gap lies between
  layout_before: Size?,  // of the record that ends where it begins
  layout_after: Size?,   // of the record that begins where it ends
}

pub type Rows {
  runs: [Run],
  layouts: [Layout],
  stretches: [Stretch],
  next_run: Size = 0,
  next_start: Size = 0,
  next_stretch: Size = 0,  // Those before it have ended.
  latest_layout: Size? = none,
  layout_before: Size? = none,
}

// All that `Rows` gives.
pub spec fn listed(findings: Findings, layouts: [Layout]) -> [Row] {
  parts = timeline.rows(findings.runs, layouts)
  range_list(0, parts.size).map(at => row_at(parts, findings.ambiguous, at))
}

pub spec fn row_at(parts: [Run], stretches: [Stretch], at: Int) -> Row {
  part = parts.get(at) else Run { start: 0, end: 0, layout: none }
  Row {
    start: part.start,
    end: part.end,
    layout: part.layout,
    is_ambiguous: any stretch in stretches {
      stretch.start < part.end and part.start < stretch.end
    },
    latest_layout: ways.place_after(parts.first_items(at)).latest_layout,
    layout_before: parts.get(at - 1)?.layout,
    layout_after: parts.get(at + 1)?.layout,
  }
}

pub fn Rows.new(findings: Findings, layouts: [Layout]) -> Rows {
  Rows { runs: findings.runs, layouts, stretches: findings.ambiguous }
}

pub Rows is Iterator {
  fn next(edit self) -> Row? {
    run = try @runs.get(@next_run)
    start = @next_start
    end = if run.layout is some(index) { start + @layouts[index].size } else { run.end }
    @next_start = end
    if end == run.end { @next_run += 1 }

    while @stretches.get(@next_stretch) is some(stretch) and stretch.end <= start {
      @next_stretch += 1
    }

    row = Row {
      start,
      end,
      layout: run.layout,
      is_ambiguous: @stretches.get(@next_stretch) is some(stretch) and stretch.start < end,
      latest_layout: @latest_layout,
      layout_before: @layout_before,
      layout_after: @runs.get(@next_run)?.layout,
    }

    @latest_layout = run.layout else @latest_layout
    @layout_before = run.layout
    row
  }
}
