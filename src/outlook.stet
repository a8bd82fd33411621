// The dynamic program. It works from the end of the log toward its start, and finds the least that
// the rest can cost from each byte.
//
// Few positions can begin a record, so it keeps a cost only for those that can. A gap's cost grows
// evenly with its length, so the best way out of one is a running minimum over the same records.
//
// An outlook covers one block of the log. It's built from a small checkpoint that the next block
// left, so it can be dropped, and built again when it's needed.
import ./scoring { Scoring }
import ./sieve { Fit }
import ./ways { Place }

// One record, or one byte of a gap. `total` is its cost plus the least for all that follows.
pub data Move { to: Place, cost: Int, total: Int }

// A record that keeps its hard limits. `total` is the least that the log can cost from this record
// on, leaving out the switch and the steps that lead into it.
type Candidate { start: Size, layout: Size, value_cost: Int, total: Int }

// The work on a block that needs no checkpoint, so that any core can do it ahead of time.
pub type Survey { pub readonly start: Size, records: List<(Fit, Int)> }

pub fn Survey.new(scoring: Scoring, log: [u8], start: Size, end: Size) -> Survey {
  fits = sieve.fits_between(scoring.catalog.layouts, log, start, end)
  Survey { start, records: fits.map(fit => (fit, scoring.value_cost(log, fit.layout, fit.start))) }
}

// The candidates that begin at one position form a group. Groups are kept with the latest first.
pub type Outlook {
  start: Size,
  pub readonly end: Size,
  top: Size,  // the last position that it knows about, which may be past `end`
  candidates: List<Candidate> = [],
  bounds: List<Size> = [0],       // group n is the candidates from `bounds[n]` to `bounds[n + 1]`
  later_groups: List<Size> = [],  // at `top - p`, how many groups begin after position p

  // Row n has the cheapest way to end a gap, using the first n groups or what lies past `top`. It
  // has a column for each layout that may come before the gap, and a last one for none. Each cost
  // is for a gap that began at byte 0, so that it doesn't change from one byte to the next.
  exits: List<Int>,
  columns: Size,
}

// All that a block needs to know about the log after it.
pub type Checkpoint {
  pub readonly end: Size,       // where the block ends
  top: Size,                    // the farthest that one of the block's records can end
  candidates: List<Candidate>,  // those that begin from `end` to `top`
  exits: List<Int>,             // the row for the candidates after those
}

pub fn last_checkpoint(scoring: Scoring, log: [u8]) -> Checkpoint {
  catalog = scoring.catalog
  exits = List.filled(catalog.layouts.size + 1, log.size * catalog.gap_byte_cost)
  Checkpoint { end: log.size, top: log.size, candidates: [], exits }
}

// The checkpoint for the block before this one.
pub fn Outlook.checkpoint(self, scoring: Scoring) -> Checkpoint {
  top = min(@start + scoring.catalog.longest_record() - 1, @top)
  later = @groups_after(top)
  Checkpoint {
    end: @start,
    top,
    candidates: copy @candidates[@bounds[later]..],
    exits: copy @exits[later * @columns..(later + 1) * @columns],
  }
}

// Works back from the checkpoint through the block that ends there.
pub fn Outlook.new(scoring: Scoring, log: [u8], block: Survey, after: Checkpoint) -> Outlook {
  var outlook = Outlook {
    start: block.start,
    end: after.end,
    top: after.top,
    exits: after.exits,
    columns: after.exits.size,
  }

  for candidate in after.candidates {
    outlook.reach(candidate.start)
    outlook.add(scoring, candidate)
  }

  for (fit, value_cost) in reverse block.records { outlook.consider(scoring, log, fit, value_cost) }
  outlook.reach(block.start - 1)
  outlook
}

// Notes that every candidate that begins after this position has been added.
fn Outlook.reach(edit self, position: Int) {
  @later_groups.grow_to(@top - position + 1, @bounds.size - 1)
}

inline fn Outlook.groups_after(self, position: Int) -> Size { @later_groups[@top - position] }

fn Outlook.consider(edit self, scoring: Scoring, log: [u8], fit: Fit, value_cost: Int) {
  Fit { start, layout } = fit
  @reach(start)
  end = start + scoring.catalog.layouts[layout].size
  rest = @least_cost(scoring, log, Place { at: end, latest_layout: layout, is_in_gap: false })
  @add(scoring, Candidate { start, layout, value_cost, total: value_cost + rest })
}

fn Outlook.add(edit self, scoring: Scoring, candidate: Candidate) {
  group = @groups_after(candidate.start)
  row = (group + 1) * @columns
  if @bounds.size == group + 1 {
    @bounds.push(@candidates.size)
    for above in row - @columns..row { @exits.push(@exits[above]) }
  }

  @candidates.push(candidate)
  @bounds[group + 1] += 1
  exit = candidate.start * scoring.catalog.gap_byte_cost + candidate.total
  for column, edit least in @exits[row..] {
    earlier = if column == @columns - 1 { none } else { column }
    least = min(least, exit + scoring.switch_cost(earlier, candidate.layout))
  }
}

// The least that the log can cost from this place on.
pub inline fn Outlook.least_cost(self, scoring: Scoring, log: [u8], from: Place) -> Int {
  if from.at == log.size { return 0 }
  var least = @gap_move(scoring, from).total
  for candidate in @candidates_at(from.at) {
    if record_move(scoring, log, from, candidate, least) is some(move) { least = move.total }
  }

  least
}

// Visits each move from this place whose total is within the budget.
pub inline fn Outlook.each_move(
  self,
  scoring: Scoring,
  log: [u8],
  from: Place,
  budget: Int,
  visit: fn(Move),
) {
  for candidate in @candidates_at(from.at) {
    if record_move(scoring, log, from, candidate, budget) is some(move) { visit(move) }
  }

  gap = @gap_move(scoring, from)
  if gap.total <= budget { visit(gap) }
}

inline fn Outlook.candidates_at(self, at: Size) -> [Candidate] {
  @candidates[@bounds[@groups_after(at)]..@bounds[@groups_after(at - 1)]]
}

inline fn Outlook.gap_move(self, scoring: Scoring, from: Place) -> Move {
  per_byte = scoring.catalog.gap_byte_cost
  opening = if from.is_in_gap { 0 } else { scoring.catalog.gap_cost }
  exit = @exits[@groups_after(from.at) * @columns + (from.latest_layout else @columns - 1)]
  Move {
    to: Place { at: from.at + 1, latest_layout: from.latest_layout, is_in_gap: true },
    cost: opening + per_byte,
    total: opening + exit - from.at * per_byte,
  }
}

// Returns none if the move's total is over the budget. That's often plain before the two records
// are compared, which is the slow part.
inline fn record_move(
  scoring: Scoring,
  log: [u8],
  from: Place,
  next: Candidate,
  budget: Int,
) -> Move? {
  var entry: Int = scoring.switch_cost(from.latest_layout, next.layout)
  if entry + next.total > budget { return none }
  if not from.is_in_gap and from.latest_layout is some(earlier) {
    entry += scoring.step_cost(log, earlier, next.layout, from.at)
    if entry + next.total > budget { return none }
  }

  end = from.at + scoring.catalog.layouts[next.layout].size
  Move {
    to: Place { at: end, latest_layout: next.layout, is_in_gap: false },
    cost: entry + next.value_cost,
    total: entry + next.total,
  }
}
