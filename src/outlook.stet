// The dynamic program. It works from the end of the log toward its start, and finds the least that
// the rest can cost from each byte.
//
// Few positions can begin a record, so it keeps a cost only for those that can. A gap's cost grows
// evenly with its length, so the best way out of one is a running minimum over the same records.
//
// An outlook covers one block of the log. It's built from a small checkpoint that the next block
// left, so it can be dropped, and built again when it's needed.
part proofs/outlook

import ./catalog { Catalog }
import ./cheapest
import ./costs
import ./scoring { Scoring }
import ./sieve { Fit }
import ./timeline { Run }
import ./ways { Place }

// One record, or one byte of a gap. `total` is its cost plus the least for all that follows.
pub data Move { to: Place, cost: Int, total: Int }

pub fn Move.piece(self, from: Place) -> Run {
  Run {
    start: from.at,
    end: @to.at,
    layout: if @to.follows_gap { none } else { @to.latest_layout },
  }
}

pub spec fn Move.is_right(self, catalog: Catalog, log: [u8], from: Place) -> Bool {
  piece = @piece(from)
  ways.can_follow(catalog, log, from, piece)
    and @to == from.after(piece)
    and is_known(catalog, @to)
    and @cost == ways.piece_cost(catalog, log, from, piece)
    and @total == cheapest.through(catalog, log, from, piece)
}

// The moves are just those within the budget, and so they include the cheapest.
pub spec fn lists_moves(
  moves: [Move],
  catalog: Catalog,
  log: [u8],
  from: Place,
  budget: Int,
) -> Bool {
  least = cheapest.from(catalog, log, from)
  (every move in moves {
    move.is_right(catalog, log, from) and least <= move.total <= budget
  })
    and (least > budget or any move in moves { move.total == least })
    and every piece: Run {
      if ways.can_follow(catalog, log, from, piece)
          and cheapest.through(catalog, log, from, piece) <= budget {
        any move in moves { move.piece(from) == piece }
      }
    }
}

// A record that keeps its hard limits. `total` is the least that the log can cost from this record
// on, leaving out the switch and the steps that lead into it.
type Candidate { start: Size, layout: Size, value_cost: Int, total: Int }

// The work on a block that needs no checkpoint, so that any core can do it ahead of time.
pub type Survey { pub readonly start: Size, records: List<(Fit, Int)> }

pub fn Survey.new(scoring: Scoring, log: [u8], start: Size, end: Size) -> Survey {
  claim result.start == start
  claim if start <= end { result.is_right(scoring.catalog, log, end) }

  fits = sieve.fits_between(scoring.catalog.layouts, log, start, end)
  Survey { start, records: fits.map(fit => (fit, scoring.value_cost(log, fit.layout, fit.start))) }
}

// The candidates that begin at one position form a group. Groups are kept with the latest first.
pub type Outlook {
  pub readonly start: Size,
  pub readonly end: Size,
  top: Size,  // the last position that it knows about, which may be past `end`
  candidates: List<Candidate> = [],
  bounds: List<Size> = [0],       // group n is the candidates from `bounds[n]` to `bounds[n + 1]`
  later_groups: List<Size> = [],  // at `top - p`, how many groups begin after position p

  // Row n has the cheapest way to end a gap, using the first n groups or what lies past `top`. It
  // has a column for each layout that may come before the gap, and a last one for none. Each cost
  // is for a gap that began at byte 0, so that it doesn't change from one byte to the next.
  exits: List<Int>,
  columns: Size,
}

// All that a block needs to know about the log after it.
pub type Checkpoint {
  pub readonly end: Size,       // where the block ends
  top: Size,                    // the farthest that one of the block's records can end
  candidates: List<Candidate>,  // those that begin from `end` to `top`
  exits: List<Int>,             // the row for the candidates after those
}

pub fn last_checkpoint(scoring: Scoring, log: [u8]) -> Checkpoint {
  claim result.end == log.size and result.is_right(scoring.catalog, log)

  catalog = scoring.catalog
  exits = List.filled(catalog.layouts.size + 1, log.size * catalog.gap_byte_cost)
  Checkpoint { end: log.size, top: log.size, candidates: [], exits }
}

// The checkpoint for the block before this one.
pub fn Outlook.checkpoint(self, scoring: Scoring, log: ProofOnly<List<u8>>) -> Checkpoint {
  proved require @is_complete(scoring.catalog, log)
  claim result.end == @start and result.is_right(scoring.catalog, log)

  top = min(@start + scoring.catalog.longest_record() - 1, @top)
  later = @groups_after(top)
  Checkpoint {
    end: @start,
    top,
    candidates: copy @candidates[@bounds[later]..],
    exits: copy @exits[later * @columns..(later + 1) * @columns],
  }
}

// Works back from the checkpoint through the block that ends there.
pub fn Outlook.new(scoring: Scoring, log: [u8], block: Survey, after: Checkpoint) -> Outlook {
  spec catalog = scoring.catalog
  proved require after.is_right(catalog, log), block.is_right(catalog, log, after.end)
  claim result.start == block.start and result.end == after.end and result.is_complete(catalog, log)

  var outlook = Outlook {
    start: block.start,
    end: after.end,
    top: after.top,
    exits: after.exits,
    columns: after.exits.size,
  }

  for at, candidate in after.candidates {
    invariant outlook.is_right(catalog, log) and outlook.candidates == after.candidates[..at]
    invariant outlook.reached()
      == if at == 0 { after.top + 1 } else { after.candidates[at - 1].start }

    outlook.reach(candidate.start, proof_only(catalog), proof_only(log))
    outlook.add(scoring, candidate, proof_only(log))
  }

  for at, (fit, value_cost) in reverse block.records {
    invariant outlook.reached()
      >= if at == block.records.size { after.end } else { block.records[at].0.start }

    // Each record that's done is a candidate, so the next one sees everything that can follow it.
    invariant every i in at..block.records.size {
      has_candidate(outlook.candidates, block.records[i].0.start, block.records[i].0.layout)
    }

    proof later_are_listed(
      outlook.candidates,
      catalog,
      log,
      block,
      after.end,
      after.top,
      at + 1,
      fit.start + 1,
    )
    outlook.consider(scoring, log, fit, value_cost)
  }

  proof later_are_listed(
    outlook.candidates,
    catalog,
    log,
    block,
    after.end,
    after.top,
    0,
    block.start,
  )
  outlook.reach(block.start - 1, proof_only(catalog), proof_only(log))
  outlook
}

// Notes that every candidate that begins after this position has been added.
fn Outlook.reach(edit self, position: Int, catalog: ProofOnly<Catalog>, log: ProofOnly<List<u8>>) {
  proved require @is_right(catalog, log), position <= @reached(), position <= @top
  proved require has_all(@candidates, catalog, log, position + 1, @top)
  claim @is_right(catalog, log) and @reached() == position

  spec first = row_start(@bounds.size - 1, @columns)
  prove every at in position + 1..=@reached() { is_row(@exits, first, catalog, log, at) } by {
    row_closes(@exits, first, @candidates, catalog, log, @reached(), @top, at)
  }

  proof if position < @reached() {
    row_opens(@exits, first, @candidates, catalog, log, position, @top)
  }

  @later_groups.grow_to(@top - position + 1, @bounds.size - 1)
}

inline fn Outlook.groups_after(self, position: Int) -> Size { @later_groups[@top - position] }

fn Outlook.consider(edit self, scoring: Scoring, log: [u8], fit: Fit, value_cost: Int) {
  spec catalog = scoring.catalog
  proved require @is_right(catalog, log), fit.start <= @reached()
  proved require has_all(@candidates, catalog, log, fit.start + 1, @top)
  proved require catalog.layouts.get(fit.layout) is some(layout)
    and layout.is_kept_at(log, fit.start)
    and fit.start + layout.size <= @top
    and value_cost == costs.of_values(catalog.readings, layout, log, fit.start)
  claim @is_right(catalog, log) and @reached() == fit.start
  claim (old @candidates).is_prefix_of(@candidates)
    and has_candidate(@candidates, fit.start, fit.layout)

  Fit { start, layout } = fit
  @reach(start, proof_only(catalog), proof_only(log))
  end = start + scoring.catalog.layouts[layout].size
  rest = @least_cost(scoring, log, Place { at: end, latest_layout: layout, follows_gap: false })
  @add(scoring, Candidate { start, layout, value_cost, total: value_cost + rest }, proof_only(log))
}

fn Outlook.add(edit self, scoring: Scoring, candidate: Candidate, log: ProofOnly<List<u8>>) {
  spec catalog = scoring.catalog
  proved require @is_right(catalog, log),
    candidate.is_right(catalog, log),
    candidate.start == @reached()
  claim @is_right(catalog, log) and @candidates == old @candidates + [candidate]

  group = @groups_after(candidate.start)
  row = (group + 1) * @columns
  if @bounds.size == group + 1 {
    @bounds.push(@candidates.size)
    for above in row - @columns..row {
      invariant @exits == old @exits + (old @exits)[row - @columns..above]

      @exits.push(@exits[above])
    }
  }

  @candidates.push(candidate)
  @bounds[group + 1] += 1
  exit = candidate.start * scoring.catalog.gap_byte_cost + candidate.total
  spec opened = @exits
  prove row == row_start(group + 1, @columns) and row == row_start(group, @columns) + @columns
  for column, edit least in @exits[row..] {
    earlier = if column == @columns - 1 { none } else { column }
    least = min(least, exit + scoring.switch_cost(earlier, candidate.layout))
  }

  proof row_lowers(opened, @exits, row, old @candidates, candidate, catalog, log, @top)
  prove every earlier in @later_groups { row_start(earlier, @columns) + @columns <= row }
}

// The least that the log can cost from this place on.
pub inline fn Outlook.least_cost(self, scoring: Scoring, log: [u8], from: Place) -> Int {
  spec catalog = scoring.catalog
  proved require @can_answer(catalog, log, from)
  claim result == cheapest.from(catalog, log, from)

  if from.at == log.size { return 0 }
  proof cheapest.is_least_choice(catalog, log, from.at, from.latest_layout, from.follows_gap)
  var least = @gap_move(scoring, from, proof_only(log)).total
  here = @candidates_at(from.at, proof_only(catalog), proof_only(log))
  prove every each in here {
    each.total_from(catalog, log, from) == cheapest.by_record(
      catalog, log, from.at, from.latest_layout, from.follows_gap, each.layout,
    )
  }

  for at, candidate in here {
    invariant cheapest.from(catalog, log, from)
      <= least
      <= cheapest.by_gap(catalog, log, from.at, from.latest_layout, from.follows_gap)
    invariant every i in 0..at { least <= here[i].total_from(catalog, log, from) }

    if record_move(scoring, log, from, candidate, least) is some(move) { least = move.total }
  }

  least
}

// Replaces `moves` with those from this place whose totals are within the budget.
pub inline fn Outlook.list_moves(
  self,
  scoring: Scoring,
  log: [u8],
  from: Place,
  budget: Int,
  edit moves: List<Move>,
) {
  spec catalog = scoring.catalog
  claim if @can_answer(catalog, log, from) and from.at < log.size {
    lists_moves(moves, catalog, log, from, budget)
  }

  moves.clear()
  here = @candidates_at(from.at, proof_only(catalog), proof_only(log))
  spec is_known_here = @can_answer(catalog, log, from) and from.at < log.size
  for at, candidate in here {
    // Each candidate so far that's within the budget has its move.
    invariant if is_known_here { has_records(moves, here[..at], catalog, log, from, budget) }

    if record_move(scoring, log, from, candidate, budget) is some(move) { moves.push(move) }
  }

  gap = @gap_move(scoring, from, proof_only(log))
  if gap.total <= budget { moves.push(gap) }
  proof if is_known_here {
    no_move_is_missed(moves, here, gap, catalog, log, from, budget)
  }
}

inline fn Outlook.candidates_at(
  self,
  at: Size,
  catalog: ProofOnly<Catalog>,
  log: ProofOnly<List<u8>>,
) -> [Candidate] {
  claim if @is_right(catalog, log) and @reached() < at <= @top {
    has_all(result, catalog, log, at, at)
      and every each in result { each.start == at and each.is_right(catalog, log) }
  }

  @candidates[@bounds[@groups_after(at)]..@bounds[@groups_after(at - 1)]]
}

inline fn Outlook.gap_move(self, scoring: Scoring, from: Place, log: ProofOnly<List<u8>>) -> Move {
  spec catalog = scoring.catalog
  claim if @can_answer(catalog, log, from) and from.at < log.size {
    result.is_right(catalog, log, from)
      and result.to.follows_gap
      and result.total
        == cheapest.by_gap(catalog, log, from.at, from.latest_layout, from.follows_gap)
  }

  per_byte = scoring.catalog.gap_byte_cost
  opening = if from.follows_gap { 0 } else { scoring.catalog.gap_cost }
  exit = @exits[@groups_after(from.at) * @columns + (from.latest_layout else @columns - 1)]
  Move {
    to: Place { at: from.at + 1, latest_layout: from.latest_layout, follows_gap: true },
    cost: opening + per_byte,
    total: opening + exit - from.at * per_byte,
  }
}

// Returns none if the move's total is over the budget. That's often plain before the two records
// are compared, which is the slow part.
inline fn record_move(
  scoring: Scoring,
  log: [u8],
  from: Place,
  next: Candidate,
  budget: Int,
) -> Move? {
  spec catalog = scoring.catalog
  spec total = next.total_from(catalog, log, from)
  claim if next.is_right(catalog, log) and next.start == from.at {
    if result is some(move) {
      move.is_right(catalog, log, from)
        and move.piece(from).layout == next.layout
        and move.total == total
        and total <= budget
    } else {
      total > budget
    }
  }

  var entry: Int = scoring.switch_cost(from.latest_layout, next.layout)
  if entry + next.total > budget { return none }
  if not from.follows_gap and from.latest_layout is some(earlier) {
    entry += scoring.step_cost(log, earlier, next.layout, from.at)
    if entry + next.total > budget { return none }
  }

  end = from.at + scoring.catalog.layouts[next.layout].size
  Move {
    to: Place { at: end, latest_layout: next.layout, follows_gap: false },
    cost: entry + next.value_cost,
    total: entry + next.total,
  }
}
