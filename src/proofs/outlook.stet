// What an outlook's lists hold, in terms of the recurrence in cheapest.stet.
part of outlook

// Candidates

spec fn Candidate.is_right(self, catalog: Catalog, log: [u8]) -> Bool {
  layout = catalog.layouts.get(@layout) else return false
  layout.is_kept_at(log, @start)
    and @value_cost == costs.of_values(catalog.readings, layout, log, @start)
    and @total == @value_cost + cheapest.rest(catalog, log, @start + layout.size, @layout, false)
}

// They're right, the latest comes first, and each begins from `low` to `high`.
spec fn are_candidates(
  candidates: [Candidate],
  catalog: Catalog,
  log: [u8],
  low: Int,
  high: Int,
) -> Bool {
  (every each in candidates { low <= each.start <= high and each.is_right(catalog, log) })
    and every j in 0..candidates.size {
      every i in 0..j { candidates[i].start >= candidates[j].start }
    }
}

spec fn has_candidate(candidates: [Candidate], start: Int, layout: Int) -> Bool {
  any each in candidates { each.start == start and each.layout == layout }
}

// No record that begins from `low` to `high` is missing.
spec fn has_all(candidates: [Candidate], catalog: Catalog, log: [u8], low: Int, high: Int) -> Bool {
  every start in low..=high {
    every index, layout in catalog.layouts {
      if layout.is_kept_at(log, start) { has_candidate(candidates, start, index) }
    }
  }
}

// Exits

spec fn layout_in(catalog: Catalog, column: Int) -> Int? {
  if column == catalog.layouts.size { none } else { column }
}

// The least cost of a log whose gap lasts at least from byte 0 up to `at`.
spec fn exit_from(catalog: Catalog, log: [u8], at: Int, column: Int) -> Int {
  opaque

  min(at, log.size) * catalog.gap_byte_cost
    + cheapest.rest(catalog, log, at, layout_in(catalog, column), true)
}

// The same, if the gap ends at this candidate.
spec fn Candidate.exit(self, catalog: Catalog, column: Int) -> Int {
  opaque

  @start * catalog.gap_byte_cost
    + @total
    + costs.of_switch(catalog, layout_in(catalog, column), @layout)
}

proof fn exit_is_a_choice(catalog: Catalog, log: [u8], candidate: Candidate, column: Int) {
  require candidate.is_right(catalog, log)

  spec at = candidate.start
  spec latest = layout_in(catalog, column)
  claim candidate.exit(catalog, column)
    == at * catalog.gap_byte_cost
      + cheapest.by_record(catalog, log, at, latest, true, candidate.layout)
  claim exit_from(catalog, log, at, column) <= candidate.exit(catalog, column)

  cheapest.is_least_choice(catalog, log, at, latest, true)
}

// A gap that has come as far as `at` either goes on, or ends at one of the candidates there.
proof fn exit_is_least(catalog: Catalog, log: [u8], candidates: [Candidate], at: Int, column: Int) {
  require has_all(candidates, catalog, log, at, at),
    every each in candidates { each.is_right(catalog, log) }

  spec least = exit_from(catalog, log, at, column)
  claim least == exit_from(catalog, log, at + 1, column)
    or any each in candidates { each.start == at and least == each.exit(catalog, column) }
  claim least <= exit_from(catalog, log, at + 1, column)

  if at < log.size {
    cheapest.is_least_choice(catalog, log, at, layout_in(catalog, column), true)
  }
}

// The row that begins at `first` has the exits from `at`.
spec fn is_row(exits: [Int], first: Int, catalog: Catalog, log: [u8], at: Int) -> Bool {
  0 <= first < exits.size - catalog.layouts.size and every column in 0..=catalog.layouts.size {
    exits[first + column] == exit_from(catalog, log, at, column)
  }
}

// The row has allowed for every way out of a gap from `at`, except candidates that aren't listed.
spec fn is_open_row(
  exits: [Int],
  first: Int,
  candidates: [Candidate],
  catalog: Catalog,
  log: [u8],
  at: Int,
  top: Int,
) -> Bool {
  0 <= first < exits.size - catalog.layouts.size and every column in 0..=catalog.layouts.size {
    exit_from(catalog, log, at, column)
        <= exits[first + column]
        <= exit_from(catalog, log, min(at, top) + 1, column)
      and every each in candidates {
        if each.start == at { exits[first + column] <= each.exit(catalog, column) }
      }
  }
}

// Once all the candidates at `at` are listed, the row is exact, and stays so back to the next ones.
proof fn row_closes(
  exits: [Int],
  first: Int,
  candidates: [Candidate],
  catalog: Catalog,
  log: [u8],
  at: Int,
  top: Int,
  position: Int,
) {
  require position <= at <= top + 1, is_open_row(exits, first, candidates, catalog, log, at, top)
  require are_candidates(candidates, catalog, log, at, top),
    has_all(candidates, catalog, log, position, top)
  decreases at - position
  claim is_row(exits, first, catalog, log, position)

  if position < at {
    row_closes(exits, first, candidates, catalog, log, at, top, position + 1)
  }

  if position <= top {
    prove every column in 0..=catalog.layouts.size {
      exits[first + column] == exit_from(catalog, log, position, column)
    } by {
      exit_is_least(catalog, log, candidates, position, column)
    }
  }
}

proof fn row_opens(
  exits: [Int],
  first: Int,
  candidates: [Candidate],
  catalog: Catalog,
  log: [u8],
  at: Int,
  top: Int,
) {
  require at <= top,
    is_row(exits, first, catalog, log, at + 1),
    every each in candidates { each.start > at }
  claim is_open_row(exits, first, candidates, catalog, log, at, top)

  prove every column in 0..=catalog.layouts.size {
    exit_from(catalog, log, at, column) <= exit_from(catalog, log, at + 1, column)
  } by {
    if at < log.size {
      cheapest.is_least_choice(catalog, log, at, layout_in(catalog, column), true)
    }
  }
}

// Outlooks

// The position that it has worked back to. It has every candidate that begins after this.
spec fn Outlook.reached(self) -> Int { @top + 1 - @later_groups.size }

spec fn row_start(row: Int, columns: Int) -> Int {
  opaque

  row * columns
}

// The first `count` candidates are those that begin after the position.
spec fn splits_at(candidates: [Candidate], count: Int, position: Int) -> Bool {
  count <= candidates.size
    and every i, each in candidates { (i < count) == (each.start > position) }
}

// What `later_groups` says of each position is true of the candidates and the exits.
spec fn Outlook.is_indexed(self, catalog: Catalog, log: [u8]) -> Bool {
  every back, group in @later_groups {
    group < @bounds.size
      and group <= @later_groups[@later_groups.size - 1]
      and splits_at(@candidates, @bounds[group], @top - back)
      and is_row(@exits, row_start(group, @columns), catalog, log, @top - back + 1)
  }
}

spec fn Outlook.is_right(self, catalog: Catalog, log: [u8]) -> Bool {
  last = @bounds.size - 1
  @columns == catalog.layouts.size + 1
    and @top <= log.size
    and last >= 0
    and @bounds[last] == @candidates.size
    and @exits.size == row_start(last, @columns) + @columns
    and (if @later_groups.last() is some(closed) { last <= closed + 1 } else { true })
    and are_candidates(@candidates, catalog, log, @reached(), @top)
    and has_all(@candidates, catalog, log, @reached() + 1, @top)
    and @is_indexed(catalog, log)
    and is_open_row(@exits, row_start(last, @columns), @candidates, catalog, log, @reached(), @top)
}

// Every record that begins before `end` ends by `top`.
spec fn leaves_room(catalog: Catalog, log: [u8], end: Int, top: Int) -> Bool {
  end <= top <= log.size
    and every layout in catalog.layouts { top >= min(end + layout.size - 1, log.size) }
}

// It can answer for every place in its block.
pub spec fn Outlook.is_complete(self, catalog: Catalog, log: [u8]) -> Bool {
  opaque

  claim if result {
    @start <= @end <= log.size and @is_right(catalog, log) and @reached() < @start and @end <= @top
  }

  @is_right(catalog, log)
    and @reached() == @start - 1
    and @start <= @end
    and leaves_room(catalog, log, @end, @top)
    and every each in @candidates { each.start >= @start }
}

pub spec fn Checkpoint.is_right(self, catalog: Catalog, log: [u8]) -> Bool {
  opaque

  leaves_room(catalog, log, @end, @top)
    and are_candidates(@candidates, catalog, log, @end, @top)
    and has_all(@candidates, catalog, log, @end, @top)
    and @exits.size == catalog.layouts.size + 1
    and is_row(@exits, 0, catalog, log, @top + 1)
}

pub spec fn Survey.is_right(self, catalog: Catalog, log: [u8], end: Int) -> Bool {
  opaque

  @start <= end
    and sieve.lists_fits(@records.map(record => record.0), catalog.layouts, log, @start, end)
    and every record in @records {
      catalog.layouts.get(record.0.layout) is some(layout)
        and record.1 == costs.of_values(catalog.readings, layout, log, record.0.start)
    }
}

// Moves

pub spec fn is_known(catalog: Catalog, place: Place) -> Bool {
  if place.latest_layout is some(index) { index < catalog.layouts.size } else { true }
}

spec fn Candidate.total_from(self, catalog: Catalog, log: [u8], from: Place) -> Int {
  costs.of_record(catalog, log, from.at, @layout, from.latest_layout, from.follows_gap)
    + @total
    - @value_cost
}

pub spec fn Outlook.can_answer(self, catalog: Catalog, log: [u8], from: Place) -> Bool {
  @is_right(catalog, log) and @reached() < from.at <= @top and is_known(catalog, from)
}

proof fn row_lowers(
  before: [Int],
  after: [Int],
  first: Int,
  candidates: [Candidate],
  added: Candidate,
  catalog: Catalog,
  log: [u8],
  top: Int,
) {
  require is_open_row(before, first, candidates, catalog, log, added.start, top),
    added.is_right(catalog, log),
    after.size == before.size
  require every column in 0..=catalog.layouts.size {
    after[first + column] == min(before[first + column], added.exit(catalog, column))
  }

  claim is_open_row(after, first, candidates + [added], catalog, log, added.start, top)

  prove every column in 0..=catalog.layouts.size {
    exit_from(catalog, log, added.start, column) <= added.exit(catalog, column)
  } by {
    exit_is_a_choice(catalog, log, added, column)
  }
}

// The survey's records from `done` on have been added, and none before them begins from `low` on.
proof fn later_are_listed(
  candidates: [Candidate],
  catalog: Catalog,
  log: [u8],
  block: Survey,
  end: Int,
  top: Int,
  done: Int,
  low: Int,
) {
  require block.is_right(catalog, log, end),
    has_all(candidates, catalog, log, end, top),
    0 <= done <= block.records.size
  require block.start <= low, done == 0 or block.records[done - 1].0.start < low
  require every i in done..block.records.size {
    has_candidate(candidates, block.records[i].0.start, block.records[i].0.layout)
  }

  claim has_all(candidates, catalog, log, low, top)
}

// The moves are right, and each of these candidates has one unless it's over the budget.
spec fn has_records(
  moves: [Move],
  candidates: [Candidate],
  catalog: Catalog,
  log: [u8],
  from: Place,
  budget: Int,
) -> Bool {
  (every move in moves { move.is_right(catalog, log, from) and move.total <= budget })
    and every each in candidates {
      each.total_from(catalog, log, from) > budget
        or any move in moves { move.piece(from).layout == each.layout }
    }
}

proof fn no_move_is_missed(
  moves: [Move],
  here: [Candidate],
  gap: Move,
  catalog: Catalog,
  log: [u8],
  from: Place,
  budget: Int,
) {
  require has_records(moves, here, catalog, log, from, budget),
    has_all(here, catalog, log, from.at, from.at)
  require every each in here { each.start == from.at and each.is_right(catalog, log) }
  require gap.is_right(catalog, log, from), gap.to.follows_gap, gap.total > budget or moves.has(gap)
  claim lists_moves(moves, catalog, log, from, budget)

  cheapest.is_least_choice(catalog, log, from.at, from.latest_layout, from.follows_gap)
  cheapest.through_is_a_choice(catalog, log, from, gap.piece(from))
  prove every each in here {
    each.total_from(catalog, log, from) == cheapest.by_record(
      catalog, log, from.at, from.latest_layout, from.follows_gap, each.layout,
    )
  }

  prove every move in moves {
    move.total >= cheapest.from(catalog, log, from)
      and if move.piece(from).layout is some(index) {
        move.total
          == cheapest.by_record(catalog, log, from.at, from.latest_layout, from.follows_gap, index)
      } else {
        true
      }
  } by {
    // The move is one of the choices that the least cost was taken from.
    cheapest.through_is_a_choice(catalog, log, from, move.piece(from))
  }

  prove every piece: Run {
    if ways.can_follow(catalog, log, from, piece)
        and cheapest.through(catalog, log, from, piece) <= budget {
      any move in moves { move.piece(from) == piece }
    }
  } by {
    if ways.can_follow(catalog, log, from, piece) {
      cheapest.through_is_a_choice(catalog, log, from, piece)
    }
  }
}
