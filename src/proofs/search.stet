// What the two passes have done so far.
part of search

// The blocks are right, and lie end to end from `start` to the end of the log.
spec fn are_blocks(blocks: [Block], catalog: Catalog, log: [u8], start: Int) -> Bool {
  (every block in blocks {
    block.start <= block.after.end and block.after.is_right(catalog, log)
  })
    and start == start_of(blocks, 0, log)
    and every i, block in blocks { block.after.end == start_of(blocks, i + 1, log) }
}

spec fn start_of(blocks: [Block], index: Int, log: [u8]) -> Int {
  if 0 <= index < blocks.size { blocks[index].start } else { log.size }
}

// The first pass has made these blocks, latest first, and the earliest one has this outlook.
spec fn has_worked_back(
  blocks: [Block],
  earliest: Outlook,
  catalog: Catalog,
  log: [u8],
  starts: [Int],
) -> Bool {
  earliest.is_complete(catalog, log)
    and blocks.size <= starts.size
    and earliest.start == start_of(blocks, blocks.size - 1, log)
    and every i, block in blocks {
      block.start == starts[i]
        and block.start <= block.after.end
        and block.after.end == start_of(blocks, i - 1, log)
        and block.after.is_right(catalog, log)
    }
}

// The blocks' starts count down to 0, and each block ends at the start before its own.
spec fn count_down(starts: [Int], block_size: Int, size: Int) -> Bool {
  (if starts.last() is some(last) { last == 0 } else { size == 0 }) and every i, start in starts {
    0 <= start <= size
      and min(start + block_size, size) == if i == 0 { size } else { starts[i - 1] }
  }
}

// The runs are the chosen trail's pieces, and it can still finish at the least cost.
spec fn Walk.is_cheapest(self, catalog: Catalog, log: [u8]) -> Bool {
  pieces = timeline.pieces(@runs, catalog.layouts)
  ways.begins_way(catalog, log, pieces)
    and ways.place_after(pieces) == @chosen.place
    and ways.cost(catalog, log, pieces) == @chosen.spent
    and @least_cost == cheapest.from(catalog, log, ways.beginning)
    and @least_cost == @chosen.spent + cheapest.from(catalog, log, @chosen.place)
    and timeline.are_joined(@runs)
    and @chosen.place.at <= log.size
    and outlook.is_known(catalog, @chosen.place)
    and if @runs.last() is some(last) {
      last.start < last.end and last.end == @chosen.place.at
    } else {
      true
    }
}

// The rivals

// The least that the whole log can cost, if it's read this way so far.
spec fn Trail.total(self, catalog: Catalog, log: [u8]) -> Int {
  @spent + cheapest.from(catalog, log, @place)
}

spec fn Trail.stands_for(self, other: Trail) -> Bool {
  @place == other.place and @spent <= other.spent
}

proof fn first_is_reached(trails: [Trail]) {
  require is_heap(trails, is_before)
  claim every each in trails { trails[0].place.at <= each.place.at }
}

spec fn Walk.first_position(self) -> Int {
  if @rivals.items().first() is some(rival) {
    min(rival.place.at, @chosen.place.at)
  } else {
    @chosen.place.at
  }
}

// No trail stands before `at`, and no stretch begins after it.
spec fn Walk.is_in_order(self, catalog: Catalog, log: [u8], at: Int) -> Bool {
  at <= @chosen.place.at
    and is_heap(@rivals.items(), is_before)
    and ambiguity.are_in_order(@ambiguous, at)
    and every rival in @rivals.items() {
      at <= rival.place.at
        and outlook.is_known(catalog, rival.place)
        and @least_cost <= rival.total(catalog, log)
    }
}

// The moves that have been made

// A piece that a trail has taken, and where that left it.
spec data MadeMove { piece: Run, to: Trail }

spec fn Walk.has_noted(self, catalog: Catalog, piece: Run, extra_cost: Int) -> Bool {
  timeline.pieces(@runs, catalog.layouts).has(piece)
    or ambiguity.discloses(@ambiguous, piece, extra_cost)
}

spec fn Walk.notes(self, catalog: Catalog, log: [u8], made: MadeMove) -> Bool {
  @has_noted(catalog, made.piece, made.to.total(catalog, log) - @least_cost)
}

// The piece of each move that has been made is chosen or disclosed.
spec fn Walk.notes_moves(self, catalog: Catalog, log: [u8]) -> Bool {
  (every made in @made_moves { @notes(catalog, log, made) })
    and if @last_piece is some(piece) {
      timeline.pieces(@runs, catalog.layouts).has(piece)
    } else {
      true
    }
}

// The trail is waiting, or one that's as good has moved on.
spec fn Walk.tracks(self, trail: Trail) -> Bool {
  trail == @chosen
    or @rivals.items().has(trail)
    or any other in @moved_on { other.stands_for(trail) }
}

// No trail has been lost.
spec fn Walk.tracks_moves(self, catalog: Catalog, log: [u8]) -> Bool {
  @tracks(Trail { place: ways.beginning, spent: 0 })
    and (every made in @made_moves { @tracks(made.to) })
    and (@last_place is none or any other in @moved_on {
      other.place == @last_place and other.total(catalog, log) == @least_cost
    })
}

spec fn has_taken(
  made_moves: [MadeMove],
  catalog: Catalog,
  log: [u8],
  from: Trail,
  piece: Run,
) -> Bool {
  any made in made_moves {
    made.piece == piece
      and made.to.place == from.place.after(piece)
      and made.to.spent == from.spent + ways.piece_cost(catalog, log, from.place, piece)
  }
}

// The trail has taken each piece that's within the budget, apart from those that are left in
// `moves`.
spec fn is_done(
  made_moves: [MadeMove],
  moves: [Move],
  catalog: Catalog,
  log: [u8],
  from: Trail,
  budget: Int,
) -> Bool {
  every piece: Run {
    if ways.can_follow(catalog, log, from.place, piece)
        and from.spent + cheapest.through(catalog, log, from.place, piece) <= budget {
      has_taken(made_moves, catalog, log, from, piece)
        or any move in moves { move.piece(from.place) == piece }
    }
  }
}

spec fn are_done(
  trails: [Trail],
  made_moves: [MadeMove],
  catalog: Catalog,
  log: [u8],
  budget: Int,
) -> Bool {
  opaque

  every trail in trails { is_done(made_moves, [], catalog, log, trail, budget) }
}

// The whole walk

spec fn Walk.is_consistent(self, catalog: Catalog, log: [u8], at: Int) -> Bool {
  @is_cheapest(catalog, log)
    and @is_in_order(catalog, log, at)
    and @notes_moves(catalog, log)
    and @tracks_moves(catalog, log)
}

// Every trail that stood before `at` has moved on.
spec fn Walk.has_reached(self, catalog: Catalog, log: [u8], at: Int) -> Bool {
  @is_consistent(catalog, log, at) and are_done(@moved_on, @made_moves, catalog, log, @budget)
}

spec fn Walk.can_make(self, catalog: Catalog, log: [u8], from: Trail, move: Move) -> Bool {
  move.is_right(catalog, log, from.place) and @least_cost <= from.spent + move.total
}

// The same, except that the latest trail to move on has yet to make what's in `moves`.
spec fn Walk.is_leaving(self, catalog: Catalog, log: [u8], from: Trail) -> Bool {
  @is_consistent(catalog, log, from.place.at)
    and @moved_on.last() == from
    and are_done(@moved_on[..@moved_on.size - 1], @made_moves, catalog, log, @budget)
    and is_done(@made_moves, @moves, catalog, log, from, @budget)
    and every move in @moves { @can_make(catalog, log, from, move) }
}

// A finished walk has gone along any way that's within the budget, by trails that spent no more.
proof fn has_followed(walk: Walk, catalog: Catalog, log: [u8], pieces: [Run]) {
  spec place = ways.place_after(pieces)
  spec spent = ways.cost(catalog, log, pieces)
  spec total = spent + cheapest.from(catalog, log, place)

  require walk.has_reached(catalog, log, log.size),
    ways.begins_way(catalog, log, pieces),
    total <= walk.budget

  claim place.at >= log.size
    or any trail in walk.moved_on { trail.place == place and trail.spent <= spent }
  claim every piece in pieces { walk.has_noted(catalog, piece, total - walk.least_cost) }

  if pieces.last() is some(last) {
    spec others = pieces[..pieces.size - 1]
    spec before = ways.place_after(others)
    cheapest.through_is_a_choice(catalog, log, before, last)
    has_followed(walk, catalog, log, others)
    prove any made in walk.made_moves {
      made.piece == last and made.to.place == place and made.to.spent <= spent
    }

    prove walk.has_noted(catalog, last, total - walk.least_cost)
  }
}
