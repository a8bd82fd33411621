// Walks a log from its start, along the cheapest way to read it, and along every rival way that
// costs at most a margin more. The outlook says exactly what each move leads to, so the walk never
// follows one in vain.
part proofs/search

import parallel
import ./ambiguity { Stretch }
import ./catalog { Catalog }
import ./cheapest
import ./outlook { Checkpoint, Move, Outlook, Survey }
import ./scoring { Scoring }
import ./timeline { Run }
import ./verdicts
import ./ways { Place }

const min_block_size = 1 << 14
const batch_size = 16  // how many blocks are shared among the cores at a time

pub type Margin = Int where 0 <= it <= 1_000_000_000_000

pub data Findings { cost: Int, runs: List<Run>, ambiguous: List<Stretch> }

type Block { start: Size, after: Checkpoint }

// One way to read the log as far as a place, and what that has cost.
type Trail { place: Place, spent: Int }

// The chosen trail goes first, and each rival moves on once the chosen one has passed it. So the
// last chosen piece is always the one that covers the byte where a rival stands.
type Walk {
  least_cost: Int,
  budget: Int,
  chosen: Trail,
  last_piece: Run? = none,
  last_place: Place? = none,  // where that piece began
  rivals: Heap<Trail> = Heap(),
  moves: List<Move> = [],  // scratch space
  runs: List<Run> = [],
  ambiguous: List<Stretch> = [],
  moved_on: ProofOnly<List<Trail>> = proof_only([]),  // the trails whose moves have been listed
  made_moves: ProofOnly<List<MadeMove>> = proof_only([]),
}

// The runs cover the log exactly once and keep their hard limits, and both lists are in order.
pub spec fn Findings.are_sound(self, catalog: Catalog, log: [u8]) -> Bool {
  timeline.is_exact_cover(@runs, log.size)
    and (every run in @runs { timeline.keeps_limits(run, catalog.layouts, log) })
    and timeline.are_in_order(@runs)
    and ambiguity.are_in_order(@ambiguous, log.size)
}

// The runs are a way to read the log, its cost is the one that's reported, and no way costs less.
pub spec fn Findings.are_cheapest(self, catalog: Catalog, log: [u8]) -> Bool {
  chosen = timeline.pieces(@runs, catalog.layouts)
  ways.is_way(catalog, log, chosen)
    and ways.cost(catalog, log, chosen) == @cost
    and every way: List<Run> {
      if ways.is_way(catalog, log, way) { @cost <= ways.cost(catalog, log, way) }
    }
}

// If a way costs at most the margin more than the chosen one, then each of its pieces is either
// chosen too, or disclosed at no more than what that way adds.
pub spec fn Findings.disclose_rivals(self, catalog: Catalog, log: [u8], margin: Int) -> Bool {
  chosen = timeline.pieces(@runs, catalog.layouts)
  every way: List<Run> {
    if ways.is_way(catalog, log, way) and ways.cost(catalog, log, way) <= @cost + margin {
      every piece in way {
        chosen.has(piece)
          or ambiguity.discloses(@ambiguous, piece, ways.cost(catalog, log, way) - @cost)
      }
    }
  }
}

pub fn search(scoring: Scoring, log: [u8], margin: Margin) -> Findings {
  claim result.are_cheapest(scoring.catalog, log)
  claim result.disclose_rivals(scoring.catalog, log, margin)
  claim result.are_sound(scoring.catalog, log)

  // The segments, which become the CSV's rows, cover the log once and keep their limits too.
  spec segments = timeline.segments(result.runs, scoring.catalog.layouts)
  claim timeline.is_exact_cover(segments, log.size)
  claim every each in segments {
    timeline.is_gap_or_record(each, scoring.catalog.layouts, log)
  }

  // No gap is shown in two parts, and what the rows are charged adds up to the whole cost.
  claim timeline.are_joined(result.runs)
  claim result.cost == verdicts.total_charge(scoring.catalog, log, result)

  // At this size, all the checkpoints take about as much memory as one block's outlook. A whole
  // batch of outlooks is held at once, so they take most of the memory.
  balanced = log.size.isqrt() * scoring.catalog.longest_record().isqrt()
  findings = search_in_blocks(scoring, log, margin, max(balanced, min_block_size))
  if not timeline.is_sound(findings.runs, scoring.catalog.layouts, log) {
    panic("the search chose records that break a limit, or that don't cover the log")
  }

  proof timeline.segments_are_sound(findings.runs, scoring.catalog.layouts, log)
  proof verdicts.charges_add_up(scoring.catalog, log, findings.runs, findings.ambiguous)
  findings
}

fn search_in_blocks(scoring: Scoring, log: [u8], margin: Margin, block_size: Size) -> Findings {
  spec catalog = scoring.catalog
  claim result.are_cheapest(catalog, log) and result.disclose_rivals(catalog, log, margin)
  claim ambiguity.are_in_order(result.ambiguous, log.size) and timeline.are_joined(result.runs)

  (blocks, least_cost) = work_backward(scoring, log, block_size)
  chosen = Trail { place: ways.beginning, spent: 0 }
  var walk = Walk { least_cost, budget: least_cost + margin, chosen }
  spec var done = 0
  for batch in blocks.chunks(batch_size) {
    invariant 0 <= done <= blocks.size
      and _rest.remaining() == blocks[done..].chunks(batch_size).remaining()
    invariant walk.has_reached(catalog, log, start_of(blocks, done, log))

    prove batch == blocks[done..min(done + batch_size, blocks.size)]
    outlooks = parallel.map(batch, block => {
      Outlook(scoring, log, Survey(scoring, log, block.start, block.after.end), block.after)
    })

    for at, ahead in outlooks {
      invariant walk.has_reached(catalog, log, start_of(blocks, done + at, log))

      walk.cross(ahead, scoring, log)
    }

    spec done += batch.size
  }

  prove every way: List<Run> {
    if ways.is_way(catalog, log, way) { walk.least_cost <= ways.cost(catalog, log, way) }
  } by {
    if ways.is_way(catalog, log, way) { cheapest.is_lower_bound(catalog, log, way) }
  }

  prove every way: List<Run> {
    if ways.is_way(catalog, log, way) and ways.cost(catalog, log, way) <= walk.budget {
      every piece in way {
        walk.has_noted(catalog, piece, ways.cost(catalog, log, way) - walk.least_cost)
      }
    }
  } by {
    if ways.is_way(catalog, log, way) and ways.cost(catalog, log, way) <= walk.budget {
      has_followed(walk, catalog, log, way)
    }
  }

  Findings { cost: walk.chosen.spent, runs: walk.runs, ambiguous: walk.ambiguous }
}

// The first pass keeps only a checkpoint for each block, and the least cost of the whole log.
fn work_backward(scoring: Scoring, log: [u8], block_size: Size) -> (List<Block>, Int) {
  spec catalog = scoring.catalog
  require block_size > 0
  claim are_blocks(result.0, catalog, log, 0)
    and result.1 == cheapest.from(catalog, log, ways.beginning)

  nothing = Survey(scoring, log, log.size, log.size)
  var earliest = Outlook(scoring, log, nothing, outlook.last_checkpoint(scoring, log))
  var blocks = List<Block>()
  starts = List.filled_by(log.size.ceil_div(block_size), index => index * block_size).reversed()
  prove count_down(starts, block_size, log.size)
  for batch in starts.chunks(batch_size) {
    invariant has_worked_back(blocks, earliest, catalog, log, starts)
    invariant _rest.remaining() == starts[blocks.size..].chunks(batch_size).remaining()

    spec done = blocks.size
    prove batch == starts[done..min(done + batch_size, starts.size)]
    surveys = parallel.map(batch, start => {
      Survey(scoring, log, start, min(start + block_size, log.size))
    })

    for at, survey in surveys {
      invariant has_worked_back(blocks, earliest, catalog, log, starts) and blocks.size == done + at

      after = earliest.checkpoint(scoring, proof_only(log))
      earliest = Outlook(scoring, log, survey, after)
      blocks.push(Block { start: survey.start, after })
    }
  }

  blocks.reverse()
  (blocks, earliest.least_cost(scoring, log, ways.beginning))
}

// Moves on every trail that stands in the outlook's block.
fn Walk.cross(edit self, ahead: Outlook, scoring: Scoring, log: [u8]) {
  spec catalog = scoring.catalog
  proved require ahead.is_complete(catalog, log), @has_reached(catalog, log, ahead.start)
  claim @has_reached(catalog, log, ahead.end)

  spec var at = ahead.start
  loop {
    invariant @has_reached(catalog, log, at) and ahead.start <= at <= ahead.end

    spec at = min(@first_position(), ahead.end)
    proof first_is_reached(@rivals.items())
    if @rivals.peek() is some(rival) and rival.place.at < min(@chosen.place.at, ahead.end) {
      @advance_rival(ahead, scoring, log)
    } else if @chosen.place.at < ahead.end {
      @advance_chosen(ahead, scoring, log)
    } else {
      return
    }
  }
}

fn Walk.advance_chosen(edit self, ahead: Outlook, scoring: Scoring, log: [u8]) {
  spec catalog = scoring.catalog
  spec at = old @chosen.place.at
  proved require ahead.is_complete(catalog, log), ahead.start <= at < ahead.end
  proved require @has_reached(catalog, log, at)
  claim @has_reached(catalog, log, at)

  from = @chosen
  ahead.list_moves(scoring, log, from.place, @budget - from.spent, edit @moves)
  best = @moves.find_min_by(move => rank(from.place, move)) else panic("no move is within budget")
  move = @moves.swap_remove(best)
  chosen_piece = move.piece(from.place)
  prove move.is_right(catalog, log, from.place)
    and move.total == cheapest.from(catalog, log, from.place)
  proof unfold ways.can_follow(catalog, log, from.place, chosen_piece)
  timeline.append(edit @runs, chosen_piece)
  @chosen = Trail { place: move.to, spent: from.spent + move.cost }
  @last_piece = chosen_piece
  @last_place = from.place
  @moved_on = proof_only(@moved_on + [from])
  @made_moves = proof_only(@made_moves + [MadeMove { piece: chosen_piece, to: @chosen }])
  prove @is_cheapest(catalog, log)
  prove @notes_moves(catalog, log)
  prove @tracks_moves(catalog, log)
  prove has_taken(@made_moves, catalog, log, from, chosen_piece)
  @follow_all(from, proof_only(catalog), proof_only(log))
}

fn Walk.advance_rival(edit self, ahead: Outlook, scoring: Scoring, log: [u8]) {
  spec catalog = scoring.catalog
  spec at = (old self).first_position()
  proved require ahead.is_complete(catalog, log), ahead.start <= at < ahead.end
  proved require @has_reached(catalog, log, at), at < @chosen.place.at
  claim @has_reached(catalog, log, at)

  from = @rivals.pop(is_before) else panic("there's no rival")

  // Trails that meet have the same future, so only the cheapest goes on. That's the chosen one, if
  // it came this way.
  while @rivals.peek() is some(next) and next.place == from.place {
    invariant is_heap(@rivals.items(), is_before)

    // `from` is the cheapest trail at its place, so it stands for any that's dropped.
    invariant every each in @rivals.items() { not is_before(each, from) }
    invariant every each in (old @rivals).items() {
      @rivals.items().has(each) or from.stands_for(each)
    }

    @rivals.pop(is_before)
  }

  prove @is_in_order(catalog, log, at)
  if from.place == @last_place { return }
  @moved_on = proof_only(@moved_on + [from])
  prove @tracks_moves(catalog, log)
  ahead.list_moves(scoring, log, from.place, @budget - from.spent, edit @moves)
  prove is_done(@made_moves, @moves, catalog, log, from, @budget)
  @follow_all(from, proof_only(catalog), proof_only(log))
}

fn Walk.follow_all(edit self, from: Trail, catalog: ProofOnly<Catalog>, log: ProofOnly<List<u8>>) {
  proved require @is_leaving(catalog, log, from)
  claim @has_reached(catalog, log, from.place.at)

  while @moves.last() is some(move) {
    invariant @is_leaving(catalog, log, from)

    @follow(from, move, catalog, log)
    @moves.pop()
  }
}

// Makes a move that's within the budget, but isn't the chosen trail's.
fn Walk.follow(
  edit self,
  from: Trail,
  move: Move,
  catalog: ProofOnly<Catalog>,
  log: ProofOnly<List<u8>>,
) {
  proved require @is_consistent(catalog, log, from.place.at), @can_make(catalog, log, from, move)
  claim @is_consistent(catalog, log, from.place.at)
  claim (old @made_moves).is_prefix_of(@made_moves)
    and has_taken(@made_moves, catalog, log, from, move.piece(from.place))

  rival_piece = move.piece(from.place)
  if rival_piece != @last_piece {
    ambiguity.add_rival(edit @ambiguous, rival_piece, from.spent + move.total - @least_cost)
  }

  to = Trail { place: move.to, spent: from.spent + move.cost }
  @rivals.push(to, is_before)
  @made_moves = proof_only(@made_moves + [MadeMove { piece: rival_piece, to }])
}

// Trails come in order of position. Those at one place come together, with the cheapest first.
fn is_before(a: Trail, b: Trail) -> Bool {
  (a.place.at, a.place.latest_layout else -1, a.place.follows_gap, a.spent)
    < (b.place.at, b.place.latest_layout else -1, b.place.follows_gap, b.spent)
}

// Orders the moves from a place: the cheapest, then the same layout again, then the other layouts
// as the catalog lists them, and then a gap.
fn rank(from: Place, move: Move) -> (Int, Int) {
  layout = move.piece(from).layout else return (move.total, Int.max_value())
  (move.total, if layout == from.latest_layout { -1 } else { layout })
}
