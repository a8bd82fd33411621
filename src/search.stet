// Walks a log from its start, along the cheapest way to read it.
import ./outlook { Move, Outlook, Place }
import ./scoring { Scoring }
import ./timeline { Run }

pub data Findings { cost: Int, runs: List<Run> }

// One way to read the log as far as a place, and what that has cost.
type Trail { place: Place, spent: Int }

type Walk { least_cost: Int, chosen: Trail, runs: List<Run> = [] }

pub fn search(scoring: Scoring, log: [u8]) -> Findings {
  ahead = Outlook(scoring, log)
  var walk = Walk {
    least_cost: ahead.least_cost(scoring, log, outlook.beginning),
    chosen: Trail { place: outlook.beginning, spent: 0 },
  }

  while walk.chosen.place.at < log.size { walk.advance_chosen(ahead, scoring, log) }
  if not timeline.is_sound(walk.runs, scoring.catalog.layouts, log) {
    panic("the search chose records that break a limit, or that don't cover the log")
  }

  Findings { cost: walk.chosen.spent, runs: walk.runs }
}

fn Walk.advance_chosen(edit self, ahead: Outlook, scoring: Scoring, log: [u8]) {
  from = @chosen
  var best: Move? = none
  ahead.each_move(scoring, log, from.place, @least_cost - from.spent, move => {
    if not (best is some(other) and rank(from.place, other) < rank(from.place, move)) {
      best = move
    }
  })

  move = best else panic("the cheapest way has no next move")
  @chosen = Trail { place: move.to, spent: from.spent + move.cost }
  timeline.append(edit @runs, piece(from.place, move))
}

// Orders the moves from a place: the cheapest, then the same layout again, then the other layouts
// as the catalog lists them, and then a gap.
fn rank(from: Place, move: Move) -> (Int, Int) {
  layout = piece(from, move).layout else return (move.total, Int.max_value())
  (move.total, if layout == from.latest_layout { -1 } else { layout })
}

fn piece(from: Place, move: Move) -> Run {
  layout = if move.to.is_in_gap { none } else { move.to.latest_layout }
  Run { start: from.at, end: move.to.at, layout }
}
