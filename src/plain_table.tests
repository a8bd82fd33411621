// A plain search for logs that are too long to try every way. It fills a table with a row for every
// byte, once from each end, and has no sieve, blocks, budget or heap.
import ./ambiguity { Rival }
import ./catalog { Catalog }
import ./plain { Piece }
import ./search { Findings }

// What the next piece's cost depends on.
data State { at: Int, latest_layout: Size?, follows_gap: Bool }
data Edge { from: State, to: State, piece: Piece, cost: Int }

const start = State { at: 0, latest_layout: none, follows_gap: false }

pub fn findings(catalog: Catalog, log: [u8], margin: Int) -> Findings {
  (edges, spent) = reach_forward(catalog, log)
  var rest = Map<State, Int>()
  for state, _ in spent {
    if state.at == log.size { rest[state] = 0 }
  }

  for edge in reverse edges { lower(edit rest, edge.from, edge.cost + rest[edge.to]) }

  // The edges from a state are in order of preference, so the first one that's cheapest is taken.
  var way = List<Piece>(), state = start
  for edge in edges {
    if edge.from == state and edge.cost + rest[edge.to] == rest[state] {
      way.push(edge.piece)
      state = edge.to
    }
  }

  chosen = Set.of(way)
  var rivals_at = List.filled(log.size, List<Rival>())
  for edge in edges {
    extra_cost = spent[edge.from] + edge.cost + rest[edge.to] - rest[start]
    if extra_cost > margin or chosen.has(edge.piece) { continue }
    for at in edge.piece.start..edge.piece.end {
      rivals_at[at].push(Rival { layout: edge.piece.layout, extra_cost })
    }
  }

  Findings {
    cost: rest[start],
    runs: plain.runs(way),
    ambiguous: plain.stretches(catalog, rivals_at),
  }
}

// Lists the edges in order of position, and the least that it costs to reach each state.
fn reach_forward(catalog: Catalog, log: [u8]) -> (List<Edge>, Map<State, Int>) {
  var edges = List<Edge>(), spent = Map.of_pairs([(start, 0)])
  for at in 0..log.size {
    pieces = plain.pieces_at(catalog, log, at)
    for latest_layout in plain.labels(catalog) {
      for follows_gap in [false, true] {
        from = State { at, latest_layout, follows_gap }
        so_far = spent.get(from) else continue
        for piece in pieces.sorted_by(piece => plain.preference(catalog, latest_layout, piece)) {
          edge = edge_from(catalog, log, from, piece)
          lower(edit spent, edge.to, so_far + edge.cost)
          edges.push(edge)
        }
      }
    }
  }

  (edges, spent)
}

// A piece costs what it adds to the shortest way that ends in this state.
fn edge_from(catalog: Catalog, log: [u8], from: State, piece: Piece) -> Edge {
  var before = List<Piece>()
  if from.latest_layout is some(layout) {
    size = catalog.layouts[layout].size
    end = if from.follows_gap { size } else { from.at }
    before.push(Piece { start: end - size, end, layout })
  }

  if from.follows_gap {
    before.push(Piece { start: from.at - 1, end: from.at, layout: none })
  }

  latest_layout = piece.layout else from.latest_layout
  to = State { at: piece.end, latest_layout, follows_gap: piece.layout is none }
  cost = plain.cost(catalog, log, before + [piece]) - plain.cost(catalog, log, before)
  Edge { from, to, piece, cost }
}

fn lower(edit least: Map<State, Int>, state: State, cost: Int) {
  least[state] = min(cost, least.get(state) else cost)
}
