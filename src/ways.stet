// The ways to read a log, and what each one costs. A way is a list of pieces, and a piece is one
// record or one byte of a gap.
import ./catalog { Catalog }
import ./costs
import ./timeline { Run }

// All that the cost of the rest of the log depends on. It follows a gap if the byte before it is in
// one. Otherwise the latest record, if there has been one, ends here.
pub data Place { at: Size, latest_layout: Size?, follows_gap: Bool }

pub const beginning = Place { at: 0, latest_layout: none, follows_gap: false }

pub spec fn is_way(catalog: Catalog, log: [u8], pieces: [Run]) -> Bool {
  begins_way(catalog, log, pieces) and place_after(pieces).at == log.size
}

// The first piece is at byte 0, and each other one begins where the one before it ends.
pub spec fn begins_way(catalog: Catalog, log: [u8], pieces: [Run]) -> Bool {
  last = pieces.last() else return true
  others = pieces[..pieces.size - 1]
  begins_way(catalog, log, others) and can_follow(catalog, log, place_after(others), last)
}

pub spec fn can_follow(catalog: Catalog, log: [u8], from: Place, piece: Run) -> Bool {
  opaque

  claim if result { from.at == piece.start < piece.end <= log.size }

  if piece.start != from.at { return false }
  index = piece.layout else return piece.end == piece.start + 1 and piece.end <= log.size
  layout = catalog.layouts.get(index) else return false
  piece.end == piece.start + layout.size and layout.is_kept_at(log, piece.start)
}

pub spec fn place_after(pieces: [Run]) -> Place {
  last = pieces.last() else return beginning
  place_after(pieces[..pieces.size - 1]).after(last)
}

pub spec fn Place.after(self, piece: Run) -> Place {
  Place {
    at: piece.end,
    latest_layout: piece.layout else @latest_layout,
    follows_gap: piece.layout is none,
  }
}

pub spec fn cost(catalog: Catalog, log: [u8], pieces: [Run]) -> Int {
  last = pieces.last() else return 0
  others = pieces[..pieces.size - 1]
  cost(catalog, log, others) + piece_cost(catalog, log, place_after(others), last)
}

pub spec fn piece_cost(catalog: Catalog, log: [u8], from: Place, piece: Run) -> Int {
  opaque

  layout = piece.layout else return costs.of_gap_byte(catalog, from.follows_gap)
  costs.of_record(catalog, log, from.at, layout, from.latest_layout, from.follows_gap)
}
