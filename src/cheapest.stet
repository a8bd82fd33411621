// The recurrence that the outlook works out, and why no way can cost less than it says. It's only
// for proofs.
import ./catalog { Catalog }
import ./costs
import ./timeline { Run }
import ./ways { Place }

// The least that the log can cost from this place on.
pub spec fn from(catalog: Catalog, log: [u8], place: Place) -> Int {
  rest(catalog, log, place.at, place.latest_layout, place.follows_gap)
}

pub spec fn rest(catalog: Catalog, log: [u8], at: Int, latest: Int?, follows_gap: Bool) -> Int {
  among(catalog, log, at, latest, follows_gap, catalog.layouts.size)
}

// The least, if the next piece has to be a gap or have one of the first `count` layouts.
spec fn among(
  catalog: Catalog,
  log: [u8],
  at: Int,
  latest: Int?,
  follows_gap: Bool,
  count: Int,
) -> Int {
  opaque

  decreases (log.size - at, count)
  claim if at >= log.size { result == 0 }

  all = catalog.layouts.size
  if at >= log.size { return 0 }
  if count <= 0 {
    return costs.of_gap_byte(catalog, follows_gap) + among(catalog, log, at + 1, latest, true, all)
  }

  index = count - 1
  others = among(catalog, log, at, latest, follows_gap, index)
  if index >= all or not catalog.layouts[index].is_kept_at(log, at) { return others }
  following = among(catalog, log, at + catalog.layouts[index].size, index, false, all)
  min(others, costs.of_record(catalog, log, at, index, latest, follows_gap) + following)
}

pub spec fn by_gap(catalog: Catalog, log: [u8], at: Int, latest: Int?, follows_gap: Bool) -> Int {
  costs.of_gap_byte(catalog, follows_gap) + rest(catalog, log, at + 1, latest, true)
}

pub spec fn by_record(
  catalog: Catalog,
  log: [u8],
  at: Int,
  latest: Int?,
  follows_gap: Bool,
  index: Int,
) -> Int {
  opaque

  layout = catalog.layouts.get(index) else return 0
  costs.of_record(catalog, log, at, index, latest, follows_gap)
    + rest(catalog, log, at + layout.size, index, false)
}

// The rest costs what the cheapest of the next pieces leads to.
pub proof fn is_least_choice(
  catalog: Catalog,
  log: [u8],
  at: Int,
  latest: Int?,
  follows_gap: Bool,
) {
  require at < log.size
  claim is_least_among(catalog, log, at, latest, follows_gap, catalog.layouts.size)

  least_among(catalog, log, at, latest, follows_gap, catalog.layouts.size)
}

pub spec fn is_least_among(
  catalog: Catalog,
  log: [u8],
  at: Int,
  latest: Int?,
  follows_gap: Bool,
  count: Int,
) -> Bool {
  require count <= catalog.layouts.size

  least = among(catalog, log, at, latest, follows_gap, count)
  least <= by_gap(catalog, log, at, latest, follows_gap)
    and (every index in 0..count {
      if catalog.layouts[index].is_kept_at(log, at) {
        least <= by_record(catalog, log, at, latest, follows_gap, index)
      }
    })
    and (least == by_gap(catalog, log, at, latest, follows_gap) or any index in 0..count {
      catalog.layouts[index].is_kept_at(log, at)
        and least == by_record(catalog, log, at, latest, follows_gap, index)
    })
}

proof fn least_among(
  catalog: Catalog,
  log: [u8],
  at: Int,
  latest: Int?,
  follows_gap: Bool,
  count: Int,
) {
  require at < log.size, 0 <= count <= catalog.layouts.size
  claim is_least_among(catalog, log, at, latest, follows_gap, count)

  if count > 0 {
    least_among(catalog, log, at, latest, follows_gap, count - 1)
  }
}

// The least that the log can cost from this place on, if this piece comes next.
pub spec fn through(catalog: Catalog, log: [u8], place: Place, piece: Run) -> Int {
  ways.piece_cost(catalog, log, place, piece) + from(catalog, log, place.after(piece))
}

pub proof fn through_is_a_choice(catalog: Catalog, log: [u8], place: Place, piece: Run) {
  require ways.can_follow(catalog, log, place, piece)
  claim through(catalog, log, place, piece)
    == if piece.layout is some(index) {
      by_record(catalog, log, place.at, place.latest_layout, place.follows_gap, index)
    } else {
      by_gap(catalog, log, place.at, place.latest_layout, place.follows_gap)
    }

  claim from(catalog, log, place) <= through(catalog, log, place, piece)

  is_least_choice(catalog, log, place.at, place.latest_layout, place.follows_gap)
}

// What a way has spent, plus the least that's left, never falls as it goes on.
pub proof fn is_lower_bound(catalog: Catalog, log: [u8], pieces: [Run]) {
  require ways.begins_way(catalog, log, pieces)
  claim from(catalog, log, ways.beginning)
    <= ways.cost(catalog, log, pieces) + from(catalog, log, ways.place_after(pieces))

  if pieces.last() is some(last) {
    is_lower_bound(catalog, log, pieces[..pieces.size - 1])
    through_is_a_choice(catalog, log, ways.place_after(pieces[..pieces.size - 1]), last)
  }
}
