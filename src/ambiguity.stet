// The parts of a log that could be read another way at the same cost, or nearly.
import ./timeline { Run }

// Another layout for some of the bytes, or a gap if `layout` is none. `extra_cost` is the least
// that choosing it adds to the whole log's cost, so it's 0 for a tie.
pub data Rival { layout: Size?, extra_cost: Int }

// The rivals are in the catalog's order, and then the gap.
pub data Stretch { start: Size, end: Size, rivals: List<Rival> }

// The length in bytes below which a stretch may be left out.
pub type MinStretch = Int where 0 <= it <= min_stretch_limit
pub const min_stretch_limit = 1_000_000_000_000

// One stretch has all of the piece's bytes, and names its layout at no more than this extra cost.
pub spec fn discloses(stretches: [Stretch], piece: Run, extra_cost: Int) -> Bool {
  any stretch in stretches {
    stretch.start <= piece.start
      and piece.end <= stretch.end
      and stretch.names(piece.layout, extra_cost)
  }
}

pub spec fn Stretch.names(self, layout: Size?, extra_cost: Int) -> Bool {
  any rival in @rivals { rival.layout == layout and rival.extra_cost <= extra_cost }
}

// None is empty, none touches the next, and none begins after `at`.
pub spec fn are_in_order(stretches: [Stretch], at: Int) -> Bool {
  (every stretch in stretches { stretch.start < stretch.end and stretch.start <= at })
    and every j in 0..stretches.size {
      every i in 0..j { stretches[i].end < stretches[j].start }
    }
}

// Nothing that `before` discloses has been lost.
pub spec fn widens(after: [Stretch], before: [Stretch]) -> Bool {
  before.size <= after.size and every i, stretch in before {
    after[i].start == stretch.start
      and after[i].end >= stretch.end
      and every rival in stretch.rivals { after[i].names(rival.layout, rival.extra_cost) }
  }
}

pub proof fn still_discloses(after: [Stretch], before: [Stretch], piece: Run, extra_cost: Int) {
  require widens(after, before)
  claim if discloses(before, piece, extra_cost) { discloses(after, piece, extra_cost) }
}

// Notes a record or a gap that wasn't chosen. Pieces have to come in order of their starts.
pub fn add_rival(edit stretches: List<Stretch>, piece: Run, extra_cost: Int) {
  proved require are_in_order(stretches, piece.start), piece.start < piece.end
  claim are_in_order(stretches, piece.start) and widens(stretches, old stretches)
  claim discloses(stretches, piece, extra_cost)

  rival = Rival { layout: piece.layout, extra_cost }
  if edit stretches.last() is some(last) and piece.start <= last.end {
    last.end = max(last.end, piece.end)
    last.add(rival)
  } else {
    stretches.push(Stretch { start: piece.start, end: piece.end, rivals: [rival] })
  }
}

fn Stretch.add(edit self, rival: Rival) {
  claim @names(rival.layout, rival.extra_cost)
  claim every each in old @rivals { @names(each.layout, each.extra_cost) }

  if edit @rivals.first_where(other => other.layout == rival.layout) is some(known) {
    known.extra_cost = min(known.extra_cost, rival.extra_cost)
  } else {
    @rivals.push(rival)
    @rivals.sort_by(each => each.layout else Int.max_value())
  }
}

pub spec fn Stretch.is_listed(self, min_stretch: Int) -> Bool {
  @end - @start >= min_stretch or any rival in @rivals { rival.extra_cost <= 0 }
}

// A stretch with a tie stays however short it is, since ties are always disclosed.
pub fn leave_out_short(edit stretches: List<Stretch>, min_stretch: MinStretch) {
  claim stretches == (old stretches).filter(each => each.is_listed(min_stretch))
  claim every piece: Run {
    if discloses(old stretches, piece, 0) { discloses(stretches, piece, 0) }
  }

  stretches.retain(stretch => {
    stretch.end - stretch.start >= min_stretch or stretch.rivals.any(rival => rival.extra_cost <= 0)
  })
}

test "pieces that touch or overlap make one stretch, which keeps each rival's lowest cost" {
  var stretches = List<Stretch>()
  add_rival(edit stretches, Run { start: 0, end: 1, layout: none }, 0)
  add_rival(edit stretches, Run { start: 1, end: 6, layout: 1 }, 4)
  add_rival(edit stretches, Run { start: 2, end: 3, layout: 1 }, 2)
  add_rival(edit stretches, Run { start: 7, end: 9, layout: 0 }, 1)
  expect stretches == [
    Stretch {
      start: 0,
      end: 6,
      rivals: [Rival { layout: 1, extra_cost: 2 }, Rival { layout: none, extra_cost: 0 }],
    },
    Stretch { start: 7, end: 9, rivals: [Rival { layout: 0, extra_cost: 1 }] },
  ]
}
