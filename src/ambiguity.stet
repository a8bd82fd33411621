// The parts of a log that could be read another way at the same cost, or nearly.
import ./timeline { Run }

// Another layout for some of the bytes, or a gap if `layout` is none. `extra_cost` is the least
// that choosing it adds to the whole log's cost, so it's 0 for a tie.
pub data Rival { layout: Size?, extra_cost: Int }

// The rivals are in the catalog's order, and then the gap.
pub data Stretch { start: Size, end: Size, rivals: List<Rival> }

// Notes a record or a gap that wasn't chosen. Pieces have to come in order of their starts.
pub fn add_rival(edit stretches: List<Stretch>, piece: Run, extra_cost: Int) {
  rival = Rival { layout: piece.layout, extra_cost }
  if edit stretches.last() is some(last) and piece.start <= last.end {
    last.end = max(last.end, piece.end)
    last.add(rival)
  } else {
    stretches.push(Stretch { start: piece.start, end: piece.end, rivals: [rival] })
  }
}

fn Stretch.add(edit self, rival: Rival) {
  if edit @rivals.first_where(other => other.layout == rival.layout) is some(known) {
    known.extra_cost = min(known.extra_cost, rival.extra_cost)
  } else {
    @rivals.push(rival)
    @rivals.sort_by(each => each.layout else Int.max_value())
  }
}

test "pieces that touch or overlap make one stretch, which keeps each rival's lowest cost" {
  var stretches = List<Stretch>()
  add_rival(edit stretches, Run { start: 0, end: 1, layout: none }, 0)
  add_rival(edit stretches, Run { start: 1, end: 6, layout: 1 }, 4)
  add_rival(edit stretches, Run { start: 2, end: 3, layout: 1 }, 2)
  add_rival(edit stretches, Run { start: 7, end: 9, layout: 0 }, 1)
  expect stretches == [
    Stretch {
      start: 0,
      end: 6,
      rivals: [Rival { layout: 1, extra_cost: 2 }, Rival { layout: none, extra_cost: 0 }],
    },
    Stretch { start: 7, end: 9, rivals: [Rival { layout: 0, extra_cost: 1 }] },
  ]
}
