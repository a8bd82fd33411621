// What the two passes have done so far.
part of search

// The blocks are right, and lie end to end from `start` to the end of the log.
spec fn are_blocks(blocks: [Block], catalog: Catalog, log: [u8], start: Int) -> Bool {
  (every block in blocks {
    block.start <= block.after.end and block.after.is_right(catalog, log)
  })
    and start == start_of(blocks, 0, log)
    and every i, block in blocks { block.after.end == start_of(blocks, i + 1, log) }
}

spec fn start_of(blocks: [Block], index: Int, log: [u8]) -> Int {
  if 0 <= index < blocks.size { blocks[index].start } else { log.size }
}

// The first pass has made these blocks, latest first, and the earliest one has this outlook.
spec fn has_worked_back(
  blocks: [Block],
  earliest: Outlook,
  catalog: Catalog,
  log: [u8],
  starts: [Int],
) -> Bool {
  earliest.is_complete(catalog, log)
    and blocks.size <= starts.size
    and earliest.start == start_of(blocks, blocks.size - 1, log)
    and every i, block in blocks {
      block.start == starts[i]
        and block.start <= block.after.end
        and block.after.end == start_of(blocks, i - 1, log)
        and block.after.is_right(catalog, log)
    }
}

// The blocks' starts count down to 0, and each block ends at the start before its own.
spec fn count_down(starts: [Int], block_size: Int, size: Int) -> Bool {
  (if starts.last() is some(last) { last == 0 } else { size == 0 }) and every i, start in starts {
    0 <= start <= size
      and min(start + block_size, size) == if i == 0 { size } else { starts[i - 1] }
  }
}

// The runs are the chosen trail's pieces, and it can still finish at the least cost.
spec fn Walk.is_cheapest(self, catalog: Catalog, log: [u8]) -> Bool {
  pieces = timeline.pieces(@runs, catalog.layouts)
  ways.begins_way(catalog, log, pieces)
    and ways.place_after(pieces) == @chosen.place
    and ways.cost(catalog, log, pieces) == @chosen.spent
    and @least_cost == cheapest.from(catalog, log, ways.beginning)
    and @least_cost == @chosen.spent + cheapest.from(catalog, log, @chosen.place)
    and @chosen.place.at <= log.size
    and outlook.is_known(catalog, @chosen.place)
    and if @runs.last() is some(last) {
      last.start < last.end and last.end == @chosen.place.at
    } else {
      true
    }
}
