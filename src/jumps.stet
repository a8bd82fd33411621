// Finds where a reading jumps: by a failed step that no stray reading explains, or by a date that
// falls across a gap or other records.
import ./audit
import ./catalog { Catalog }
import ./rows { Row }
import ./verdicts

// What lies between two records. It's a gap if there's any gap, with or without other records.
pub type Between = nothing | records | gap

spec fn Between.of(between: [Row]) -> Between {
  if between.size == 0 { return :nothing }
  if any row in between { row.layout is none } { :gap } else { :records }
}

// `from` is the earlier record.
pub data Jump { reading: Size, from: Row, across: Between }

// Whether it's a jump into the row that comes after those that have been seen.
spec fn Jump.leads_to(self, catalog: Catalog, log: [u8], seen: [Row], row: Row) -> Bool {
  if @across is :nothing {
    return seen.last() == @from and verdicts.is_jump(catalog, log, @from, row, @reading)
  }

  at = verdicts.find_last_dated(catalog, log, seen) else return false
  catalog.date_reading == @reading
    and seen[at] == @from
    and verdicts.is_dated(catalog, log, row)
    and @across == Between.of(seen[at + 1..])
    and verdicts.falls(catalog, log, @from, row, @reading)
}

pub type Finder {
  catalog: read Catalog,
  log: [u8],
  previous: Row? = none,
  latest_dated: Row? = none,   // the latest record that has a sound date
  passed: Between = :nothing,  // since that record
  seen: ProofOnly<List<Row>> = proof_only([]),
}
  claim @previous == @seen.last()
  claim if verdicts.find_last_dated(@catalog, @log, @seen) is some(at) {
    @latest_dated == @seen[at] and @passed == Between.of(@seen[at + 1..])
  } else {
    @latest_dated is none
  }

pub fn Finder.new(catalog: Catalog, log: [u8]) -> Finder { Finder { catalog, log } }

// The jumps into this row, in the readings' order. It has to be given each row of the log in turn.
pub fn Finder.advance(edit self, row: Row) -> List<Jump> {
  claim @seen == old @seen + [row]
  claim every jump: Jump {
    result.has(jump)
      == (jump.reading < @catalog.readings.size and jump.leads_to(@catalog, @log, old @seen, row))
  }

  // No failed step goes unreported.
  claim every reading in 0..@catalog.readings.size {
    if (old @seen).last() is some(from)
        and verdicts.step_into(@catalog, @log, row, reading) == false {
      verdicts.is_stray(@catalog, @log, from, reading)
        or verdicts.is_stray(@catalog, @log, row, reading)
        or result.has(Jump { reading, from, across: :nothing })
    }
  }

  // Nor does a fall of the clock from one sound date to the next, whatever lies between them,
  // unless they touch and the step passes.
  spec earlier = old @seen
  claim if @catalog.date_reading is some(reading)
      and reading < @catalog.readings.size
      and verdicts.touching_layout(row) == earlier.last()?.layout {
    every at, from in earlier {
      if verdicts.are_successive_dates(@catalog, @log, from, earlier[at + 1..], row)
          and verdicts.falls(@catalog, @log, from, row, reading) {
        (any jump in result { jump.reading == reading and jump.from == from })
          or (at == earlier.size - 1 and verdicts.step_into(@catalog, @log, row, reading) == true)
      }
    }
  }

  date = sound_date(@catalog, @log, row)
  var found = List<Jump>()
  for reading in 0..@catalog.readings.size {
    invariant every jump: Jump {
      found.has(jump) == (jump.reading < reading and jump.leads_to(@catalog, @log, @seen, row))
    }

    if @previous is some(from) and is_jump(@catalog, @log, from, row, reading) {
      found.push(Jump { reading, from, across: :nothing })
    }

    if date == reading
        and @passed is not :nothing
        and @latest_dated is some(from)
        and falls(@catalog, @log, from, row, reading) {
      found.push(Jump { reading, from, across: @passed })
    }
  }

  @seen = proof_only(@seen + [row])
  @previous = row
  if date is not none {
    @latest_dated = row
    @passed = :nothing
  } else if row.layout is none {
    @passed = :gap
  } else if @passed is :nothing {
    @passed = :records
  }

  found
}

fn is_jump(catalog: Catalog, log: [u8], previous: Row, row: Row, reading: Size) -> Bool {
  claim result == verdicts.is_jump(catalog, log, previous, row, reading)

  audit.step_into(catalog, log, row, reading) is :failed
    and not audit.is_stray(catalog, log, previous, reading)
    and not audit.is_stray(catalog, log, row, reading)
}

// The `date by` reading, if the row has it and it isn't stray.
fn sound_date(catalog: Catalog, log: [u8], row: Row) -> Size? {
  claim result == if verdicts.is_dated(catalog, log, row) { catalog.date_reading } else { none }

  reading = try catalog.date_reading
  if catalog.source(row.layout, reading) is none { return none }
  if audit.is_stray(catalog, log, row, reading) { none } else { reading }
}

// A reading that wraps in either record may have gone around, so it never falls.
fn falls(catalog: Catalog, log: [u8], earlier: Row, later: Row, reading: Size) -> Bool {
  claim result == verdicts.falls(catalog, log, earlier, later, reading)

  before = catalog.source(earlier.layout, reading) else return false
  after = catalog.source(later.layout, reading) else return false
  not before.wraps
    and not after.wraps
    and after.value(log, later.start) < before.value(log, earlier.start)
}
