// Finds where a reading jumps. A *step jump* is a failed step that no stray reading explains, and a
// *date jump* is a date that falls across a gap or other records. verdicts.stet has their rules.
import ./audit
import ./catalog { Catalog }
import ./rows { Row }
import ./verdicts

// What lies between two records. It's a gap if there's any gap, with or without other records.
pub type Between = nothing | records | gap

// `from` is the earlier record. It's a step jump if it's across nothing, and otherwise a date jump.
pub data Jump { reading: Size, from: Row, across: Between }

pub type Finder {
  catalog: read Catalog,
  log: [u8],
  previous: Row? = none,
  latest_date: LatestDate = LatestDate {},
  seen: ProofOnly<List<Row>> = proof_only([]),
}
  claim @previous == @seen.last()
  claim if verdicts.find_last_dated(@catalog, @log, @seen) is some(at) {
    @latest_date.record == @seen[at] and @latest_date.since == verdicts.between(@seen[at + 1..])
  } else {
    @latest_date.record is none
  }

pub fn Finder.new(catalog: Catalog, log: [u8]) -> Finder { Finder { catalog, log } }

// The jumps into this row, in the readings' order. It has to be given each row of the log in turn.
pub fn Finder.advance(edit self, row: Row) -> List<Jump> {
  spec earlier = old @seen
  claim @seen == earlier + [row]
  claim verdicts.lists_just_the_jumps(@catalog, @log, earlier, row, result)
  claim verdicts.misses_no_failed_step(@catalog, @log, earlier, row, result)
  claim verdicts.misses_no_fall(@catalog, @log, earlier, row, result)

  date_jump = @latest_date.advance(@catalog, @log, row)
  var found = List<Jump>()
  for reading in 0..@catalog.readings.size {
    invariant every jump: Jump {
      found.has(jump)
        == (jump.reading < reading and verdicts.is_jump(@catalog, @log, earlier, row, jump))
    }

    if @previous is some(from) and is_step_jump(@catalog, @log, from, row, reading) {
      found.push(Jump { reading, from, across: :nothing })
    }

    if date_jump is some(jump) and jump.reading == reading { found.push(jump) }
  }

  @previous = row
  @seen = proof_only(@seen + [row])
  found
}

fn is_step_jump(catalog: Catalog, log: [u8], previous: Row, row: Row, reading: Size) -> Bool {
  claim result == verdicts.is_step_jump(catalog, log, previous, row, reading)

  audit.step_into(catalog, log, row, reading) is :failed
    and not audit.is_stray(catalog, log, previous, reading)
    and not audit.is_stray(catalog, log, row, reading)
}

// The latest dated record, and what has come since.
type LatestDate { record: Row? = none, since: Between = :nothing }

// Moves past the row, and returns the date jump into it if there is one.
fn LatestDate.advance(edit self, catalog: Catalog, log: [u8], row: Row) -> Jump? {
  reading = try catalog.date_reading
  if not is_dated(catalog, log, row) {
    @since = if row.layout is none or @since is :gap { :gap } else { :records }
    return none
  }

  jump = @jump_into(catalog, log, row, reading)
  @record = row
  @since = :nothing
  jump
}

fn LatestDate.jump_into(self, catalog: Catalog, log: [u8], dated: Row, reading: Size) -> Jump? {
  from = try @record
  if @since is :nothing or not falls(catalog, log, from, dated, reading) { return none }
  Jump { reading, from, across: @since }
}

// Whether the row has the `date by` reading, and that isn't stray.
fn is_dated(catalog: Catalog, log: [u8], row: Row) -> Bool {
  claim result == verdicts.is_dated(catalog, log, row)

  reading = catalog.date_reading else return false
  catalog.source(row.layout, reading) is not none and not audit.is_stray(catalog, log, row, reading)
}

// A reading that wraps in either record may have gone around, so it never falls.
fn falls(catalog: Catalog, log: [u8], earlier: Row, later: Row, reading: Size) -> Bool {
  claim result == verdicts.falls(catalog, log, earlier, later, reading)

  before = catalog.source(earlier.layout, reading) else return false
  after = catalog.source(later.layout, reading) else return false
  not before.wraps
    and not after.wraps
    and after.value(log, later.start) < before.value(log, earlier.start)
}
