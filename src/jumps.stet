// Finds where a reading jumps: by a failed step that no stray reading explains, or by a date that
// falls across a gap.
import ./audit
import ./catalog { Catalog }
import ./rows { Row }

// `from` is the earlier record.
pub data Jump { reading: Size, from: Row, is_across_gap: Bool }

pub type Finder {
  previous: Row? = none,
  latest_dated: Row? = none,     // the latest record that has a sound date
  has_passed_gap: Bool = false,  // since that record
}

pub fn Finder.new() -> Finder { Finder {} }

// The jumps into this row, in the readings' order. It has to be given each row of the log in turn.
pub fn Finder.advance(edit self, catalog: Catalog, log: [u8], row: Row) -> List<Jump> {
  date = sound_date(catalog, log, row)
  var found = List<Jump>()
  for reading in 0..catalog.readings.size {
    if @previous is some(from) and is_jump(catalog, log, from, row, reading) {
      found.push(Jump { reading, from, is_across_gap: false })
    } else if date == reading
        and @has_passed_gap
        and @latest_dated is some(from)
        and falls(catalog, log, from, row, reading) {
      found.push(Jump { reading, from, is_across_gap: true })
    }
  }

  @previous = row
  if row.layout is none { @has_passed_gap = true }
  if date is not none {
    @latest_dated = row
    @has_passed_gap = false
  }

  found
}

fn is_jump(catalog: Catalog, log: [u8], previous: Row, row: Row, reading: Size) -> Bool {
  audit.step_into(catalog, log, row, reading) is :failed
    and not audit.is_stray(catalog, log, previous, reading)
    and not audit.is_stray(catalog, log, row, reading)
}

// The `date by` reading, if the row has it and it isn't stray.
fn sound_date(catalog: Catalog, log: [u8], row: Row) -> Size? {
  reading = try catalog.date_reading
  if catalog.source(row.layout, reading) is none { return none }
  if audit.is_stray(catalog, log, row, reading) { none } else { reading }
}

// A reading that wraps in either record may have gone around, so it never falls.
fn falls(catalog: Catalog, log: [u8], earlier: Row, later: Row, reading: Size) -> Bool {
  before = catalog.source(earlier.layout, reading) else return false
  after = catalog.source(later.layout, reading) else return false
  not before.wraps
    and not after.wraps
    and after.value(log, later.start) < before.value(log, earlier.start)
}
