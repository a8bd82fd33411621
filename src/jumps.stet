// Finds where a reading jumps, which is by a failed step that no stray reading explains.
import ./audit
import ./catalog { Catalog }
import ./rows { Row }

// `from` is the earlier record.
pub data Jump { reading: Size, from: Row }

pub type Finder { previous: Row? = none }

pub fn Finder.new() -> Finder { Finder {} }

// The jumps into this row, in the readings' order. It has to be given each row of the log in turn.
pub fn Finder.advance(edit self, catalog: Catalog, log: [u8], row: Row) -> List<Jump> {
  var found = List<Jump>()
  for reading in 0..catalog.readings.size {
    if @previous is some(from) and is_jump(catalog, log, from, row, reading) {
      found.push(Jump { reading, from })
    }
  }

  @previous = row
  found
}

fn is_jump(catalog: Catalog, log: [u8], previous: Row, row: Row, reading: Size) -> Bool {
  audit.step_into(catalog, log, row, reading) is :failed
    and not audit.is_stray(catalog, log, previous, reading)
    and not audit.is_stray(catalog, log, row, reading)
}
