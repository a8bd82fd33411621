// What the user knows about a station: the layouts that it may have used, and what its readings
// should look like.
import decimal { Places }
import ./amount { Amount, Scale }
import ./field { Field, Limits }

// Small enough that the total for any log that fits in memory fits in an Int.
pub type Cost = Int where 0 <= it <= 1_000_000

// A number outside the limits pays the cost.
pub data Rule { limits: Limits, cost: Cost }

// A quantity, such as a temperature, that each layout may store in its own way.
pub data Reading {
  name: Text,
  decimals: Places,
  value_rules: List<Rule> = [],
  step_rules: List<Rule> = [],  // These judge the change since the previous record.
}

// How a layout stores a reading.
pub data Source { field: Field, scale: Scale, offset: Amount, wraps: Bool }

pub data Layout {
  name: Text,
  size: Size,
  limited_fields: List<Field>,  // those whose hard limits rule something out
  sources: List<Source?>,       // one for each of the catalog's readings
} where size > 0

pub data Catalog {
  switch_cost: Cost,
  gap_cost: Cost,
  gap_byte_cost: Cost,
  readings: List<Reading>,
  layouts: List<Layout>,
  date_reading: Size?,  // the reading that says when a period began and ended
}

pub fn Catalog.longest_record(self) -> Size {
  @layouts.map(layout => layout.size).max() else panic("a catalog has a layout")
}

// The converted reading of the record that begins at `start`.
pub spec fn Source.converted(self, log: [u8], start: Int) -> Int {
  @field.stored(log, start) * @scale + @offset
}

pub inline fn Source.value(self, log: [u8], start: Size) -> i128 {
  claim result == @converted(log, start)

  @field.read(log, start) * @scale + @offset
}

// Whether a whole record fits at `start`, and keeps all of its hard limits.
pub spec fn Layout.is_kept_at(self, log: [u8], start: Int) -> Bool {
  0 <= start <= log.size - @size
    and every each in @limited_fields { each.hard.low <= each.stored(log, start) <= each.hard.high }
}

pub fn Layout.fits(self, log: [u8], start: Size) -> Bool {
  claim result == @is_kept_at(log, start)

  @size <= log.size - start and @limited_fields.all(each => each.hard.has(each.read(log, start)))
}

test "a record fits if it's whole and within its limits" {
  hard = Limits { low: 1, high: 9 }
  level = Field { first_bit: 8, width: 8, is_signed: false, order: :big, hard }
  layout = Layout { name: "v1", size: 3, limited_fields: [level], sources: [] }
  log: [u8; 7] = [7, 0, 1, 9, 10, 5, 5]
  expect List.filled_by(8, start => start).filter(start => layout.fits(log, start)) == [1, 2, 4]
  expect Source { field: level, scale: 5, offset: -400, wraps: false }.value(log, 2) == -355
}
