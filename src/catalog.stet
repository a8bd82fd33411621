// What the user knows about a station: the layouts that it may have used, and what its readings
// should look like.
import decimal { Places }
import ./amount { Amount, Scale }
import ./field { Field, Limits }

// Small enough that the total for any log that fits in memory fits in an Int.
pub type Cost = Int where 0 <= it <= 1_000_000

// `usually` judges a reading's value, and the others judge its change since the previous record.
pub table RuleKind | judges_steps: Bool {
  usually          | false
  rises            | true
  drifts           | true
}

// A number outside the limits pays the cost. `line` is where the layouts file states the rule.
pub data Rule { kind: RuleKind, limits: Limits, cost: Cost, line: Int }

// A quantity, such as a temperature, that each layout may store in its own way.
pub data Reading {
  name: Text,
  decimals: Places,
  rules: List<Rule> = [],  // in the layouts file's order
}

// How a layout stores a reading.
pub data Source { field: Field, scale: Scale, offset: Amount, wraps: Bool }

pub type Layout {
  pub readonly name: Text,
  pub readonly size: Size,
  pub readonly fields: List<Field>,          // every `field` and `check`
  pub readonly limited_fields: List<Field>,  // those whose hard limits rule something out
  pub readonly sources: List<Source?>,       // one for each of the catalog's readings
} where size > 0
  claim @limited_fields == @fields.filter(each => each.is_limited())

  // A record's fields don't reach into the next one, and each reading comes from one of them.
  claim are_parts_of(@fields, @sources, 8 * @size)

pub spec fn are_parts_of(fields: [Field], sources: [Source?], bits: Int) -> Bool {
  (every each in fields { each.first_bit + each.width <= bits }) and every each in sources {
    if each is some(source) { fields.has(source.field) }
  }
}

pub fn Layout.new(
  name: Str,
  size: Size,
  take fields: List<Field>,
  take sources: List<Source?>,
) -> Layout {
  require size > 0
  proved require are_parts_of(fields, sources, 8 * size)
  claim result.size == size and result.fields == fields and result.sources == sources

  Layout { name, size, limited_fields: fields.filter(each => each.is_limited()), fields, sources }
}

pub data Catalog {
  switch_cost: Cost,
  gap_cost: Cost,
  gap_byte_cost: Cost,
  readings: List<Reading>,
  layouts: List<Layout>,
  date_reading: Size?,  // the reading that says when a period began and ended
}

pub fn Catalog.longest_record(self) -> Size {
  claim result > 0 and every layout in @layouts { layout.size <= result }

  @layouts.map(layout => layout.size).max() else panic("a catalog has a layout")
}

// How a layout stores a reading. It's none if the layout lacks the reading, or if there's no
// layout.
pub fn Catalog.source(self, layout: Size?, reading: Size) -> read Source? {
  @layouts[try layout].sources[reading]
}

// The converted reading of the record that begins at `start`.
pub spec fn Source.converted(self, log: [u8], start: Int) -> Int {
  @field.stored(log, start) * @scale + @offset
}

pub inline fn Source.value(self, log: [u8], start: Size) -> i128 {
  claim result == @converted(log, start)

  @field.read(log, start) * @scale + @offset
}

// Whether a whole record fits at `start`, and keeps all of its hard limits.
pub spec fn Layout.is_kept_at(self, log: [u8], start: Int) -> Bool {
  opaque

  claim if result { 0 <= start <= log.size - @size }

  0 <= start <= log.size - @size
    and every each in @fields { each.hard.low <= each.stored(log, start) <= each.hard.high }
}

pub fn Layout.fits(self, log: [u8], start: Size) -> Bool {
  claim result == @is_kept_at(log, start)

  prove every each in @fields {
    each.is_limited() or each.hard.low <= each.stored(log, start) <= each.hard.high
  } by {
    if not each.is_limited() { field.unlimited_is_kept(each, log, start) }
  }

  @size <= log.size - start and @limited_fields.all(each => each.hard.has(each.read(log, start)))
}

test "a record fits if it's whole and within its limits" {
  hard = Limits { low: 1, high: 9 }
  level = Field { first_bit: 8, width: 8, is_signed: false, order: :big, hard }
  layout = Layout("v1", 3, [level], [])
  log: [u8; 7] = [7, 0, 1, 9, 10, 5, 5]
  expect List.filled_by(8, start => start).filter(start => layout.fits(log, start)) == [1, 2, 4]
  expect Source { field: level, scale: 5, offset: -400, wraps: false }.value(log, 2) == -355
}
