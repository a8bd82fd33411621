// Reads a layouts file, whose format README.md gives.
import decimal { Places }
import ./amount { Amount, Scale }
import ./catalog { Catalog, Cost, Layout, Reading, Rule, RuleKind, Source }
import ./field { Field, Limits, Order, Width }
import ./line { Line, Mistake }

// The report uses these words beside the names of readings and layouts.
const reserved_names: List<Text> = ["start", "bytes", "layout", "ambiguous", "gap"]

type Count = Amount where it >= 0

// The lines that begin with `switch`, `gap` and `date` stand alone. Each other one begins a reading
// or a layout, or adds to the latest.
type Draft {
  switch_cost: Cost? = none,
  gap_costs: (Cost, Cost)? = none,
  date_reading: Size? = none,
  readings: List<Reading> = [],
  other_reading: Text? = none,  // one that `date by` has named below the latest `reading` line
  layouts: List<LayoutDraft> = [],
}

type LayoutDraft {
  line: Int,
  name: Text,
  order: Order,
  sources: List<Source?>,
  fields: List<Field> = [],
  bits: Size = 0,
}
  claim catalog.are_parts_of(@fields, @sources, @bits)

pub fn parse(bytes: [u8]) -> Catalog fails Mistake {
  var draft = Draft {}
  for index, content in decode(bytes).lines() {
    var line = Line(index + 1, content)
    if line.is_finished() { continue }
    draft.add(edit line)
    line.finish()
  }

  switch_cost = draft.switch_cost else fail lacks("switch")
  (gap_cost, gap_byte_cost) = draft.gap_costs else fail lacks("gap")
  if draft.layouts.is_empty() { fail lacks("layout") }
  Catalog {
    switch_cost,
    gap_cost,
    gap_byte_cost,
    readings: draft.readings,
    layouts: draft.layouts.map(layout => layout.finish()),
    date_reading: draft.date_reading,
  }
}

fn decode(bytes: [u8]) -> Str {
  if bytes.utf8() is some(text) { return text }
  at = bytes.find_invalid_utf8() else panic("bytes that aren't UTF-8 have an invalid one")
  line = 1 + bytes[..at].count(byte => byte == '\n')
  fail Mistake { line, message: "this line isn't UTF-8 text" }
}

fn lacks(keyword: Str) -> Mistake {
  Mistake { line: none, message: "there's no `{keyword}` line" }
}

fn Draft.add(edit self, edit line: Line) {
  if line.accept("switch") {
    if @switch_cost is not none { fail line.mistake("there's already a `switch` line") }
    @switch_cost = line.cost("cost")
  } else if line.accept("gap") {
    if @gap_costs is not none { fail line.mistake("there's already a `gap` line") }
    opening = line.cost("cost")
    @gap_costs = (opening, line.cost("per-byte"))
  } else if line.accept("date") {
    @add_date(edit line)
  } else if line.accept("reading") {
    @add_reading(edit line)
  } else if line.accept("layout") {
    @add_layout(edit line)
  } else if @other_reading is some(name) and is_rule(line) {
    fail line.mistake("rules go under their reading, but this one follows `date by {name}`")
  } else if edit @layouts.last() is some(layout) {
    layout.add_part(edit line, @readings)
  } else if edit @readings.last() is some(reading) {
    add_rule(edit reading, edit line)
  } else {
    fail line.expected("`switch`, `gap`, `reading` or `layout`")
  }
}

fn Draft.add_date(edit self, edit line: Line) {
  if @date_reading is not none { fail line.mistake("there's already a `date` line") }
  line.demand("by")
  index = known_reading(edit line, @readings)
  @date_reading = index
  if index != @readings.size - 1 { @other_reading = @readings[index].name }
}

fn Draft.add_reading(edit self, edit line: Line) {
  if not @layouts.is_empty() { fail line.mistake("readings go before the first layout") }
  name = new_name(edit line, @readings.map(reading => reading.name))
  var decimals: Places = 0
  if line.accept("decimals") {
    decimals = line.next("a count from 0 to 18", word => Places.of(try amount.parse(word, 0)))
  }

  @readings.push(Reading { name, decimals })
  @other_reading = none
}

fn Draft.add_layout(edit self, edit line: Line) {
  name = new_name(edit line, @layouts.map(layout => layout.name))
  order = line.next("`big-endian` or `little-endian`", word => {
    Order.from_name(try word.strip_suffix("-endian"))
  })

  sources = List<Source?>.filled(@readings.size, none)
  @layouts.push(LayoutDraft { line: line.number, name, order, sources })
}

fn new_name(edit line: Line, taken: [Text]) -> Text {
  name = line.name()
  if reserved_names.has(name) or taken.has(name) { fail line.mistake("the name `{name}` is taken") }
  name
}

fn known_reading(edit line: Line, readings: [Reading]) -> Size {
  line.next("a reading that's declared above", word => {
    Size.of(try readings.find_where(reading => reading.name == word))
  })
}

fn is_rule(line: Line) -> Bool { RuleKind.all.any(kind => line.is_at(kind.name)) }

fn add_rule(edit reading: Reading, edit line: Line) {
  kind = line.next("`usually`, `rises` or `drifts`", word => RuleKind.from_name(word))
  limits = read_rule_limits(edit line, kind, reading.decimals)
  reading.rules.push(Rule { kind, limits, cost: line.cost("cost"), line: line.number })
}

fn read_rule_limits(edit line: Line, kind: RuleKind, decimals: Places) -> Limits {
  match kind {
    :usually => line.limits(decimals)
    :rises => {
      limits = line.limits(decimals)
      if limits.low < 0 { fail line.mistake("a rise can't be negative") }
      limits
    }
    :drifts => {
      most = line.amount(decimals)
      if most < 0 { fail line.mistake("a drift can't be negative") }
      Limits { low: -most, high: most }
    }
  }
}

fn LayoutDraft.add_part(edit self, edit line: Line, readings: [Reading]) {
  claim (old @fields).is_prefix_of(@fields)

  if line.accept("field") {
    index = known_reading(edit line, readings)
    if @sources[index] is not none {
      fail line.mistake("this layout already has `{readings[index].name}`")
    }

    stored = @add_field(edit line, needs_hard: false)
    @sources[index] = read_conversion(edit line, stored, readings[index].decimals)
  } else if line.accept("check") {
    _ = @add_field(edit line, needs_hard: true)
  } else if line.accept("skip") {
    count = line.next("a count", word => Count.of(try amount.parse(word, 0)))
    unit = line.next("`bits` or `bytes`", word => bits_in(word))
    @advance(line, count * unit)
  } else {
    fail line.expected("`field`, `check` or `skip`")
  }
}

table bits_in(unit: Str) -> Int? {
  "bit" or "bits"   => 1
  "byte" or "bytes" => 8
  else              => none
}

// Reads a type and its hard limits.
fn LayoutDraft.add_field(edit self, edit line: Line, needs_hard: Bool) -> Field {
  claim if succeeds { @fields == old @fields + [result] }
  claim if succeeds {
    result.first_bit == old @bits and @bits == old @bits + result.width
  }

  claim if succeeds {
    every Line.limits(_, _) returned written { result.hard == written }
  }

  claim @sources == old @sources

  (is_signed, width) = line.next("a type from u1 to u64 or i1 to i64", word => {
    digits = try (word.strip_prefix("u") else word.strip_prefix("i"))
    (word.starts_with("i"), try Width.of(try digits.parse_digits(10)))
  })

  if @bits % 8 + width > 64 {
    fail line.mistake("a field can't spread over more than 8 bytes")
  }

  possible = field.full_range(width, is_signed)
  has_hard = line.accept("hard")
  if needs_hard and not has_hard { fail line.expected("`hard`") }
  hard = if has_hard { line.limits(0) } else { possible }
  if not possible.has(hard.low) or not possible.has(hard.high) {
    fail line.mistake("this type only holds {possible.low}..{possible.high}")
  }

  added = Field { first_bit: @bits, width, is_signed, order: @order, hard }
  @advance(line, width)
  @fields.push(added)
  added
}

fn LayoutDraft.advance(edit self, line: Line, bits: i128) {
  require bits >= 0

  @bits = Size.of(@bits + bits) else fail line.mistake("the record is too long")
}

fn read_conversion(edit line: Line, stored: Field, decimals: Places) -> Source {
  units = if line.accept("scale") { line.amount(decimals) } else { i128(10.pow(decimals)) }
  scale = Scale.of(units) else fail line.mistake("a scale can't be 0, or have over 18 digits")
  offset = if line.accept("offset") { line.amount(decimals) } else { 0 }
  Source { field: stored, scale, offset, wraps: line.accept("wraps") }
}

fn LayoutDraft.finish(self) -> Layout {
  claim if succeeds { result.fields == @fields and 8 * result.size == @bits }

  if @bits == 0 or @bits % 8 != 0 {
    length = @bits.with_noun("bit", "bits")
    fail Mistake { line: @line, message: "`{@name}` has {length}, but needs 1 or more whole bytes" }
  }

  Layout(@name, @bits / 8, @fields, @sources)
}
