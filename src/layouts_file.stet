// Reads a layouts file, whose format README.md gives.
import decimal { Places }
import ./amount { Amount, Scale }
import ./catalog { Catalog, Cost, Layout, Reading, Rule, RuleKind, Source }
import ./field { Field, Limits, Order, Width }
import ./line { Line, Mistake }

// The report uses these words beside the names of readings and layouts.
const reserved_names: List<Text> = ["start", "bytes", "layout", "ambiguous", "gap"]

const part_keywords = "`field`, `check` or `skip`"

type Count = Amount where it >= 0

data FieldType { width: Width, is_signed: Bool }

// The file so far. A `switch`, `gap` or `date` line sets something for the whole file. A `reading`
// or `layout` line begins one, and the rules or parts below it add to that. But a `date` line also
// names a reading, which can leave a rule below it in doubt.
type Draft {
  switch_cost: Cost? = none,
  gap_costs: (Cost, Cost)? = none,
  date_reading: Size? = none,
  readings: List<Reading> = [],
  latest_named: Size? = none,  // the reading on the latest `reading` or `date` line
  layouts: List<LayoutDraft> = [],
}

type LayoutDraft {
  line: Int,
  name: Text,
  order: Order,
  sources: List<Source?>,
  fields: List<Field> = [],
  bits: Size = 0,
}
  claim catalog.are_parts_of(@fields, @sources, @bits)

pub fn parse(bytes: [u8]) -> Catalog fails Mistake {
  var draft = Draft {}
  for index, content in decode(bytes).lines() {
    var line = Line(index + 1, content)
    if line.is_finished() { continue }
    draft.add(edit line)
    line.finish()
  }

  switch_cost = draft.switch_cost else fail lacks("switch")
  (gap_cost, gap_byte_cost) = draft.gap_costs else fail lacks("gap")
  if draft.layouts.is_empty() { fail lacks("layout") }
  Catalog {
    switch_cost,
    gap_cost,
    gap_byte_cost,
    readings: draft.readings,
    layouts: draft.layouts.map(layout => layout.finish()),
    date_reading: draft.date_reading,
  }
}

fn decode(bytes: [u8]) -> Str {
  if bytes.utf8() is some(text) { return text }
  at = bytes.find_invalid_utf8() else panic("bytes that aren't UTF-8 have an invalid one")
  line = 1 + bytes[..at].count(byte => byte == '\n')
  fail Mistake { line, message: "this line isn't UTF-8 text" }
}

fn lacks(keyword: Str) -> Mistake {
  Mistake { line: none, message: "there's no `{keyword}` line" }
}

fn Draft.add(edit self, edit line: Line) {
  if line.accept("switch") {
    if @switch_cost is not none { fail line.mistake("there's already a `switch` line") }
    @switch_cost = line.cost("cost")
  } else if line.accept("gap") {
    if @gap_costs is not none { fail line.mistake("there's already a `gap` line") }
    opening = line.cost("cost")
    @gap_costs = (opening, line.cost("per-byte"))
  } else if line.accept("date") {
    @add_date(edit line)
  } else if line.accept("reading") {
    @add_reading(edit line)
  } else if line.accept("layout") {
    @add_layout(edit line)
  } else if rule_kind(line) is some(kind) {
    @add_rule(edit line, kind)
  } else if edit @layouts.last() is some(layout) {
    layout.add_part(edit line, @readings)
  } else {
    fail @out_of_place(line)
  }
}

// Says what a line could have begun with at this point in the file.
fn Draft.out_of_place(self, line: Line) -> Mistake {
  if not @layouts.is_empty() { return line.expected(part_keywords) }
  if not @readings.is_empty() { return line.expected("`usually`, `rises` or `drifts`") }
  line.expected("`switch`, `gap`, `reading` or `layout`")
}

fn Draft.add_date(edit self, edit line: Line) {
  if @date_reading is not none { fail line.mistake("there's already a `date` line") }
  line.demand("by")
  @date_reading = known_reading(edit line, @readings)
  @latest_named = @date_reading
}

fn Draft.add_reading(edit self, edit line: Line) {
  if not @layouts.is_empty() { fail line.mistake("readings go before the first layout") }
  name = new_name(edit line, @readings.map(reading => reading.name))
  var decimals: Places = 0
  if line.accept("decimals") {
    decimals = line.next("a count from 0 to 18", word => Places.of(try amount.parse(word, 0)))
  }

  @latest_named = @readings.size
  @readings.push(Reading { name, decimals })
}

fn Draft.add_layout(edit self, edit line: Line) {
  name = new_name(edit line, @layouts.map(layout => layout.name))
  order = line.next("`big-endian` or `little-endian`", word => {
    Order.from_name(try word.strip_suffix("-endian"))
  })

  sources = List<Source?>.filled(@readings.size, none)
  @layouts.push(LayoutDraft { line: line.number, name, order, sources })
}

fn new_name(edit line: Line, taken: [Text]) -> Text {
  name = line.name()
  if reserved_names.has(name) or taken.has(name) { fail line.mistake("the name `{name}` is taken") }
  name
}

fn known_reading(edit line: Line, readings: [Reading]) -> Size {
  line.next("a reading that's declared above", word => {
    Size.of(try readings.find_where(reading => reading.name == word))
  })
}

fn rule_kind(line: Line) -> RuleKind? { RuleKind.all.first_where(kind => line.is_at(kind.name)) }

// A rule is for the latest reading, so long as no other has been named since, and no layout begun.
fn Draft.add_rule(edit self, edit line: Line, kind: RuleKind) {
  index = @latest_named else fail @out_of_place(line)
  if index != @readings.size - 1 {
    name = @readings[index].name
    fail line.mistake("rules go under their reading, but this one follows `date by {name}`")
  }

  if not @layouts.is_empty() { fail @out_of_place(line) }
  line.demand(kind.name)
  edit reading = @readings[index]
  limits = read_rule_limits(edit line, kind, reading.decimals)
  reading.rules.push(Rule { kind, limits, cost: line.cost("cost"), line: line.number })
}

fn read_rule_limits(edit line: Line, kind: RuleKind, decimals: Places) -> Limits {
  match kind {
    :usually => line.limits(decimals)
    :rises => {
      limits = line.limits(decimals)
      if limits.low < 0 { fail line.mistake("a rise can't be negative") }
      limits
    }
    :drifts => {
      most = line.amount(decimals)
      if most < 0 { fail line.mistake("a drift can't be negative") }
      Limits { low: -most, high: most }
    }
  }
}

fn LayoutDraft.add_part(edit self, edit line: Line, readings: [Reading]) {
  claim (old @fields).is_prefix_of(@fields)

  if line.accept("field") {
    index = known_reading(edit line, readings)
    if @sources[index] is not none {
      fail line.mistake("this layout already has `{readings[index].name}`")
    }

    field_type = @read_type(edit line)
    stored = @add_field(edit line, field_type)
    @sources[index] = read_conversion(edit line, stored, readings[index].decimals)
  } else if line.accept("check") {
    field_type = @read_type(edit line)
    if not line.is_at("hard") { fail line.expected("`hard`") }
    _ = @add_field(edit line, field_type)
  } else if line.accept("skip") {
    count = line.next("a count", word => Count.of(try amount.parse(word, 0)))
    unit = line.next("`bits` or `bytes`", word => bits_in(word))
    @advance(line, count * unit)
  } else {
    fail line.expected(part_keywords)
  }
}

table bits_in(unit: Str) -> Int? {
  "bit" or "bits"   => 1
  "byte" or "bytes" => 8
  else              => none
}

// Reads the type of the field that comes next in the record.
fn LayoutDraft.read_type(self, edit line: Line) -> FieldType {
  (is_signed, width) = line.next("a type from u1 to u64 or i1 to i64", word => {
    digits = try (word.strip_prefix("u") else word.strip_prefix("i"))
    (word.starts_with("i"), try Width.of(try digits.parse_digits(10)))
  })

  if @bits % 8 + width > 64 {
    fail line.mistake("a field can't spread over more than 8 bytes")
  }

  FieldType { width, is_signed }
}

// Reads any hard limits, and adds a field that has them.
fn LayoutDraft.add_field(edit self, edit line: Line, field_type: FieldType) -> Field {
  claim if succeeds { @fields == old @fields + [result] }
  claim if succeeds {
    result.first_bit == old @bits and @bits == old @bits + result.width
  }

  claim if succeeds {
    every Line.limits(_, _) returned written { result.hard == written }
  }

  claim @sources == old @sources

  FieldType { width, is_signed } = field_type
  possible = field.full_range(width, is_signed)
  hard = if line.accept("hard") { line.limits(0) } else { possible }
  if not possible.has(hard.low) or not possible.has(hard.high) {
    fail line.mistake("this type only holds {possible.low}..{possible.high}")
  }

  added = Field { first_bit: @bits, width, is_signed, order: @order, hard }
  @advance(line, width)
  @fields.push(added)
  added
}

fn LayoutDraft.advance(edit self, line: Line, bits: i128) {
  require bits >= 0

  @bits = Size.of(@bits + bits) else fail line.mistake("the record is too long")
}

fn read_conversion(edit line: Line, stored: Field, decimals: Places) -> Source {
  units = if line.accept("scale") { line.amount(decimals) } else { i128(10.pow(decimals)) }
  scale = Scale.of(units) else fail line.mistake("a scale can't be 0, or have over 18 digits")
  offset = if line.accept("offset") { line.amount(decimals) } else { 0 }
  Source { field: stored, scale, offset, wraps: line.accept("wraps") }
}

fn LayoutDraft.finish(self) -> Layout {
  claim if succeeds { result.fields == @fields and 8 * result.size == @bits }

  if @bits == 0 or @bits % 8 != 0 {
    length = @bits.with_noun("bit", "bits")
    fail Mistake { line: @line, message: "`{@name}` has {length}, but needs 1 or more whole bytes" }
  }

  Layout(@name, @bits / 8, @fields, @sources)
}
