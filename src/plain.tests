// Slow and obvious versions, written from README.md's words. They use the program's types, but call
// none of its functions.
import ./ambiguity { Rival, Stretch }
import ./catalog { Catalog, Reading, Rule, Source }
import ./field { Field }
import ./timeline { Run }

// Reads a field one bit at a time.
pub fn stored_number(field: Field, log: [u8], start: Int) -> i128 {
  var number = i128(0)
  for rank in 0..field.width {
    // The most significant bit comes first.
    bit = field.first_bit + if field.order is :big { rank } else { field.width - 1 - rank }
    place = if field.order is :big { 7 - bit % 8 } else { bit % 8 }
    value = i128((log[start + bit / 8] >> place) & 1)
    number = if rank == 0 and field.is_signed { -value } else { number * 2 + value }
  }

  number
}

// A record, or one byte of a gap if `layout` is none.
pub data Piece { start: Int, end: Int, layout: Size? }

// Every way to read the log from `start` on.
pub fn all_ways(catalog: Catalog, log: [u8], start: Int = 0) -> List<List<Piece>> {
  if start == log.size { return [[]] }
  var ways = List<List<Piece>>()
  for first in pieces_at(catalog, log, start) {
    for rest in all_ways(catalog, log, first.end) { ways.push([first] + rest) }
  }

  ways
}

pub fn pieces_at(catalog: Catalog, log: [u8], start: Int) -> List<Piece> {
  var pieces: List<Piece> = [Piece { start, end: start + 1, layout: none }]
  for index, layout in catalog.layouts {
    if start + layout.size > log.size { continue }
    if layout.fields.all(
      each => each.hard.low <= stored_number(each, log, start) <= each.hard.high
    ) {
      pieces.push(Piece { start, end: start + layout.size, layout: index })
    }
  }

  pieces
}

pub fn cost(catalog: Catalog, log: [u8], way: [Piece]) -> Int {
  var total = 0
  for i, piece in way {
    previous = way.get(i - 1)
    if piece.layout is none {
      total += catalog.gap_byte_cost
      if not (previous is some(Piece { layout: none, .. })) { total += catalog.gap_cost }
    } else {
      latest = way[..i].last_where(earlier => earlier.layout is not none)
      if latest is some(record) and record.layout != piece.layout { total += catalog.switch_cost }
      for index in 0..catalog.readings.size {
        total += reading_cost(catalog, log, index, previous, piece)
      }
    }
  }

  total
}

fn reading_cost(catalog: Catalog, log: [u8], index: Int, previous: Piece?, record: Piece) -> Int {
  reading = catalog.readings[index]
  source = source_in(catalog, record, index) else return 0
  value = converted(source, log, record.start)
  var total = 0
  for rule in reading.rules.filter(each => each.kind is :usually) {
    if value < rule.limits.low or value > rule.limits.high { total += rule.cost }
  }

  neighbor = previous else return total
  earlier = source_in(catalog, neighbor, index) else return total
  step = value - converted(earlier, log, neighbor.start)
  for rule in step_rules(reading) {
    if not passes(rule, step, [earlier, source]) { total += rule.cost }
  }

  total
}

fn step_rules(reading: Reading) -> List<Rule> {
  reading.rules.filter(rule => rule.kind is :rises | :drifts)
}

pub fn passes(rule: Rule, step: i128, sources: [Source]) -> Bool {
  cycles = sources.filter(each => each.wraps).map(each => {
    (each.field.hard.high - each.field.hard.low + 1) * each.scale.abs()
  })

  var shifted = step
  if cycles.min() is some(cycle) {
    while shifted > rule.limits.high { shifted -= cycle }
    while shifted < rule.limits.low { shifted += cycle }
  }

  rule.limits.low <= shifted <= rule.limits.high
}

// Whether these, the first or last two records of a period, confirm its date by that reading.
pub fn confirm(catalog: Catalog, log: [u8], index: Int, records: [Run]) -> Bool {
  [earlier, later] = records else return false
  source = catalog.layouts[later.layout else panic("a gap")].sources[index] else panic("no date")
  step = converted(source, log, later.start) - converted(source, log, earlier.start)
  earlier.end == later.start
    and step_rules(catalog.readings[index]).all(rule => passes(rule, step, [source]))
}

fn source_in(catalog: Catalog, piece: Piece, index: Int) -> Source? {
  catalog.layouts[try piece.layout].sources[index]
}

pub fn converted(source: Source, log: [u8], start: Int) -> i128 {
  stored_number(source.field, log, start) * source.scale + source.offset
}

// The cheapest way. At the first piece where two such ways differ, it keeps the latest layout if it
// can, or else takes the one that's listed first, or else a gap.
pub fn chosen_way(catalog: Catalog, log: [u8]) -> List<Piece> {
  ways = all_ways(catalog, log)
  ways.min_by(way => (cost(catalog, log, way), preferences(catalog, way))) else panic("no way")
}

fn preferences(catalog: Catalog, way: [Piece]) -> List<Int> {
  List.filled_by(way.size, i => {
    latest = way[..i].last_where(earlier => earlier.layout is not none)
    preference(catalog, latest?.layout, way[i])
  })
}

pub fn preference(catalog: Catalog, latest_layout: Size?, piece: Piece) -> Int {
  layout = piece.layout else return catalog.layouts.size
  if latest_layout == layout { -1 } else { layout }
}

pub fn runs(way: [Piece]) -> List<Run> {
  var found = List<Run>(), start = 0
  for i, piece in way {
    if i + 1 < way.size and way[i + 1].layout == piece.layout { continue }
    found.push(Run { start, end: piece.end, layout: piece.layout })
    start = piece.end
  }

  found
}

// A byte is ambiguous if a way that's within the margin has it in a piece that wasn't chosen.
pub fn ambiguous(catalog: Catalog, log: [u8], chosen: [Piece], margin: Int) -> List<Stretch> {
  least = cost(catalog, log, chosen)
  var rivals_at = List.filled(log.size, List<Rival>())
  for way in all_ways(catalog, log) {
    extra_cost = cost(catalog, log, way) - least
    for piece in way {
      if extra_cost > margin or chosen.has(piece) { continue }
      for at in piece.start..piece.end {
        rivals_at[at].push(Rival { layout: piece.layout, extra_cost })
      }
    }
  }

  stretches(catalog, rivals_at)
}

// Each layout, and then none.
pub fn labels(catalog: Catalog) -> List<Size?> {
  List<Size?>.filled_by(catalog.layouts.size, index => index) + [none]
}

// Joins the neighboring bytes that have rivals.
pub fn stretches(catalog: Catalog, rivals_at: [List<Rival>]) -> List<Stretch> {
  var found = List<Stretch>(), start = 0
  for end in 0..=rivals_at.size {
    if end < rivals_at.size and not rivals_at[end].is_empty() { continue }
    all = rivals_at[start..end].flat_map(each => each)
    rivals = labels(catalog).filter_map(label => {
      all.filter(rival => rival.layout == label).sorted_by(rival => rival.extra_cost).first()
    })

    if start < end { found.push(Stretch { start, end, rivals }) }
    start = end + 1
  }

  found
}
