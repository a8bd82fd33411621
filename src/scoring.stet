// What a record costs, alone and after another. The catalog's rules are matched with each layout's
// fields once, so that scoring a record only walks a list.
part proofs/scoring

import ./catalog { Catalog, Cost, Layout, Reading, Rule, Source }
import ./costs { lands_within }
import ./field { Limits }

type ValueCheck { source: Source, rule: Rule }
  claim not @rule.kind.judges_steps

// The amount at which a reading wraps around.
type Cycle = i128 where it > 0

type StepCheck { before: Source, after: Source, cycle: Cycle?, rule: Rule }
  claim @rule.kind.judges_steps
  claim if @before.wraps or @after.wraps {
    @cycle is some(length) and length == costs.shared_cycle(@before, @after)
  } else {
    @cycle is none
  }

pub type Scoring {
  pub readonly catalog: Catalog,
  value_checks: List<List<ValueCheck>>,      // by layout
  step_checks: List<List<List<StepCheck>>>,  // by the earlier record's layout, and then the later's
}
  claim @value_checks.size == @catalog.layouts.size and @step_checks.size == @catalog.layouts.size
  claim every index, layout in @catalog.layouts {
    scores_values(@value_checks[index], @catalog.readings, layout)
  }
  claim every index, earlier in @catalog.layouts {
    scores_steps_from(@step_checks[index], @catalog, earlier)
  }

pub fn Scoring.new(take catalog: Catalog) -> Scoring {
  claim result.catalog == catalog

  value_checks = catalog.layouts.map(layout => list_value_checks(catalog, layout))
  step_checks = catalog.layouts.map(before => {
    catalog.layouts.map(after => list_step_checks(catalog, before, after))
  })

  Scoring { catalog, value_checks, step_checks }
}

fn list_value_checks(catalog: Catalog, layout: Layout) -> List<ValueCheck> {
  claim scores_values(result, catalog.readings, layout)

  var checks = List<ValueCheck>()
  for index, reading in catalog.readings {
    invariant scores_values(checks, catalog.readings[..index], layout)

    source = layout.sources[index] else continue
    spec others = checks
    for at, rule in reading.rules {
      invariant every log: List<u8> {
        every start: Size {
          checks.sum(check => check.cost(log, start))
            == others.sum(check => check.cost(log, start))
              + reading.rules[..at].sum(each => costs.of_value(each, source, log, start))
        }
      }

      if not rule.kind.judges_steps { checks.push(ValueCheck { source, rule }) }
    }
  }

  checks
}

fn list_step_checks(catalog: Catalog, earlier: Layout, later: Layout) -> List<StepCheck> {
  claim scores_steps(result, catalog.readings, earlier, later)

  var checks = List<StepCheck>()
  for index, reading in catalog.readings {
    invariant scores_steps(checks, catalog.readings[..index], earlier, later)

    before = earlier.sources[index] else continue
    after = later.sources[index] else continue
    cycle = shared_cycle(before, after)
    spec others = checks
    for at, rule in reading.rules {
      invariant every log: List<u8> {
        every start: Size {
          checks.sum(check => check.cost(log, start - earlier.size, start))
            == others.sum(check => check.cost(log, start - earlier.size, start))
              + reading.rules[..at].sum(
                each => costs.of_step(each, before, after, log, start - earlier.size, start)
              )
        }
      }

      if rule.kind.judges_steps { checks.push(StepCheck { before, after, cycle, rule }) }
    }
  }

  checks
}

// Where a counter was widened, only the part that both layouts store can be compared.
fn shared_cycle(before: Source, after: Source) -> Cycle? {
  first = cycle_of(before) else return cycle_of(after)
  second = cycle_of(after) else return first
  min(first, second)
}

fn cycle_of(source: Source) -> Cycle? {
  claim if result is some(length) {
    source.wraps and length == costs.cycle(source)
  } else {
    not source.wraps
  }

  hard = source.field.hard
  if source.wraps { (hard.high - hard.low + 1) * source.scale.abs() } else { none }
}

// The cost of the unusual readings in the record that begins at `start`.
pub fn Scoring.value_cost(self, log: [u8], layout: Size, start: Size) -> Int {
  claim layout < @catalog.layouts.size
    and result == costs.of_values(@catalog.readings, @catalog.layouts[layout], log, start)

  var total = 0
  for at, check in @value_checks[layout] {
    invariant total == @value_checks[layout][..at].sum(each => each.cost(log, start))

    if not check.rule.limits.has(check.source.value(log, start)) { total += check.rule.cost }
  }

  total
}

// The cost of the steps from the record that ends at `boundary` to the one that begins there.
pub fn Scoring.step_cost(self, log: [u8], earlier: Size, later: Size, boundary: Size) -> Int {
  spec layouts = @catalog.layouts
  claim earlier < layouts.size
    and later < layouts.size
    and result == costs.of_steps(@catalog.readings, layouts[earlier], layouts[later], log, boundary)

  earlier_start = boundary - @catalog.layouts[earlier].size
  var total = 0
  for at, check in @step_checks[earlier][later] {
    invariant total
      == @step_checks[earlier][later][..at].sum(each => each.cost(log, earlier_start, boundary))

    step = check.after.value(log, boundary) - check.before.value(log, earlier_start)
    if not allows_step(check.rule.limits, step, check.cycle) { total += check.rule.cost }
  }

  total
}

// Whether the step from the record at `from` to the one at `to` passes all of a reading's `rises`
// and `drifts` rules. A cost can't tell, since a rule may cost 0.
pub fn is_steady(
  reading: Reading,
  before: Source,
  after: Source,
  log: [u8],
  from: Size,
  to: Size,
) -> Bool {
  claim result
    == every rule in reading.rules { not costs.breaks_step(rule, before, after, log, from, to) }

  step = after.value(log, to) - before.value(log, from)
  cycle = shared_cycle(before, after)
  reading.rules.all(rule => not rule.kind.judges_steps or allows_step(rule.limits, step, cycle))
}

pub fn breaks_step(
  rule: Rule,
  before: Source,
  after: Source,
  log: [u8],
  from: Size,
  to: Size,
) -> Bool {
  claim result == costs.breaks_step(rule, before, after, log, from, to)

  if not rule.kind.judges_steps { return false }
  step = after.value(log, to) - before.value(log, from)
  not allows_step(rule.limits, step, shared_cycle(before, after))
}

// A reading that wraps may have gone around any number of times.
inline fn allows_step(limits: Limits, step: i128, cycle: Cycle?) -> Bool {
  claim if cycle is none { result == (limits.low <= step <= limits.high) }
  claim if cycle is some(length) {
    result == any turns: i128 { lands_within(limits, step, turns, length) }
  }

  length = cycle else return limits.has(step)
  if limits.has(step) { return true }
  beyond_low = step - limits.low
  is_allowed = beyond_low.floor_mod(length) <= limits.high - limits.low
  prove is_allowed == lands_within(limits, step, beyond_low.floor_div(length), length)
  is_allowed
}

// `earlier` is the layout of the latest record, if there has been one.
pub fn Scoring.switch_cost(self, earlier: Size?, later: Size) -> Cost {
  claim result == costs.of_switch(@catalog, earlier, later)

  if earlier is none or earlier == later { 0 } else { @catalog.switch_cost }
}
