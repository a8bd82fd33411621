// What a record costs, alone and after another. The catalog's rules are matched with each layout's
// fields once, so that scoring a record only walks a list.
import ./catalog { Catalog, Cost, Layout, Rule, Source }
import ./field { Limits }

type ValueCheck { source: Source, rule: Rule }

// The amount at which a reading wraps around.
type Cycle = i128 where it > 0

type StepCheck { before: Source, after: Source, cycle: Cycle?, rule: Rule }

pub type Scoring {
  pub readonly catalog: Catalog,
  value_checks: List<List<ValueCheck>>,      // by layout
  step_checks: List<List<List<StepCheck>>>,  // by the earlier record's layout, and then the later's
}

pub fn Scoring.new(take catalog: Catalog) -> Scoring {
  value_checks = catalog.layouts.map(layout => list_value_checks(catalog, layout))
  step_checks = catalog.layouts.map(before => {
    catalog.layouts.map(after => list_step_checks(catalog, before, after))
  })

  Scoring { catalog, value_checks, step_checks }
}

fn list_value_checks(catalog: Catalog, layout: Layout) -> List<ValueCheck> {
  var checks = List<ValueCheck>()
  for index, reading in catalog.readings {
    source = layout.sources[index] else continue
    for rule in reading.value_rules { checks.push(ValueCheck { source, rule }) }
  }

  checks
}

fn list_step_checks(catalog: Catalog, earlier: Layout, later: Layout) -> List<StepCheck> {
  var checks = List<StepCheck>()
  for index, reading in catalog.readings {
    before = earlier.sources[index] else continue
    after = later.sources[index] else continue

    // Where a counter was widened, only the part that both layouts store can be compared.
    cycle = [before, after].filter_map(source => cycle_of(source)).min()
    for rule in reading.step_rules { checks.push(StepCheck { before, after, cycle, rule }) }
  }

  checks
}

fn cycle_of(source: Source) -> Cycle? {
  hard = source.field.hard
  if source.wraps { (hard.high - hard.low + 1) * source.scale.abs() } else { none }
}

// The cost of the unusual readings in the record that begins at `start`.
pub fn Scoring.value_cost(self, log: [u8], layout: Size, start: Size) -> Int {
  var total = 0
  for check in @value_checks[layout] {
    if not check.rule.limits.has(check.source.value(log, start)) { total += check.rule.cost }
  }

  total
}

// The cost of the jumps from the record that ends at `boundary` to the one that begins there.
pub fn Scoring.step_cost(self, log: [u8], earlier: Size, later: Size, boundary: Size) -> Int {
  earlier_start = boundary - @catalog.layouts[earlier].size
  var total = 0
  for check in @step_checks[earlier][later] {
    step = check.after.value(log, boundary) - check.before.value(log, earlier_start)
    if not allows_step(check.rule.limits, step, check.cycle) { total += check.rule.cost }
  }

  total
}

// A reading that wraps may have gone around any number of times.
inline fn allows_step(limits: Limits, step: i128, cycle: Cycle?) -> Bool {
  claim if cycle is none { result == (limits.low <= step <= limits.high) }
  claim if cycle is some(length) {
    result == any turns: i128 { lands_within(limits, step, turns, length) }
  }

  length = cycle else return limits.has(step)
  if limits.has(step) { return true }
  beyond_low = step - limits.low
  is_allowed = beyond_low.floor_mod(length) <= limits.high - limits.low
  prove is_allowed == lands_within(limits, step, beyond_low.floor_div(length), length)
  is_allowed
}

spec fn lands_within(limits: Limits, step: Int, turns: Int, cycle: Int) -> Bool {
  limits.low <= step - turns * cycle <= limits.high
}

// `earlier` is the layout of the latest record, if there has been one.
pub fn Scoring.switch_cost(self, earlier: Size?, later: Size) -> Cost {
  if earlier is none or earlier == later { 0 } else { @catalog.switch_cost }
}
