// Why the lists of checks cost what the catalog's rules do.
part of scoring

spec fn ValueCheck.cost(self, log: [u8], start: Int) -> Int {
  costs.of_value(@rule, @source, log, start)
}

spec fn StepCheck.cost(self, log: [u8], from: Int, to: Int) -> Int {
  costs.of_step(@rule, @before, @after, log, from, to)
}

spec fn scores_values(checks: [ValueCheck], readings: [Reading], layout: Layout) -> Bool {
  every log: List<u8> {
    every start: Size {
      checks.sum(check => check.cost(log, start)) == costs.of_values(readings, layout, log, start)
    }
  }
}

spec fn scores_steps(
  checks: [StepCheck],
  readings: [Reading],
  earlier: Layout,
  later: Layout,
) -> Bool {
  every log: List<u8> {
    every start: Size {
      checks.sum(check => check.cost(log, start - earlier.size, start))
        == costs.of_steps(readings, earlier, later, log, start)
    }
  }
}

spec fn scores_steps_from(lists: [List<StepCheck>], catalog: Catalog, earlier: Layout) -> Bool {
  lists.size == catalog.layouts.size and every index, later in catalog.layouts {
    scores_steps(lists[index], catalog.readings, earlier, later)
  }
}
