import random
import ./plain
import ./small_worlds

test "the least cost is the lowest of every way to read a small log" {
  for seed in 0..500 {
    var rng = random.new(seed)
    scoring = Scoring(small_worlds.random_catalog(edit rng))
    log = small_worlds.random_log(edit rng, seed % 8)
    costs = plain.all_ways(scoring.catalog, log).map(way => plain.cost(scoring.catalog, log, way))
    whole = Outlook(scoring, log, Survey(scoring, log, 0, log.size), last_checkpoint(scoring, log))
    expect whole.least_cost(scoring, log, ways.beginning) == costs.min()
  }
}
