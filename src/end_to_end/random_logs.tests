// Compares all that the command prints with what the plain versions do.
import random
import server/scenarios { CommandResult }
import ../catalog { Catalog }
import ../layouts_file
import ../main { run_on, sample_layouts }
import ../plain_report
import ../plain_table
import ../wide_worlds

fn expect_plain_report(catalog: Catalog, bytes: [u8], margin: Int) {
  text = wide_worlds.layouts_text(catalog)
  findings = plain_table.findings(catalog, bytes, margin)
  expect run_on(text, bytes, "--margin {margin}", from: :file)
    == CommandResult { stdout: plain_report.text(catalog, bytes, findings) }
  audited = run_on(text, bytes, "--margin {margin} --audit", from: :file)
  expect audited
    == CommandResult { stdout: plain_report.text(catalog, bytes, findings, is_audited: true) }
  expect_costs_to_add_up(audited.stdout)
}

// This reads only what was printed, so it shares no belief about the rules with either version.
fn expect_costs_to_add_up(printed: Str) {
  (report, some(csv)) = printed.cut_text("\nRecords:\n") else panic("there's no CSV")
  costs = report.lines().filter_map(line => line.cut_text(", at a cost of ").1?.to_int())
  expect costs[1..].sum() == costs[0]
  cells = csv.lines()[1..].map(line => line.split(',').list())
  expect cells.sum(row => row[row.size - 3].to_int() else panic("not a cost")) == costs[0]
}

test "the output is the plain versions', for random layouts and logs" with scenarios {
  for seed in 0..150 {
    var rng = random.new(seed)
    unit = [1, 1000][seed % 2]
    catalog = wide_worlds.random_catalog(edit rng, unit)
    bytes = wide_worlds.random_log(edit rng, catalog, rng.below(200))
    expect_plain_report(catalog, bytes, rng.below(4) * unit)
  }
}

test "the output is the plain versions' at the widest margin, with costs up to a million"
    with scenarios {
  for seed in 0..20 {
    var rng = random.new(seed)
    catalog = wide_worlds.random_catalog(edit rng, 125_000)
    expect_plain_report(catalog, wide_worlds.random_log(edit rng, catalog, 60), 1_000_000_000_000)
  }
}

test "the output is the plain versions' for a log of two blocks, whose CSV takes several writes"
    with scenarios {
  var rng = random.new(1)
  catalog = layouts_file.parse(sample_layouts)
  expect_plain_report(catalog, wide_worlds.random_log(edit rng, catalog, 20_000), 0)
}
