// Which dates are marked as unconfirmed.
import random
import ./example_station { v3_record }
import ./layouts_file
import ./plain
import ./plain_report
import ./scoring { Scoring }
import ./search
import ./small_worlds

pub fn written(catalog: Catalog, log: [u8], findings: Findings) -> Text {
  var bytes = List<u8>()
  write(catalog, log, findings, part => bytes.extend(part))
  bytes.into_text() else panic("the summary isn't text")
}

fn summary_of(log: [u8]) -> Text {
  catalog = layouts_file.parse(example_station.layouts)
  written(catalog, log, search.search(Scoring(catalog), log, 0))
}

// Twenty records, a minute apart.
fn good_records(first_time: u32) -> List<List<u8>> {
  List.filled_by(20, n => v3_record(first_time + 60 * u32(n), u32(n)))
}

test "a stray record after a gap doesn't date a period without a warning" {
  log = good_records(1_000_000_000).join([]) + List.filled(5, u8(0xFF)) + v3_record(7, 20)
  expect summary_of(log)
    .contains("\n  bytes 0..298: v3, 21 records, time 1000000000 to 7 (unconfirmed)\n")
}

test "no flipped bit in an end record's clock gives an unmarked date that's five minutes out" {
  for first_time in [u32(1_000_000_000), 0x3FFF_FF00, 0x5555_5555] {
    for bit in 0..32 {
      for end in [0, 19] {
        true_time = first_time + 60 * u32(end)
        wrong_time = true_time ^ (1 << bit)
        var records = good_records(first_time)
        records[end] = v3_record(wrong_time, u32(end))
        text = summary_of(records.join([]))
        if (Int(wrong_time) - true_time).abs() >= 300 {
          expect text.contains(" {wrong_time} (unconfirmed)") and text.count("(unconfirmed)") == 1
        }
      }
    }
  }
}

test "the marks on dates are the plain version's, for every way to read a small log" {
  for seed in 0..300 {
    var rng = random.new(seed)
    catalog = Catalog { ..small_worlds.random_catalog(edit rng), date_reading: seed % 2 }
    log = small_worlds.random_log(edit rng, 7)
    for way in plain.all_ways(catalog, log) {
      findings = Findings { cost: 0, runs: plain.runs(way), ambiguous: [] }
      (expected, _) = plain_report.text(catalog, log, findings).cut_text("\nRecords:")
      expect written(catalog, log, findings) == expected
    }
  }
}
