// Which dates are marked as unconfirmed.
import ./layouts_file
import ./scoring { Scoring }
import ./search

const example: Str = embed "../examples/station.layouts"

fn summary_of(layouts: Str, log: [u8]) -> Text {
  catalog = layouts_file.parse(layouts)
  describe(catalog, log, search.search(Scoring(catalog), log, 0))
}

// A record in the example's third layout. Its other readings are steady and usual.
fn v3_record(time: u32, event: u32) -> List<u8> {
  concat([[u8(0xA5)], time.le_bytes(), event.le_bytes(), [u8(0xE8), 0x03, 0xC4, 0x49, 0x06]])
}

// Twenty records, a minute apart.
fn good_records(first_time: u32) -> List<List<u8>> {
  List.filled_by(20, n => v3_record(first_time + 60 * u32(n), u32(n)))
}

test "a stray record after a gap doesn't date a period without a warning" {
  log = good_records(1_000_000_000).join([]) + List.filled(5, u8(0xFF)) + v3_record(7, 20)
  expect summary_of(example, log)
    .contains("\n  bytes 0..298: v3, 21 records, time 1000000000 to 7 (unconfirmed)\n")
}
