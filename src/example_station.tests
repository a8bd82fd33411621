// The station in examples/, and records in its layouts. Every reading that isn't a parameter is
// steady and usual.

pub const layouts: Str = embed "../examples/station.layouts"

// A v1 or v2 record for this minute, at 25.6 V.
pub fn early_record(layout: Str, minute: Int, degrees: Int) -> List<u8> {
  (heat, volts) = (u8(2 * (degrees + 40)), u8(128))
  var record: List<u8> = [0xA5]
  record.put_be32(u32(1_000_000_000 + 60 * minute))
  record.put_be16(u16(minute))
  record.extend(if layout == "v1" { [heat, volts] } else { [volts, heat] })
  record.put_be16(300)
  record.push(0)
  record
}

// A v3 record at 10 degrees and 25 V, with a signal of 100.
pub fn v3_record(time: u32, event: u32) -> List<u8> {
  concat([[u8(0xA5)], time.le_bytes(), event.le_bytes(), [u8(0xE8), 0x03, 0xC4, 0x49, 0x06]])
}
