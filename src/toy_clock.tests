// Layouts files for a toy station, whose logs can be written as text. A record is a letter and then
// its time, so "A5" has the time 53. Bytes that fit no layout, such as dots, make a gap.

pub const rises = "rises 1..3 cost 2"

// With no arguments, it has the costs, rules and layout of examples/clock.layouts. The rules begin
// on line 4. `sync` and `time` are layout a's, and `others` are the layouts that follow it.
pub fn clock(
  switch_cost: Int = 1,
  gap_cost: Int = 3,
  per_byte: Int = 2,
  rules: [Str] = [rises, "usually 48..57 cost 1"],
  sync: Str = "hard 0x41",
  time: Str = "",
  others: [Text] = [],
) -> Text {
  """
    switch cost {switch_cost}
    gap cost {gap_cost} per-byte {per_byte}
    reading time
    {rules.join("\n")}
    date by time
    {timed("a", sync, time)}
    {others.join("\n")}
    """
}

// A layout of two bytes. `sync` and `time` are the words that follow each one's type.
pub fn timed(name: Str, sync: Str, time: Str = "") -> Text {
  "layout {name} big-endian\ncheck u8 {sync}\nfield time u8 {time}"
}

// A layout whose records are just a C.
pub const untimed = "layout c big-endian\ncheck u8 hard 0x43"

// For `time`: it's one digit, so "A5" has the time 5, and 0 follows 9.
pub const wrapping_digit = "hard 48..57 offset -48 wraps"
