# Three generations of firmware for a surface detector station.

switch cost 60
gap cost 40 per-byte 2      # A lone record inside a gap saves less than a second gap costs.

reading time                # GPS seconds
  rises 1..300 cost 20
reading event               # a counter
  rises 1..3 cost 15
reading temperature decimals 2
  usually -25..50 cost 8
  drifts 2 cost 6
reading battery decimals 2
  usually 22..29 cost 8
  drifts 0.5 cost 6
reading signal              # ADC counts
  usually 20..900 cost 2

date by time

layout v1 big-endian
  check u8 hard 0xA5
  field time u32
  field event u16 wraps
  field temperature u8 hard 0..220 scale 0.5 offset -40
  field battery u8 hard 0..160 scale 0.2
  field signal u16 hard 0..1023
  skip 1 byte

# The same size as v1, with two fields swapped.
layout v2 big-endian
  check u8 hard 0xA5
  field time u32
  field event u16 wraps
  field battery u8 hard 0..160 scale 0.2
  field temperature u8 hard 0..220 scale 0.5 offset -40
  field signal u16 hard 0..1023
  skip 1 byte

layout v3 little-endian
  check u8 hard 0xA5
  field time u32
  field event u32 wraps
  field temperature i16 hard -4000..7000 scale 0.01
  field battery u12 hard 0..3200 scale 0.01
  field signal u12
