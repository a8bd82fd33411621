# A toy for trying `--audit`. A record is an A and then its time, so "A5" has the time 53.

switch cost 1
gap cost 3 per-byte 2

reading time
  rises 1..3 cost 2
  usually 48..57 cost 1

date by time

layout a big-endian
  check u8 hard 0x41
  field time u8
