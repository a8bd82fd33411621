# Reviews

## 2027-01-09, at 55ea69f
**No bug found.**

Tried on the built program:
- 10,000 random sets of layouts and logs, against a separate version written from README.md. All the
  output matched, with `--audit` and with `--margin` and `--min-stretch` from 0 to their limits. The
  cases had costs of 0, many ties, 64-bit fields, negative scales, 30-digit offsets, 18 decimals,
  wrapping, and logs from empty to a few blocks long.
- About 40 odd or mistaken layouts files, and bad options. Each was read rightly or refused.
- Pipes, a link, a folder, swapped arguments, closed input and output, and a writer and a reader that
  each stalled for 70 s.
- Records cut short, the same log eight times over (101 MB), 20 MB each of zeros, noise and sync
  bytes, and 4.4 GB on standard input.

### For the owner to decide
These follow README.md or NOTES.md, but could hurt a user. They use examples/station.layouts unless
they say otherwise, and the worst is first.

1. **Good records between gaps are dropped, however many there are.** Take 1,040 good v3 records, with
   one `FF` byte on each side of the middle 1,000. The program gives 40 records, one gap of 15,001
   bytes and no ambiguous stretch, and `--audit` doesn't mention them. A margin shows such a record:
   one with five `FF` bytes on each side is `could be v3 (+12)` at `--margin 12`. But the ticket's
   `--margin 40 --min-stretch 30` hides it again, since it's only 14 bytes long. Should the example's
   gap cost less, or a gap say how many whole records would fit in it?
2. **A record that's cut short is completed from the filler after it.** Take a v1 record whose signal
   is 300, cut it after 10 bytes, and follow it with seven zeros and then good records. Its row has
   the signal 256, isn't ambiguous, and has nothing in the audit's columns. The only sign is the gap
   after it. Should the last record before a gap be marked?
3. **A clock that's set back just after a damaged record isn't listed as a jump.** With
   examples/clock.layouts, `A5A6A7A!A0A1A2` goes from 55 to 48 across the stray 33. The audit lists
   the stray and says `Jumps: none`, and the period is `time 53 to 50`, unmarked. Should a fall across
   a stray be listed, as one across a gap is?
4. **A layout with no rules takes the whole log.** Add `layout spare big-endian` and `skip 12 bytes`,
   and examples/station.log becomes 76 `spare` records with no readings. Should such a layout be
   refused, or warned of?
5. **Two bad dates that agree are shown as confirmed.** With examples/clock.layouts, `A5A6A7A8A!A"`
   gives `time 53 to 34`, unmarked, though both last times are outside the `usually` range. Only
   `--audit` shows the jump.
6. **`--min-stretch` keeps short ties,** which is NOTES.md's open question. Ordinary damage makes them:
   one v1 record that lacks its last byte leaves a 23-byte tie, which `--min-stretch 30` still lists.
7. **One long layout takes memory even if it never fits.** Adding a 64 KB layout with a four-byte sync
   word takes the 101 MB log from 136 MB to 923 MB, and a 1 MB one takes it to 2 GB. README.md warns
   of this only for layouts that fit nearly everywhere.

## 2027-01-09, at ab68b42
**No bug found.** This review looked where the one above didn't.

Tried on a release build:
- 300 random logs of 262 to 600 KB, so longer than one batch of blocks, against a separate plain
  table. Records were 2 to 40,000 bytes, with margins up to 100 and `--min-stretch`. Every cost,
  stretch and row of the CSV matched.
- 100,000 random edits of examples/station.layouts. None crashed. Each was refused with its line or
  with what the file lacks, or gave rows that cover the log and costs that add up.
- The 24 given cases, a byte order mark, a file name that isn't UTF-8, records of up to 2^53 bytes,
  and a layouts file that took 75 s to arrive.
- Signals while it reads, searches and prints; non-blocking pipes; input that begins partway through
  a file; a reset socket; output that loses its last byte; one core; and its own output as the log.
  No run that was cut short exited with 0.
- A log that's cut short, added to, renamed over, copied over or edited while it's read.
- Up to 1,440 layouts, up to 2,305 readings in a record, and 4 million gaps.

### For the owner to decide
None of these breaks a stated rule, but each could hurt a user. They use examples/station.layouts, and
the worst is first. The seven above are still open.

1. **A change of firmware can be missed for good, even at `--margin 40`.** Take 100 v1 records that
   warm from 0 to 16 degrees, and then 1,000 v2 records at 16 degrees, all at 25.6 V. The program
   gives one v1 period and no ambiguous stretch, and the 1,000 rows say 24.00 degrees and 22.40 V.
   The misreading costs 12 once and a switch costs 60, so it takes `--margin 48` to show v2. `--audit`
   lists one jump there. Should README.md advise a margin of at least the switch's cost?
2. **A clock that leaps forward across a gap leaves no sign.** Take 200 v3 records a minute apart, and
   add 2^30 to the last 100 times. The audit lists the jump. With five `FF` bytes before those 100, it
   says `Jumps: none`, and the period is `time 1000000000 to 2073753764`, unmarked, which is 34 years.
   A record that's repeated just after a gap isn't listed either. Should the date have to rise across
   a gap, and by no more than some limit?
3. **One reset of the clock can remove every date.** Add a layout v4 that's v3 with `skip 4 bytes` in
   place of its time. 200 good v3 records are shown as v3, tied with v4. Set the clock back once among
   them, and all 200 become v4, with no times, no ambiguous stretch and an empty audit. README.md
   warns of a layout with few rules and no hard limits, but this one lacks just one rule.
4. **A rule under `date by` goes to the last reading that was declared.** Put `rises 1..300 cost 20`
   on the line after `date by time`. It's accepted as a rule for `signal`, and examples/station.log
   costs 934 in place of 174. Only `--audit` says whose rule it became. Should it be refused?
5. **Time and memory grow with the square of the number of layouts, even with a sync byte.** Try every
   order of v1's six parts after its sync byte. Those 720 layouts take 550 MB for the 919-byte example
   log, and 7 s for 600 KB. With both byte orders, the 1,440 take 2.2 GB and 38 s.
6. **A log that's edited in place while it's read can be read half old and half new.** Erase the first
   1,200 bytes of a 162 MB log and then its last 1,400, 10 ms after the start. The summary has just the
   later change, and the exit code is 0. A log that's cut short or copied over meanwhile is refused.

## 2027-01-09, the owner's decisions
Nothing above is still open.
- **Changed:** a rule below another reading's `date by` is refused, and a clock that falls across other
  records is listed as a jump.
- **Kept, and described in README.md:** a missed change of firmware, good records that are lost between
  gaps, and the memory that one long layout or many layouts take.
- **Kept:** a short stretch with a tie stays. Everything else stays as built too.
