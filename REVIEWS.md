# Reviews

## 2027-01-09, at 55ea69f
**No bug found.**

Tried on the built program:
- 10,000 random sets of layouts and logs, against a separate version written from README.md. All the
  output matched, with `--audit` and with `--margin` and `--min-stretch` from 0 to their limits. The
  cases had costs of 0, many ties, 64-bit fields, negative scales, 30-digit offsets, 18 decimals,
  wrapping, and logs from empty to a few blocks long.
- About 40 odd or mistaken layouts files, and bad options. Each was read rightly or refused.
- Pipes, a link, a folder, swapped arguments, closed input and output, and a writer and a reader that
  each stalled for 70 s.
- Records cut short, the same log eight times over (101 MB), 20 MB each of zeros, noise and sync
  bytes, and 4.4 GB on standard input.

### For the owner to decide
These follow README.md or NOTES.md, but could hurt a user. They use examples/station.layouts unless
they say otherwise, and the worst is first.

1. **Good records between gaps are dropped, however many there are.** Take 1,040 good v3 records, with
   one `FF` byte on each side of the middle 1,000. The program gives 40 records, one gap of 15,001
   bytes and no ambiguous stretch, and `--audit` doesn't mention them. A margin shows such a record:
   one with five `FF` bytes on each side is `could be v3 (+12)` at `--margin 12`. But the ticket's
   `--margin 40 --min-stretch 30` hides it again, since it's only 14 bytes long. Should the example's
   gap cost less, or a gap say how many whole records would fit in it?
2. **A record that's cut short is completed from the filler after it.** Take a v1 record whose signal
   is 300, cut it after 10 bytes, and follow it with seven zeros and then good records. Its row has
   the signal 256, isn't ambiguous, and has nothing in the audit's columns. The only sign is the gap
   after it. Should the last record before a gap be marked?
3. **A clock that's set back just after a damaged record isn't listed as a jump.** With
   examples/clock.layouts, `A5A6A7A!A0A1A2` goes from 55 to 48 across the stray 33. The audit lists
   the stray and says `Jumps: none`, and the period is `time 53 to 50`, unmarked. Should a fall across
   a stray be listed, as one across a gap is?
4. **A layout with no rules takes the whole log.** Add `layout spare big-endian` and `skip 12 bytes`,
   and examples/station.log becomes 76 `spare` records with no readings. Should such a layout be
   refused, or warned of?
5. **Two bad dates that agree are shown as confirmed.** With examples/clock.layouts, `A5A6A7A8A!A"`
   gives `time 53 to 34`, unmarked, though both last times are outside the `usually` range. Only
   `--audit` shows the jump.
6. **`--min-stretch` keeps short ties,** which is NOTES.md's open question. Ordinary damage makes them:
   one v1 record that lacks its last byte leaves a 23-byte tie, which `--min-stretch 30` still lists.
7. **One long layout takes memory even if it never fits.** Adding a 64 KB layout with a four-byte sync
   word takes the 101 MB log from 136 MB to 923 MB, and a 1 MB one takes it to 2 GB. README.md warns
   of this only for layouts that fit nearly everywhere.
