# unmarked

A cosmic ray observatory's stations changed the format of their records over the years, and never
wrote a version number. `unmarked` works out which format each record in a station's log has, and so
where its firmware changed. It also converts the records to CSV.

You give it the raw log, and a *layouts file*. A *layout* is one format that the station may have
used: a record of a fixed size, whose integer fields store *readings* such as the time or the
temperature. The file also sets a *cost* for each unlikely thing, such as a reading that's out of its
usual range or a *switch* from one layout to another. You state every cost, and the program has none
of its own.

The program divides the whole log into records and *gaps*, which are the bytes that it leaves
unread. It picks the division with the lowest total cost, and tells you wherever another costs the
same.

## Running it
Build the program with `stet release -o out/unmarked`. Then run it on the example station, whose
firmware had three versions:

    $ out/unmarked examples/station.layouts examples/station.log --show summary
    72 records and 7 bytes of gaps, at a cost of 174

    Periods:
      bytes 0..323: v1, 27 records, time 1000000055 to 1000001699
      bytes 324..575: v2, 21 records, time 1000001771 to 1000002976
      bytes 583..918: v3, 24 records, time 1000003054 to 1000004559

    Gaps:
      bytes 576..582

    Ambiguous stretches:
      bytes 264..323: could be v2 (tie)

This is the *summary*. Its first line gives the totals, and a section with nothing in it says `none`.
- A *period* is the time that the station spent on one layout. It runs from that layout's first record
  to its last before the next switch, and includes any gaps between them. Its line ends with its first
  and last [dates](#dates).
- The gap here is seven bytes between the v2 records and the v3 records.
- An *ambiguous stretch* is a range of bytes that could be read another way. Here the last five v1
  records cost the same as v2 records, which is a [tie](#ties). So the firmware may have changed as
  early as byte 264.

Positions count bytes from 0, and a range includes both its ends. The summary's counts have thousands
separators, as in `1,200 records`, while its costs, positions and readings have none.

The converted records are CSV, with a row for each record and each gap:

    $ out/unmarked examples/station.layouts examples/station.log --show records | head -3
    start,bytes,layout,ambiguous,time,event,temperature,battery,signal
    0,12,v1,no,1000000055,65520,1.00,25.60,343
    12,12,v1,no,1000000129,65521,2.00,25.60,106

A row gives its first byte, its length, its layout or the word `gap`, and whether any of its bytes is
in an ambiguous stretch. Then it has a column for each reading, which is blank in a gap or if the
layout lacks that reading. A counter that wrapped is printed as it was stored.

The cheapest answer isn't always what the station wrote, so read
[what the costs can hide](#what-the-costs-can-hide) before you rely on one.

### Options
The command is `unmarked LAYOUTS LOG`, with any of these options. LOG may be `-`, for standard input.

| Option | What it does |
|-|-|
| `--show WHAT` | It prints the `summary`, the `records` or `all`. The default is `all`, which prints the summary, a line `Records:` and the CSV. |
| `--margin COST` | Bytes are also ambiguous if another way to read them costs up to COST more. See [Ties](#ties). |
| `--min-stretch BYTES` | It leaves out the ambiguous stretches that are shorter than BYTES and have no tie. See [Short stretches](#short-stretches). |
| `--audit` | It adds what each record paid, and which readings to distrust. See [The audit](#the-audit). |
| `--help` | It lists these options. |

COST and BYTES are whole numbers from 0, the default, to 1,000,000,000,000.

A run that finishes exits with 0, even with gaps or ties. The exit code is 2 if an argument or a file
can't be used, 3 if output was lost, and 141 if the reader of a pipe went away, as `head` does.

A log that's edited in place while it's read can be read half old and half new.

## The layouts file
[examples/station.layouts](examples/station.layouts) is a complete layouts file. `#` begins a
comment, and indentation means nothing. A range is `LOW..HIGH`, with both ends included, or a single
number. Numbers are exact decimals or `0x` hex, and a cost is a whole number from 0 to 1,000,000.

| Line | Meaning |
|-|-|
| `switch cost C` | A record pays C if the latest record before it has another layout, even across a gap. This line is required. |
| `gap cost C per-byte B` | A gap pays C, plus B for each of its bytes. This line is required. |
| `reading NAME [decimals N]` | This declares a quantity that layouts may store. Readings go before layouts, and each is followed by its rules. |
| `usually RANGE cost C` | A record pays C if the reading is outside the range. |
| `rises RANGE cost C` | A record pays C unless the reading has risen by that much since the previous record. |
| `drifts D cost C` | A record pays C if the reading has moved by more than D since the previous record. |
| `date by NAME` | Each period shows this reading from its first and last records. See [Dates](#dates). |
| `layout NAME big-endian` | This begins a layout, which may be `little-endian` instead. It's followed by its parts in order, which add up to whole bytes. |
| `field NAME TYPE [hard RANGE] [scale S] [offset O] [wraps]` | This part stores a reading, which is the stored number × S + O. |
| `check TYPE hard RANGE` | This part is a number that isn't a reading, such as a *sync byte* that begins every record. It's refused without `hard`. |
| `skip N bits` | This part is ignored. Its size may be in `bytes` instead. |

- A `usually`, `rises` or `drifts` line is a *rule* for the latest `reading` above it. It's refused if
  a `date by` line that names another reading lies anywhere between them. That reading's own `date by`
  may lie there, and so may `switch` or `gap`.
- A TYPE is `u1` to `u64`, or `i1` to `i64` in two's complement. Big-endian layouts fill each byte
  from its top bit, and little-endian ones from its bottom bit.
- `hard` limits the **stored** number, before it's scaled. A record that breaks one can't have that
  layout. The rules judge the converted reading.
- `rises` and `drifts` apply when the previous record ends just where this one begins and both have
  the reading, whatever their layouts. Such records *touch*, and the reading's change is a *step*.
- `wraps` says that the stored number goes from the top of its hard range, or of its type, back to
  the bottom. A step then passes if it would after some number of whole cycles.

The cost of a log is the sum of what its records and gaps pay.

## Dates
A period's dates are the `date by` reading of its first and last records. One damaged record can make
either wrong, so a date is marked unless the record next to it confirms it:

    bytes 0..298: v3, 21 records, time 1000000000 to 7 (unconfirmed)

The first date is confirmed if the period's first two records touch, with no gap between them, and
the step from one to the other passes every `rises` and `drifts` rule of that reading. The last date
is judged likewise, by the last two records.
- Wrapping counts as it does in the scoring, and a rule counts even if it costs 0. `usually` rules and
  other readings don't count. If the reading has no `rises` or `drifts` rule, touching is enough.
- Records of another period confirm nothing, so a period of one record has both dates unconfirmed.
- A period whose layout lacks the `date by` reading shows no dates, and so no mark.

An unmarked date can still be wrong. Two wrong records that agree confirm each other, and an error
that's small enough to pass the rules goes unseen. A clock that jumps in the middle of a period isn't
marked, but [the audit](#the-audit) looks for that.

## Ties
A byte is ambiguous if another way to read the whole log costs the same and puts it in a different
record, or in a gap instead of a record, or the reverse. With `--margin COST`, ways that cost up to
that much more count too. Each stretch lists what else some of its bytes could be, and the least
that each would add, as in `could be v1 (+6) or a gap (tie)`.

Of the ways that tie, the one that's shown keeps the current layout for as long as it can, then
takes the first layout in the file, and then a gap.

### Short stretches
A margin can list hundreds of short stretches around damage. `--min-stretch BYTES` leaves out those
that are shorter than BYTES, with any `--show`, `--margin` and `--audit`.
- A stretch's length includes both ends, so `bytes 4..5` is 2 bytes long. One of exactly BYTES stays.
- **A stretch with a `(tie)` always stays,** whole, since ties are always disclosed. So the option
  does nothing without a margin.
- A stretch that's left out has no line. If none remains, the section says `none`.
- A row of the CSV says `yes` just when one of its bytes is in a stretch that remains, and the audit's
  `(ambiguous)` marks follow the rows. Nothing else changes.

## The audit
`--audit` judges the chosen records, with any `--show` and `--margin`. It adds three sections to the
summary and three columns to the CSV, and changes nothing else. In
[examples/clock.layouts](examples/clock.layouts) a record is an `A` and then a byte of time. This
log has a damaged record, then a reboot in a gap, and then a clock that leaps:

    $ printf 'A5A6A!.A0A1A7A8' | out/unmarked examples/clock.layouts - --audit
    ...
    Costs:
      1 gap, at a cost of 5
      line 7, time rises: 2 records, at a cost of 4
      line 8, time usually: 1 record, at a cost of 1

    Stray readings:
      bytes 4..5: time 33

    Jumps:
      bytes 7..8: time 54 to 48 across a gap
      bytes 11..12: time 49 to 55

    Records:
    start,bytes,layout,ambiguous,time,audit:cost,audit:broke,audit:stray
    0,2,a,no,53,0,,
    2,2,a,no,54,0,,
    4,2,a,no,33,3,time:rises time:usually,time
    6,1,gap,no,,5,,
    7,2,a,no,48,0,,
    9,2,a,no,49,0,,
    11,2,a,no,55,2,time:rises,
    13,2,a,no,56,0,,

**Each reading is judged separately.**
- A *step* joins two touching records that both have the reading, whatever their layouts. It fails if
  it breaks any `rises` or `drifts` rule, even one that costs 0. Wrapping counts as in the scoring.
- A record's reading is *stray* if it has a failed step, in or out, and no passing one. `usually`
  rules don't count.
- A *jump* is a failed step at neither end of which that reading is stray.
- The `date by` reading can also jump between records that don't touch, which costs nothing. Take, in
  order, all the records that have it, except those where it's stray. Two in a row that don't touch
  make a jump if neither wraps the reading, and it falls. It's `across a gap` if a gap lies anywhere
  between them, and otherwise `across other records`, whether those are stray or lack the reading.

**The columns** follow the readings. A list is separated by spaces, in the layouts file's order, and
is blank if it's empty, as a gap's are.
- `audit:cost` is what the row paid. A record pays for its switch, its `usually` rules and the steps
  into it. A gap pays its whole cost.
- `audit:broke` has each rule that the record broke, even at cost 0. A step's rules belong to its
  later record, and two broken rules of one kind appear twice.
- `audit:stray` names the record's stray readings.

**The sections** follow the ambiguous stretches, and an empty one says `none`.
- Costs has switches, then gaps, then each rule by its line in the layouts file. A line is left out
  just when its count is 0. The lines add up to the total cost, and so do the rows.
- The other two have a line for each record concerned, in the log's order, with its readings in the
  file's order. A jump is listed at its later record.
- Such a line ends in `(ambiguous)` if its record's row is marked ambiguous, or the earlier record's
  of any jump on it.

**Its limits:**
- Damage that's small enough to pass the rules goes unseen. A reading with no `rises` or `drifts`
  rule is never stray, and nor is one with no step in or out, as in a record between two gaps.
- A good reading whose only neighbor is damaged is stray too.
- Two damaged readings in a row that agree with each other aren't stray, but may show as jumps.
- Across a gap, a stray reading or a record that lacks the reading, only a fall of the `date by`
  reading is seen. A leap forward isn't listed there, and nor is a change in any other reading.

## What the costs can hide
The answer is the cheapest under your costs, which isn't always what the station wrote.

### A missed change of firmware
**A change is missed when misreading the records costs less than switching.** Take the example
station, with 100 v1 records that warm from 0 to 16 degrees and then 1,000 v2 records at 16 degrees,
all at 25.6 V. Read as v1, those 1,000 say 24.00 degrees and 22.40 V, which are usual and steady. So
the misreading pays 12, once, where a switch costs 60. You get one v1 period, and no ambiguous
stretch even at `--margin 40`. The log can't settle which is right, so look for such a change:
- **Use a margin of the switch's cost,** which is `--margin 60` here. The stretch then says
  `could be v2 (+48)`.
- **Use twice that for a period inside another,** as when v1 gives way to v2 and then comes back,
  since that takes two switches. Either margin is enough unless the true records pay more for their
  rules than the misread ones do.
- **Look at [the audit's](#the-audit) jumps.** Readings that jump together may be where the layout
  changed. Here it lists `temperature 16.00 to 24.00, battery 25.60 to 22.40` at the first v2 record.

### Good records between gaps
**Good records become part of a gap when that costs less than keeping them,** however many there are.
With the example's `gap cost 40 per-byte 2`, 1,000 good v3 records with one `FF` byte on each side of
every one become a single gap, with no rows of their own and no ambiguous stretch. Keeping one would
open another gap, for 40, and save only 14 bytes at 2 each. `--margin 12` shows each as
`could be v3 (+12)`, unless `--min-stretch` leaves it out.

To keep such records, **make `gap cost` less than `per-byte` times the size of your shortest record.**
Leave room for any `usually` rules that a good record may break, and for the switch if its layout
isn't that of the records around it. The example's shortest has 12 bytes, so `gap cost 20 per-byte 2`
or `gap cost 40 per-byte 4` keeps all 1,000. But noise that happens to fit a layout is then kept too,
and a lone record has no neighbor to be checked against.

### A layout that lacks a reading
A layout pays nothing for a reading that it lacks, so one with few rules and no hard limits will win
too easily. **Even a layout that lacks just one reading can win the whole log,** since it never pays
when that reading breaks a rule, as a clock does when it's set back.

### A record that's cut short
**A record that's cut short can be completed from the filler after it,** and its row may then have
a wrong reading with no mark.

## Speed and memory
On four cores, a simulated log of 101 MB with the example's layouts takes 1.6 s, or 2.4 s with its 8
million rows of CSV, and 140 MB of memory. The log is held in memory, and time grows in proportion
to it. Without their hard limits those layouts fit at every byte, and it takes 8 to 20 times as long.

Memory has no set limit, and **two things take a lot of it even with a sync byte:**
- **One long layout, even if it never fits.** The log is searched in blocks whose size grows with the
  square root of the longest layout's size times the log's. Adding one layout of 64 KB, with a
  four-byte sync word that's nowhere in the log, takes that 101 MB log from 140 MB to over 900 MB.
- **Many layouts, however short the log is.** This grows with the square of their number, since the
  rules are prepared for every pair. 720 layouts with a sync byte take over 500 MB for the 919-byte
  example log, and 360 take about 140 MB.

So leave out any layouts that the station can't have used.

A sync byte or another tight limit is still worth giving to each layout. Layouts that fit nearly
everywhere are costly in three more ways:
- **Long records take still more memory.** Three layouts of 4 KB take 1.5 GB for a log of 100 MB.
  Three of 64 KB take 2.6 GB for a log of 20 MB.
- **Many layouts take time.** Thirty take 100 s for 20 MB, or 3 s with a sync byte.
- **So does a wide margin.** With a switch that costs 60, `--margin 1000` takes about 20 times as long.

`--audit` about doubles the time for that simulated log. It takes no more memory, since its lines are
written as they're found. A contrived log of 100 MB, in which all 50 million records are stray,
takes 40 s.

## What's proved and what's tested
A *claim* is a statement in the source that `stet prove` proves for every input. The tests, which
`stet test --scripts` runs, try only some inputs.

**These are proved,** for any layouts, log and margin:
- The chosen records and gaps cover the log exactly once, and no gap is shown in two parts.
- Every record is whole, and keeps all its layout's hard limits.
- The total cost is the cost of those records and gaps, and no other way to read the log costs less.
- If another way ties, or comes within the margin, every byte that it reads differently is in an
  ambiguous stretch. The stretch names the other layout, or a gap, and doesn't overstate what it
  would add to the cost.
- `--min-stretch` then leaves out just the stretches that are shorter than BYTES and have no tie, so
  every tie is still disclosed. The other stretches, the records, the gaps and the cost are unchanged.
- A field's number is what its bits say, and a reading is exactly that number × scale + offset.

**Every run checks** the cover and the hard limits once more, before anything is printed. A failure
would stop the program. Given that check, it's proved that:
- The CSV has one row for each record and each gap, in order, with every reading written exactly. A
  row is marked ambiguous just when one of its bytes is in a stretch that remains.
- Each record is in one period, which has its layout. A period begins and ends with a record and
  counts those that it holds, and neighboring periods have different layouts.
- With `--audit`, the CSV is the same but for its three columns. Each row shows just what the scoring
  charges it, the rules that it broke and its stray readings, and the rows add up to the total cost.
- The figures for Costs are exact, none is missing, and they add up to the total cost too.

**These are partly proved:**
- A period's date is unmarked just when the record next to it confirms it. Whether those two records
  touch, and whether a step passes a reading's rules, are proved to be judged rightly. That the
  summary shows the right dates, with the right marks, is only tested.
- The audit lists every jump and nothing else, and every failed step is a jump or has a stray reading
  at one end. Every fall of the clock from one date that isn't stray to the next is a jump, whatever
  lies between them, unless either record wraps it or they touch and the step passes. That's proved
  as long as each record and gap is looked at once, in order. That they are is only tested.

**These are only tested:**
- The command line and the two files are read rightly. The proofs begin at the layouts as they were
  read, whose fields are proved to lie inside their records. They don't show that those are the
  fields, limits and costs that you wrote, or that your mistakes are refused.
- The summary is written rightly, with its counts of records and bytes on the first line, its order,
  its list of stray readings, the wording of its jumps and its `(ambiguous)` marks.
- The CSV reaches standard output.
- Nothing is called ambiguous without cause, and a stretch doesn't understate what another way would
  add, as by calling it a tie.
- Of the ways that tie, the one that's shown is the one that [Ties](#ties) describes.
- The program doesn't crash or hang. The proofs are about runs that finish.

### Where the claims are
To judge the proofs, read their claims, which are at the top of these functions. The claims are worded
with spec functions, which never run, and restate the rules apart from the code that follows them. The
top of [timeline.stet](src/timeline.stet) explains the words run, segment, piece and row.

| Subject | The claims are on | Their spec functions are in |
|-|-|-|
| The cover, the hard limits, the lowest cost and ties | `search` in [search.stet](src/search.stet) | That file, [ways.stet](src/ways.stet), [timeline.stet](src/timeline.stet) and [ambiguity.stet](src/ambiguity.stet) |
| `--min-stretch` | `findings_to_print` in [main.stet](src/main.stet) | [ambiguity.stet](src/ambiguity.stet) |
| Fields and readings | `Field.read` in [field.stet](src/field.stet), and `Source.value` in [catalog.stet](src/catalog.stet) | The same files |
| What a record pays, and whether a step passes | The functions in [scoring.stet](src/scoring.stet) | [costs.stet](src/costs.stet) |
| Periods | `periods` in [timeline.stet](src/timeline.stet) | The same file |
| The CSV | `write` in [csv_writer.stet](src/csv_writer.stet), and `Rows` in [rows.stet](src/rows.stet) | [csv_spec.stet](src/csv_spec.stet) and [rows.stet](src/rows.stet) |
| The audit's costs and stray readings | `totals` in [tally.stet](src/tally.stet), and the functions in [audit.stet](src/audit.stet) | [verdicts.stet](src/verdicts.stet) and [tally.stet](src/tally.stet) |
| Jumps | `Finder.advance` in [jumps.stet](src/jumps.stet) | [verdicts.stet](src/verdicts.stet) |

### How it's tested
A module's tests are in it or beside it. Those that run the whole command are in
[src/main.tests](src/main.tests) and, by topic, in [src/end_to_end/](src/end_to_end/). The scripts in
[test/](test/) run the built program. A *plain* version is a slow and obvious one, written for tests.
- The search is compared with trying every way to read 1,000 random logs of up to nine bytes, and
  with a plain table on 400 logs of up to 400 bytes. Those have long records, fields of any width,
  several rules for a reading, blocks of many sizes and margins up to the largest.
- 2,000 random sets of layouts are written out, and must be parsed back the same. So must hundreds
  more with comments, other line endings and other spellings of their numbers. A line that's cut
  short must be refused, unless the rest of it is optional.
- In 3,000 files whose lines are in random orders, each rule must go to the reading that it stands
  under, or else be refused with its line.
- All that the command prints is compared with a plain version's output, on 171 random logs, with
  and without `--audit`, and on up to 100 more with `--min-stretch`.
- The marks on dates are compared with that version's for every way to read 300 logs of seven bytes,
  and the audit's sections for 150.
- The examples that this page shows as commands are run, and must print what it shows.
- Two million simulated records go through the built program, and must all come back. So do a
  million whose clocks have flipped bits or are set back, and the audit must list just those.
