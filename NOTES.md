# Notes

## Rules that must always hold
1. Every byte of my log is in exactly one record or one marked gap.
2. No record is given a layout whose hard limits it breaks.
3. No other way to read my log costs less than the one I'm shown.
4. If another way costs the same, I'm told about every byte that it reads differently, whatever
   `--min-stretch` is.
5. A converted reading is exactly what the station stored, scaled as my layout says, with no
   rounding.
6. A mistake in my layouts file is refused with its line, and never guessed at. So a rule is never
   given to a reading that it doesn't stand under.
7. A period's date is shown unmarked just when the record next to it in that period confirms it. A
   mark changes nothing else in the output.
8. With `--audit`, each row shows just what the scoring charges it. The rows' costs add up to the
   total cost, and so do the lines under Costs.
9. With `--audit`, no break in my readings goes unlisted. Every failed step is a listed jump, or has
   a listed stray reading at one end or both. Every fall of my clock from one date that isn't stray
   to the next is a listed jump, whatever lies between them, unless either record wraps it or they
   touch and the step passes.
10. `--audit` only adds its three columns and three sections. Without it, I don't pay for it in time.
11. `--min-stretch BYTES` changes only the list of stretches and the marks that come from it, and a
    stretch of BYTES or more is shown just as it is without the option. Without it, I don't pay for
    it in time.
12. Time grows in proportion to my log, and the CSV is never held in memory whole.

## Other rules
- On a line of Jumps, `across a gap` or `across other records` follows the `date by` reading's own
  jump, and says nothing about the other readings on that line.
- Any layout may follow any other, so a station can go back to an older one.
- If both of two neighboring records wrap a reading, the shorter cycle is used. If one does, its
  cycle is used.
- Names are made of letters, digits, `_`, `-` and `.`. The names `start`, `bytes`, `layout`,
  `ambiguous` and `gap` are taken.
- A number with more decimals than its reading has is refused. Counting those decimals, a number has
  up to 30 digits, and a scale is at most 10^18, so that arithmetic is exact.
- A field lies within eight bytes, so a 64-bit one begins on a byte.
- The words after a field's type go in the order that README.md gives.
- The layouts file is UTF-8, and its lines end in LF or CR LF. A line that isn't UTF-8, or has any
  other line break inside it, such as a lone CR, is refused, even if that's in a comment.
