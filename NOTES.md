# Notes

## Open questions
SPEC.md is a brief, so these were decided without the owner.
- **What is "the stated scoring"?** The brief gives no numbers, so the layouts file states every
  cost, and the program has none of its own.
- **Is a record compared with the one before a gap?** No, since nobody knows how many records the
  gap swallowed. A change of layout across a gap still pays the penalty for switching.
- **Can a station go back to an older layout?** Yes. Any layout may follow any other.
- **Do any stations store floats, or records of varying length?** Taken as no: a field is an
  integer, and all the records of a layout have one size.

## Rules that must always hold
1. Every byte of my log is in exactly one record or one marked gap.
2. No record is given a layout whose hard limits it breaks.
3. No other way to read my log costs less than the one I'm shown.
4. If another way costs the same, I'm told about every byte that it reads differently.
5. A converted reading is exactly what the station stored, scaled as my layout says, with no
   rounding.
6. A mistake in my layouts file is refused with its line, and never guessed at.
