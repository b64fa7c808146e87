# Notes

## Open questions
None.

## What must always hold
1. Every cell belongs to exactly one box, and no box covers a place that had no cell.
2. Each bench's metal total is the same in the packed file as in my cells, to the unit.
3. No box mixes rock types.
4. No box mixes ore and waste, and no cell changes from one to the other when it's unpacked.
5. No cell's metal changes by more than the tolerance.
6. The variation that's reported as flattened is what I'd find by comparing my cells with the
   unpacked ones.
7. A damaged packed file is refused, and doesn't give me a wrong total.
8. When `pack` succeeds, every line after the header that isn't blank has become exactly one cell.
9. A file that's already packed opens and answers as it did, even if its cells would now be refused.
10. Refusing open quotes and grids of air changes neither the packed bytes nor the tables of any
    other CSV.

## Other rules
- A box crosses benches only where it holds the same metal on each, so a bench's share is its total
  divided by its height.
- A cell's grade is the metal in it, and a cell exactly at the cutoff is ore.
- Cells are similar if they have one rock type, are on one side of the cutoff, and are within the
  tolerance of each other. Tests are enough for that last part, so the audit needn't check it.
- Flattening is measured against the unpacked cells, which hold whole units, and not against a box's
  exact mean.
- `pack` takes no expected count, so an export that was cut short can pack without a warning.
- Column names may be in any case and order, and other columns are ignored. The whole file has to be
  UTF-8. Spaces around a value are dropped, and so are byte-order marks before it, but either is
  refused outside a value's quotes. `Skarn` and `skarn` are different rock types.
- A line ends with LF or CR LF. It's blank only if it's empty, so a line of spaces is refused. A
  quote in the middle of an unquoted value, as in `6" core`, is refused too.
- `pack` refuses a cell that's given twice, a blank rock type, a fraction, negative metal (such as
  -99 for "not estimated"), a file with no cells, and an output that is its input or is where its
  tables are printed, such as /dev/stdout. It then leaves any earlier output as it was.
- A grid that's beyond the limits on its size is refused as too large, and not as nearly all air. One
  that's nearly all air is refused before its cells are checked for repeats, and every row counts as
  a cell given.
- The packed file doesn't depend on the order of the rows. If growth orders tie, the first listed is
  kept. The default tolerance is rounded down.
- Benches are stored in bands of eight, counted from the lowest, and no box leaves its band. Damage
  to one band doesn't stop `bench` from answering for the others. `boxes` and `unpack` print the
  bands below a damaged one before they fail.
- Air isn't counted or printed as cells or boxes. A bench of air inside the grid totals 0, and one
  outside it is refused.
- When a box's metal doesn't divide evenly, its first cells on each bench (by y, then x) get one more
  unit.
- Variance is the population variance, good to about 15 digits. Flattening shows as 0.00% only if
  the variance is exactly what it was, though cells may have changed.
- Rock names are printed in CSV exactly as given, with no marks for spreadsheets.
