# Notes

## Open questions
- **How can a box have one metal total, cross benches, and still keep each bench exact?** Here a box
  crosses benches only where it holds the same metal on each of them, so a bench's share is its
  total divided by its height. Barren and uniform rock makes tall boxes, and most ore makes boxes
  one bench high. A table of corrections would allow more tall boxes, but the boxes themselves would
  then put metal on the wrong bench.
- **What is a cell's grade?** The spec gives no densities, and the cells are equal, so the grade is
  taken to be the metal in a cell. The cutoff is in the same units, and a cell exactly at it is ore.
- **What makes cells similar?** They have one rock type, are on one side of the cutoff, and differ
  in metal by no more than a tolerance that the user chooses.

## What must always hold
1. Every cell belongs to exactly one box, and no box covers a place that had no cell.
2. Each bench's metal total is the same in the packed file as in my cells, to the unit.
3. No box mixes rock types.
4. No box mixes ore and waste, and no cell changes from one to the other when it's unpacked.
5. No cell's metal changes by more than the tolerance.
6. The variation that's reported as flattened is what I'd find by comparing my cells with the
   unpacked ones.
7. A damaged packed file is refused, and doesn't give me a wrong total.

## Other rules
- Column names may be in any case and order, and other columns are ignored. The whole file has to be
  UTF-8. Spaces around a value are dropped, and so are byte-order marks before it, but either is
  refused outside a value's quotes. `Skarn` and `skarn` are different rock types.
- `pack` refuses a cell that's given twice, a blank rock type, a fraction, negative metal (such as
  -99 for "not estimated"), a file with no cells, and an output that is its input or is where its
  tables are printed, such as /dev/stdout. It then leaves any earlier output as it was.
- The packed file doesn't depend on the order of the rows. If growth orders tie, the first listed is
  kept. The default tolerance is rounded down.
- Benches are stored in bands of eight, counted from the lowest, and no box leaves its band. Damage
  to one band doesn't stop `bench` from answering for the others. `boxes` and `unpack` print the
  bands below a damaged one before they fail.
- Air isn't counted or printed as cells or boxes. A bench of air inside the grid totals 0, and one
  outside it is refused.
- When a box's metal doesn't divide evenly, its first cells on each bench (by y, then x) get one more
  unit.
- Variance is the population variance, good to about 15 digits. Flattening shows as 0.00% only if
  nothing was lost.
- Rock names are printed in CSV exactly as given, with no marks for spreadsheets.
