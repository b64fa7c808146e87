# Notes

## What must always hold
A *block model* is an export that's packed with `--cell`. Without `--cell`, a cell's *grade* is the
metal in it. Waste is *lumped* if it's packed with `--lump-waste`.

1. Every cell belongs to exactly one box, and no box covers a place that had no cell.
2. Each bench has exactly my cells' metal, to the unit, both packed and unpacked. Before rounding,
   each bench of a block model has exactly my export's tonnes and metal, for the ore, waste and
   unestimated cells of each rock type. The tonnes and metal in `boxes` add up to exactly my
   export's.
3. No box mixes rock types. Every cell unpacks at its own place or centroid, with its own rock type
   and, in a block model, its own density.
4. No box mixes ore, waste and unestimated cells, and no cell changes from one of those to another
   when it's unpacked.
5. No cell's grade changes by more than the tolerance, unless it's lumped waste. So at a tolerance
   of 0, each ore cell unpacks exactly as I gave it.
6. The variation that's reported as flattened is what I'd find by comparing my cells' grades with
   the unpacked ones.
7. A damaged packed file is refused, and doesn't give me a wrong total.
8. When `pack` succeeds, every line after the header that isn't blank has become exactly one cell.
9. A file that's already packed still opens and gives the same answers, with the rock names that it
   was packed with, even if its cells would now be refused.
10. `pack` never accepts a block model whose cells, along some axis, lie in more than one place with
    all their distances multiples of one step of two or more cells.
11. Rock names that differ only by spaces, tabs, no-break spaces and byte-order marks at their ends
    are packed as one rock type.

## Other rules
### Reading the cells
- Column names may be in any case and order, and other columns are ignored. The whole file has to be
  UTF-8. What's dropped from the ends of a value is refused outside its quotes. `Skarn` and `skarn`
  are different rock types.
- A line ends with LF or CR LF. It's blank only if it's empty, so a line of spaces is refused. A
  quote in the middle of an unquoted value, as in `6" core`, is refused too.
- `pack` refuses a cell that's given twice, a blank rock type, a file with no cells, and an output
  that is its input or its standard output, even with `--quiet`. Without `--cell`, it also refuses a
  fraction, even `5.0`, and negative metal (such as -99 for "not estimated"). It then leaves any
  earlier output as it was.
- Of several faults, `pack` reports a bad line first. Then come too many rock types, a grid that's
  too large, one that's nearly all air, a `--cell` that looks too small, and last a repeated cell.
- A repeated cell is named by its coordinates and not by its line. In deciding whether a grid is
  nearly all air, every row counts as a cell, even a repeated one.

### Reading a block model
- A number may have a sign, and may leave out the digits on one side of its point, as `.5` does.
  `-0` is 0.
- The names in `--columns` match in any case, so `AU` and `au` aren't distinct. They're trimmed as
  titles are, and none may be blank.
- An unestimated cell needs its rock type's density, like any other.
- A row whose distance from the first, in cells, doesn't fit in 32 bits is refused by its line, as
  spanning too many places.

### Packing
- The packed file doesn't depend on the order of the rows. If growth orders tie, the first listed is
  kept. The default tolerance is rounded down.
- The packed file remembers `--lump-waste` even if it has no waste.
- Bands are counted from the lowest bench, and no box leaves its band.

### Answering
- Damage to one band doesn't stop `bench` from answering for the others. `boxes` and `unpack` print
  the bands below a damaged one before they fail.
- Air isn't counted or printed as cells or boxes. A bench of air inside the grid totals 0, and one
  outside it is refused. That refusal gives a bench's number as it was read, so `007` is 7, and an
  elevation as it was typed.
- When a box's metal doesn't divide evenly, its first cells on each bench (by y, then x) get one
  more unit.
- Variance is the population variance, good to about 15 digits. Flattening shows as 0.00% only if
  the variance is exactly what it was. Every estimated cell of a block model counts alike in it,
  whatever it weighs.
- A bench's floor or a box's centroid can have a fifth decimal, since it can be half a cell from a
  cell's centroid. `bench` takes an elevation with any number of decimals.
- Rock names are printed in CSV exactly as given, with no marks for spreadsheets.
