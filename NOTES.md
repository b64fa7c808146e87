# Notes

## Open questions
- Should a form feed, or a CR inside quotes, be kept at the end of a value? The ticket drops four
  characters and keeps the others, but these two were already dropped. Keeping them would split rock
  types, and change or refuse CSVs that packed before, against rule 13. So they're still dropped.

## What must always hold
A *block model* is an export that's packed with `--cell`. In one, a cell's grade, in units of its
last decimal, takes the place of its metal in rules 2 to 6, and in the other rules for boxes and
flattening. Waste is *lumped* if it's packed with `--lump-waste`.

1. Every cell belongs to exactly one box, and no box covers a place that had no cell.
2. Each bench's metal total is the same in the packed file as in my cells, to the unit.
3. No box mixes rock types.
4. No box mixes ore and waste, and no cell changes from one to the other when it's unpacked.
5. No cell's metal changes by more than the tolerance, unless it's lumped waste. So at a tolerance
   of 0, each ore cell unpacks exactly as I gave it.
6. The variation that's reported as flattened is what I'd find by comparing my cells with the
   unpacked ones.
7. A damaged packed file is refused, and doesn't give me a wrong total.
8. When `pack` succeeds, every line after the header that isn't blank has become exactly one cell.
9. A file that's already packed opens and answers as it did, even if its cells would now be refused.
   The one exception is that `boxes` no longer rounds a block model's tonnes and metal.
10. Refusing open quotes and grids of air changes neither the packed bytes nor the tables of any
    other CSV.
11. Before rounding, each bench of a block model has exactly my export's tonnes and metal, for the
    ore, waste and unestimated cells of each rock type, both packed and unpacked.
12. Every cell of a block model unpacks at its own centroid, with its own rock type and density. An
    unestimated cell stays unestimated, and shares a box only with others of its rock type. Any
    other stays on its side of the cutoff, and within the tolerance unless it's lumped waste.
13. A file that's packed without `--lump-waste` has the bytes and the answers that it had before
    there was such a flag. Without `--cell` too, it has those from before there were block models.
    The only exceptions are rules 14 to 16, the same trimming of other values and titles, and
    `pack`'s line for the highest grade.
14. `pack` never accepts a block model whose cells, along some axis, lie in more than one place with
    all their distances multiples of one step of two or more cells.
15. A block model's tonnes and metal in `boxes` add up to exactly those of my export.
16. Rock names that differ only by spaces, tabs, no-break spaces and byte-order marks at their ends
    are packed as one rock type. A file that's already packed keeps its names.

## Other rules
- A box crosses benches only where it holds the same metal on each, so a bench's share is its total
  divided by its height. That goes for lumped waste too.
- Without `--cell`, a cell's grade is the metal in it. A cell exactly at the cutoff is ore.
- Cells are similar if they have one rock type, are on one side of the cutoff, and are within the
  tolerance of each other. Tests are enough for that last part, so the audit needn't check it.
  Lumped waste cells of one rock type are all similar.
- Flattening is measured against the unpacked cells, which hold whole units, and not against a box's
  exact mean.
- The packed file remembers `--lump-waste`, even if it has no waste.
- `pack` takes no expected count, so an export that was cut short can pack without a warning.
- Column names may be in any case and order, and other columns are ignored. The whole file has to be
  UTF-8. What's dropped from the ends of a value is refused outside its quotes. `Skarn` and `skarn`
  are different rock types.
- A line ends with LF or CR LF. It's blank only if it's empty, so a line of spaces is refused. A
  quote in the middle of an unquoted value, as in `6" core`, is refused too.
- `pack` refuses a cell that's given twice, a blank rock type, a file with no cells, and an output
  that is its input or its standard output, even with `--quiet`. Without `--cell`, it also refuses a
  fraction, even `5.0`, and negative metal (such as -99 for "not estimated"). It then leaves any
  earlier output as it was.
- A repeated cell is named by its coordinates and not by its line, and only if no line is bad.
- A grid that's beyond the limits on its size is refused as too large, and not as nearly all air.
  One that's nearly all air is refused before its cells are checked for repeats, and every row
  counts as a cell given.
- The packed file doesn't depend on the order of the rows. If growth orders tie, the first listed is
  kept. The default tolerance is rounded down.
- Benches are stored in bands of eight, counted from the lowest, and no box leaves its band. Damage
  to one band doesn't stop `bench` from answering for the others. `boxes` and `unpack` print the
  bands below a damaged one before they fail.
- Air isn't counted or printed as cells or boxes. A bench of air inside the grid totals 0, and one
  outside it is refused.
- When a box's metal doesn't divide evenly, its first cells on each bench (by y, then x) get one
  more unit.
- Variance is the population variance, good to about 15 digits. Flattening shows as 0.00% only if
  the variance is exactly what it was, though cells may have changed.
- Rock names are printed in CSV exactly as given, with no marks for spreadsheets.

## Other rules for block models
- A number may have a sign, and may leave out the digits on one side of its point, as `.5` does.
  `-0` is 0.
- The names in `--columns` match in any case, so `AU` and `au` aren't distinct. They're trimmed as
  titles are, and none may be blank.
- An unestimated cell needs its rock type's density, like any other.
- Every estimated cell counts alike in flattening, whatever it weighs.
- A bench's floor or a box's centroid can have a fifth decimal, since it can be half a cell from a
  cell's centroid. `bench` takes an elevation with any number of decimals.
- A row whose distance from the first, in cells, doesn't fit in 32 bits is refused by its line, as
  spanning too many places.
- A `--cell` that looks too small is reported only if no line is bad, there aren't too many rock
  types, and the grid is neither too large nor nearly all air. It's reported ahead of a repeated cell.
