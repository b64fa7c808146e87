# orebox

Merges the millions of cells in an ore model into boxes, and packs them into a file that's small
enough for a field tablet. Each bench keeps its metal to the unit, and no box mixes rock types, or
ore with waste.

    stet build -o tmp/orebox

## Packing

The input is CSV with the columns `x`, `y`, `z`, `rock` and `metal`, like examples/pit.csv. `x`, `y`
and `z` count cells, not meters, and each `z` is a bench. `metal` is a whole number in any unit, such
as grams. Rows can come in any order, and a place with no row is air. For an export in meters, with
grades and densities, see [Block models](#block-models).

A row is one line. A quoted value can hold commas and doubled quotes, but is refused, with its line
number, if it isn't closed on the line where it opens. That goes for every column and for the header,
so a ditto mark (`"`) is refused, and so is a note of two lines.

Spaces, tabs, no-break spaces and byte-order marks are dropped from both ends of every value and
column title, and a value with nothing else is blank. Form feeds and quoted CRs are dropped there
too. Other characters are kept, so **an unseen one, such as a zero-width space, makes another rock
type** that looks the same in `bench`.

    $ tmp/orebox pack examples/pit.csv --out tmp/pit.ore --cutoff 100
    Grid 4 x 2 x 4, cutoff 100, tolerance 25, order xyz

    order  boxes  bytes  flattened
    xyz        6    148      0.17%  kept
    xzy        7    148      0.17%
    yxz        6    148      0.17%
    yzx        6    148      0.17%
    zxy        7    148      0.17%
    zyx        7    148      0.17%
    even       6    148      0.17%

           cells  metal  variance before  variance after  flattened
    ore        7  1,115          4374.49         4336.20      0.88%
    waste     22    243           768.95          768.41      0.07%
    all       29  1,358          5663.25         5653.59      0.17%
    Largest change to a cell: 12

- `--cutoff N`: a cell with at least this much metal is ore.
- `--tolerance N`: how far the cells of one box may differ. It's a quarter of the cutoff unless you
  say, and 0 loses nothing.
- `--lump-waste`: apply the tolerance only to ore. See [Lumping the waste](#lumping-the-waste).
- `--order NAME`: try one growth order. Without it, all seven are tried and the smallest file is
  kept. `yxz` grows each box as far as it can along y, then x, then z. `even` steps along each in turn.
- `--quiet`: print nothing but refusals.

`pack` can't tell that an export was cut short, since a missing row is air. So compare the cells and
metal that it prints on the `all` line with those in your source.

A box has one metal total, and crosses benches only where it holds the same metal on each.
*Flattened* is the share of the variance in metal per cell that's gone once each box's metal is
spread evenly over its cells, in whole units. So choose a unit that's small beside the tolerance:
cells that differ by just 1 can trade their metal without changing the variance, and a tolerance
of 1 always shows 0.00%. Your cells are unchanged only if the largest change is 0.

## Asking the packed file

    $ tmp/orebox bench tmp/pit.ore 3
    Bench 3, cutoff 100, tolerance 25

    rock    ore cells  ore metal  waste cells  waste metal  all metal
    basalt          0          0            2           24         24
    skarn           4        445            2          195        640

           cells  metal  variance before  variance after  flattened
    ore        4    445            54.69            0.19     99.66%
    waste      4    219          1830.69         1827.69      0.16%
    all        8    664          1740.75         1712.00      1.65%
    Largest change to a cell: 12

There are three more commands:

    tmp/orebox report tmp/pit.ore    # every bench's totals, and the variation flattened
    tmp/orebox boxes tmp/pit.ore     # CSV of each box's low corner, size, rock type and metal
    tmp/orebox unpack tmp/pit.ore    # CSV of cells, with each box's metal spread evenly

The exit code is 1 for bad input or a damaged file, and 2 for a wrong command line.
src/packed.stet describes the format.

## Block models

With `--cell`, `pack` reads a block model as it's exported, like examples/model.csv. Its columns are
`x`, `y`, `z`, `rock`, `grade` and `density`, where `x`, `y` and `z` are centroids in meters.

    $ tmp/orebox pack examples/model.csv --out tmp/model.ore --cell 10,10,5 \
        --columns XC,YC,ZC,LITH,AU,SG --cutoff 0.5 --order xyz --quiet
    $ tmp/orebox bench tmp/model.ore 349.9
    Bench 345, cutoff 0.500, tolerance 0.125

    rock   ore tonnes  ore grade  ore metal  waste tonnes  unestimated tonnes  all metal
    oxide       1,100      0.500        550             0                   0        550
    skarn       3,100      1.251      3,877         4,650               3,100      5,194

                 cells  tonnes  grade  metal  flattened
    ore              3   4,200  1.054  4,427      1.34%
    waste            3   4,650  0.283  1,318      1.03%
    estimated        6   8,850  0.649  5,744      0.50%
    unestimated      2   3,100      -      -          -
    Largest change to a grade: 0.051

- `--cell X,Y,Z`: the size of a cell in meters. Each centroid has to be a whole number of cells from
  the first row's, or it's refused as off the grid.
- `--columns NAMES`: your own names for those six columns, in that order.
- `--decimals N`: how many decimals the grades, `--cutoff` and `--tolerance` may have, from 0 to 6.
  It's 3 unless you say. A finer number is refused, never rounded. Trailing zeros don't count.

Grade takes the place of metal in the rules for ore, tolerance, boxes and flattening. A grade that's
blank, or -1 or lower with any number of decimals, is *unestimated*. Such a cell has tonnes but no
metal, is neither ore nor waste, and merges only with unestimated cells of its rock type.

**Check the last line that `pack` prints,** such as `Highest grade: 9999.000`, since a positive mark
for "not estimated" is taken as a grade. That's your export's highest estimated grade before
flattening, or `-` if there's none. `--quiet` hides it, and no other command prints it.

Tonnes are volume times density, and metal is tonnes times grade, so grades in g/t give grams. A
group's grade is its metal over its tonnes. Each is rounded once, from exact sums, with halves going
up, so a total can differ from the sum of its printed parts. Only `boxes` doesn't round tonnes and
metal.

The packed file remembers all this, so the other commands take no options:
- A bench is named by its floor, and `bench` takes any elevation from there to just below its top.
- `boxes` gives each box's centroid, size in meters, rock type, tonnes, grade and metal. Its tonnes
  and metal have as many decimals as they need, so they add up to exactly those of your export.
- `unpack` prints the six default columns. To pack them again, give the same `--cell` and
  `--decimals`.

A `--cell` that's too small would lose tonnes, since cells of 10 m are all on a grid of 5 m too, with
air between them. So `pack` refuses an export if, along some axis, its cells lie in more than one
place and all their distances are multiples of one step of two or more cells. Places 0, 2 and 6 are
refused, even if your model really has such gaps, and 0, 2 and 5 aren't. The message names the first
such axis and its largest step, as `every 10 m along x`.

These are the limits:
- **A wrong `--cell` passes along an axis that has just one place,** as z does in an export of one
  bench. Tonnes and metal are then too high or too low.
- **Sub-blocks aren't supported, but can pass at their own size, with too few tonnes.** Each whole
  block then counts as one sub-block.
- There are no rotated grids, and each rock type has one density.
- Centroids are within 100,000,000 m of zero. Sizes are above 0 and at most 1,000, and densities
  above 0 and at most 30. All of those have up to four decimals.
- A number with an exponent, such as `1.5E-03` or `-1.0E+30`, is refused.
- A grade is at most 4,294,967,295 units of its last decimal. The limits on a grid, below, apply too.
- An orebox from before block models refuses their packed files, as version 2.

## Lumping the waste

With `--lump-waste`, the tolerance applies only to ore, and waste cells of one rock type merge
however far apart their grades or metal are. It works with or without `--cell`. With `--tolerance 0`,
every ore cell then unpacks exactly as you gave it, and the waste takes little room.

    tmp/orebox pack examples/pit.csv --out tmp/pit.ore --cutoff 100 --tolerance 0 --lump-waste

**Lumped waste can't be used to try a lower cutoff.** Each of its cells unpacks to its box's average,
so one that was just under the cutoff looks like the barren ones beside it. To try another cutoff,
pack your original export again.

- Each bench still keeps its metal to the unit. So a box of waste, like any other, crosses benches
  only where it holds the same metal on each, and most are one bench tall.
- Flattening and the largest change still count waste, so the largest change can be above the
  tolerance.
- The packed file remembers the flag, and `pack`, `bench` and `report` say `waste lumped` on their
  first line. An orebox from before this flag refuses the file, as version 3.

## Size and speed

These are made-up deposits, on four cores. `bench` reads only the eight benches that are stored with
the one you ask for.

| Deposit | CSV | Packed | `pack`, all orders | `bench` |
|-|-:|-:|-:|-:|
| 10 million cells, a noisy ore body | 215 MB | 1.8 MB | 2 s, 0.4 GB | 0.05 s |
| 10 million cells of pure noise, so nothing merges | 230 MB | 38 MB | 8 s, 0.6 GB | 0.25 s |
| 100 million cells, a noisy slope | 1,830 MB | 14 MB | 19 s, 3.8 GB | 0.2 s |
| A block model of 10 million cells | 368 MB | 1.4 MB | 2 s, 0.6 GB | 0.02 s |
| A block model of 100 million cells | 3,780 MB | 14 MB | 22 s, 5.8 GB | 0.03 s |

At `--tolerance 0`, a block model of 10 million cells, a fifth of them ore, packs to 8.5 MB, or to
2.8 MB with `--lump-waste`.

So that every sum is exact, a cell holds at most 4,294,967,295 units, and the grid has at most 2^30
places, air included, with 2^20 on a side. There can be 65,535 rock types.

Air takes as much memory as rock, so `pack` refuses a grid as *nearly all air* if it has both more
than 16,777,216 places and more than 1,000 places for each cell that you gave. The message gives the
lowest and highest x, y and z, to help you find a mistyped cell. A stray cell in a large deposit can
still get through. It shows in the grid's size, on the first line that `pack` prints.

## What's proved, checked and tested

**Checked on every `pack`.** The new file is decoded, and its boxes and flattening figures are audited
against the cells. Growing, measuring and compressing boxes aren't proved, so this audit is what
guarantees the rules. If it fails, `pack` panics and saves nothing.

**Proved of the file that's saved.** `pack` succeeds only by saving to `--out`, after checking that
this isn't its input, and no other command writes a file. It saves only bytes that have passed the
audit. Passing means that those bytes decode, and that all of this holds on every bench, for the
cells, the cutoff and the tolerance that were read (src/faithful.stet). For a block model, "metal"
in this list and the next means a cell's grade, or the sum of several cells' grades.
- Every cell is in exactly one box, and no box of rock covers air.
- Each box has just its own cells' metal on that bench, and the bench has its metal to the unit.
- No box mixes rock types, ore with waste, or estimated cells with unestimated ones.
- Each cell unpacks to its own rock type and side of the cutoff. An estimated cell stays estimated,
  and an unestimated one stays unestimated.
- Each ore cell unpacks within the tolerance, and so exactly if that's 0. Without `--lump-waste`, so
  does every other cell. The file records whether that flag was read.

**Proved of what's worked out from such a file:**
- A bench's cells and metal are those of your cells: for ore, for waste, and for the ore and waste of
  each rock type (src/true_totals.stet). `bench` totals the bench that you asked for.
- The unpacked cells have each bench's ore metal and waste metal to the unit.
- A bench's largest change, and the sums of squares that its variances come from, are what you'd get
  by comparing your cells with the unpacked ones (src/true_variation.stet).
- Adding benches together, or ore to waste, keeps every one of those sums. The largest change of
  several benches is the largest of theirs.

**Proved of a block model:**
- The saved file has the position, cell size, decimals and densities that were read.
- A bench's sums of density, and of density times grade, are exactly those of your cells, and of the
  unpacked ones. That holds for ore, waste and unestimated cells, of each rock type and of all
  together (src/true_weights.stet). Adding benches together, or ore to waste, keeps those sums.
- Tonnes and metal are those sums times a cell's volume, and grade is their ratio, each rounded once
  with halves going up (src/survey.stet). The tonnes and metal that are worked out for `boxes` are
  those products exactly.
- Converting between meters and cells is exact. A centroid is never rounded onto the grid, and no
  bench's floor or box's centroid is rounded.
- The bench that `bench` totals holds the elevation that was read.
- The highest grade that's found is an estimated cell's, and no cell has a higher one.

**Proved of the grid that's made from the rows that were read** (src/arranging.stet). It has as many
cells as there were rows. A grid that's nearly all air, by the limits above, is never accepted, and
when one is refused for that, the x, y and z in the message do span too many places.
When `--cell` is checked, rows that share a step of two or more cells along an axis are never
accepted, and no others are told that it looks too small. That every block model gets this check,
and that the message has the first such axis and its largest step, is only tested.

**Proved of any file.** A header or a band is decoded only if it matches its CRC-32, and a file is
refused unless it ends exactly at the end of its last band. A band is up to eight benches, and `bench`
reads only one band, so use `report` to check a whole file. A CRC-32 misses about one in four billion
random changes, and doesn't stop someone who forges a file on purpose.

The proofs are about the answers that are given, so they don't rule out a panic.

**Only tested:**
- Reading the command line, and the CSV into a grid, so that each line becomes one cell with that
  line's place, rock type and metal. That includes finding the lowest and highest x, y and z, reading
  decimals, dropping spaces and marks, and naming the first bad line.
- That a block model's rows, boxes and figures are handed to the proved arithmetic with the right
  axis, density and sums. So it's tested, end to end, that each cell unpacks at its own centroid, and
  that the tonnes and metal in `boxes` add up to those of the export.
- That good input isn't refused: a good deposit passes the audit, and `bench` answers for each of
  its benches.
- That the cells of a box are within the tolerance of *each other*, unless they're lumped waste. The
  audit only compares each cell with what it unpacks to.
- That boxes grow as far as they can, lumped waste included.
- That files packed without `--lump-waste` have the bytes that they had before.
- That `pack`'s tables can't end up in the packed file.
- Fetching a file's header and bands from disk, and that `report`, `boxes` and `unpack` go through
  every band and hand it to the proved code.
- Turning sums of squares into variances and percentages, and all printing, including coordinates,
  rock names and a box's whole metal.
- The tables that `pack` prints, which come from its trials and not from the audited file, and that
  its last line has the highest grade that was found.
- That a damaged file is refused without a crash, and that files of versions 1 to 3 still give the
  same boxes and flattening.

That a grid of air is refused before its memory is taken was only measured by hand.

The tests compare growth with a plain version, and the totals and variation that `pack`, `report` and
`bench` print with a plain count of the cells. test/millions.py checks two million cells through the
built program, and test/block_models.py checks the answers for 201 block models in exact arithmetic.
Both also pack with `--lump-waste`.
