# orebox

An ore model describes a deposit as millions of equal cells, which is too much for a field tablet.
orebox merges similar cells into boxes, and packs those into a small file that still gives the
totals for any bench, or horizontal slice. Each bench keeps its metal to the unit, and no box mixes
rock types, or ore with waste. It also tells you how much variation the merging flattened.

## Pack a deposit, and ask about a bench

Run these commands in this folder. They build the program, and pack a small example in which a cell
with at least 100 units of metal is ore.

    $ stet build -o tmp/orebox
    $ tmp/orebox pack examples/pit.csv --out tmp/pit.ore --cutoff 100
    Grid 4 x 2 x 4, cutoff 100, tolerance 25, order xyz

    order  boxes  bytes  flattened
    xyz        6    148      0.17%  kept
    xzy        7    148      0.17%
    yxz        6    148      0.17%
    yzx        6    148      0.17%
    zxy        7    148      0.17%
    zyx        7    148      0.17%
    even       6    148      0.17%

           cells  metal  variance before  variance after  flattened
    ore        7  1,115          4374.49         4336.20      0.88%
    waste     22    243           768.95          768.41      0.07%
    all       29  1,358          5663.25         5653.59      0.17%
    Largest change to a cell: 12

`pack` grew the boxes in seven orders, and kept the smallest file. That file is all the tablet
needs.

    $ tmp/orebox bench tmp/pit.ore 3
    Bench 3, cutoff 100, tolerance 25

    rock    ore cells  ore metal  waste cells  waste metal  all metal
    basalt          0          0            2           24         24
    skarn           4        445            2          195        640

           cells  metal  variance before  variance after  flattened
    ore        4    445            54.69            0.19     99.66%
    waste      4    219          1830.69         1827.69      0.16%
    all        8    664          1740.75         1712.00      1.65%
    Largest change to a cell: 12

Three more commands read the packed file. Every command exits with 1 for bad input or a damaged
file, and with 2 for a wrong command line.

    $ tmp/orebox report tmp/pit.ore    # every bench's totals, and the variation flattened
    $ tmp/orebox boxes tmp/pit.ore     # CSV of each box's low corner, size, rock type and metal
    $ tmp/orebox unpack tmp/pit.ore    # CSV of cells, with each box's metal spread evenly

## Packing your own cells

The input is CSV with the columns `x`, `y`, `z`, `rock` and `metal`, like examples/pit.csv. `x`, `y`
and `z` count cells, not meters, and each `z` is a bench. `metal` is a whole number in any unit,
such as grams. Rows can come in any order, and a place with no row is air. For an export in meters,
with grades and densities, see [Block models](#block-models).

- `--cutoff N` makes a cell ore if it has at least this much metal.
- `--tolerance N` is how far the cells of one box may differ. It's a quarter of the cutoff unless
  you say. Without `--lump-waste`, a tolerance of 0 loses nothing.
- `--lump-waste` applies the tolerance only to ore. See [Lumping the waste](#lumping-the-waste).
- `--order NAME` tries just one growth order. `yxz` grows each box as far as it can along y, then x,
  then z. `even` steps along each in turn.
- `--quiet` prints nothing but refusals.

**Check `pack`'s totals against your source.** It can't tell that an export was cut short, since a
missing row is air. So compare the cells and the metal on its `all` line with yours. A block model
has `estimated` and `unestimated` lines in its place. Add their cells together, and take the metal
from the `estimated` line.

A box has one metal total, and crosses benches only where it holds the same metal on each.
*Flattened* is the share of the variance in metal per cell that's gone once each box's metal is
spread evenly over its cells, in whole units. So choose a unit that's small beside the tolerance.
Cells that differ by just 1 can trade their metal without changing the variance, so without
`--lump-waste` a tolerance of 1 always shows 0.00%. Your cells are unchanged only if the largest
change is 0.

## Block models

With `--cell`, `pack` reads a block model as it's exported, like examples/model.csv. Its columns are
`x`, `y`, `z`, `rock`, `grade` and `density`, where `x`, `y` and `z` are centroids in meters.

    $ tmp/orebox pack examples/model.csv --out tmp/model.ore --cell 10,10,5 \
        --columns XC,YC,ZC,LITH,AU,SG --cutoff 0.5 --order xyz --quiet
    $ tmp/orebox bench tmp/model.ore 349.9
    Bench 345, cutoff 0.500, tolerance 0.125

    rock   ore tonnes  ore grade  ore metal  waste tonnes  unestimated tonnes  all metal
    oxide       1,100      0.500        550             0                   0        550
    skarn       3,100      1.251      3,877         4,650               3,100      5,194

                 cells  tonnes  grade  metal  flattened
    ore              3   4,200  1.054  4,427      1.34%
    waste            3   4,650  0.283  1,318      1.03%
    estimated        6   8,850  0.649  5,744      0.50%
    unestimated      2   3,100      -      -          -
    Largest change to a grade: 0.051

- `--cell X,Y,Z` is the size of a cell in meters. Each centroid has to be a whole number of cells
  from the first row's, or it's refused as off the grid.
- `--columns NAMES` gives your own names for those six columns, in that order.
- `--decimals N` is how many decimals the grades, `--cutoff` and `--tolerance` may have, from 0 to
  6. It's 3 unless you say. A finer number is refused, never rounded. Trailing zeros don't count.

Grade takes the place of metal in the rules for ore, tolerance, boxes and flattening. A grade that's
blank, or -1 or lower with any number of decimals, is *unestimated*. Such a cell has tonnes but no
metal, is neither ore nor waste, and merges only with unestimated cells of its rock type.

Tonnes are volume times density, and metal is tonnes times grade, so grades in g/t give grams. A
group's grade is its metal over its tonnes. Each is rounded once, from exact sums, with halves going
up, so a total can differ from the sum of its printed parts.

The packed file remembers all this, so the other commands take no options.
- A bench is named by its floor, and `bench` takes any elevation from there to just below its top.
- `boxes` gives each box's centroid, size in meters, rock type, tonnes, grade and metal. It alone
  doesn't round tonnes and metal, so they add up to exactly those of your export.
- `unpack` prints the six default columns. To pack them again, give the same `--cell` and
  `--decimals`.

**Check the last line that `pack` prints,** such as `Highest grade: 9999.000`, since a positive mark
for "not estimated" is taken as a grade. That's your export's highest estimated grade before
flattening, or `-` if there's none. `--quiet` hides it, and no other command prints it.

**Check `--cell` too.** One that's too small would lose tonnes, since cells of 10 m are all on a
grid of 5 m as well, with air between them. So `pack` refuses an export if, along some axis, its
cells lie in more than one place and all their distances are multiples of one step of two or more
cells. Places 0, 2 and 6 are refused, even if your model really has such gaps, and 0, 2 and 5
aren't. The message names the first such axis and its largest step, as `every 10 m along x`. Two
mistakes still pass:
- **A wrong `--cell` passes along an axis that has just one place,** as z does in an export of one
  bench. Tonnes and metal are then too high or too low.
- **Sub-blocks aren't supported, but can pass at their own size, with too few tonnes.** Each whole
  block then counts as one sub-block.

## Lumping the waste

With `--lump-waste`, the tolerance applies only to ore, and waste cells of one rock type merge
however far apart their grades or metal are. It works with or without `--cell`. With `--tolerance
0`, every ore cell then unpacks exactly as you gave it, and the waste takes little room.

    $ tmp/orebox pack examples/pit.csv --out tmp/pit.ore --cutoff 100 --tolerance 0 --lump-waste

**Lumped waste can't be used to try a lower cutoff.** Each of its cells unpacks to its box's
average, so one that was just under the cutoff looks like the barren ones beside it. To try another
cutoff, pack your original export again.

- Each bench still keeps its metal to the unit. So a box of waste, like any other, crosses benches
  only where it holds the same metal on each, and most are one bench tall.
- Flattening and the largest change still count waste. So they can be above zero at any tolerance,
  and the largest change can be above the tolerance.
- The packed file remembers the flag, and `pack`, `bench` and `report` say `waste lumped` on their
  first line.

## Size and speed

These figures are for made-up deposits, on four cores.

| Deposit | CSV | Packed | `pack`, all orders | `bench` |
|-|-:|-:|-:|-:|
| 10 million cells, a noisy ore body | 215 MB | 1.8 MB | 2 s, 0.4 GB | 0.05 s |
| 10 million cells of pure noise, so nothing merges | 230 MB | 38 MB | 8 s, 0.6 GB | 0.25 s |
| 1250 x 1250 x 8 cells of noise, at `--tolerance 0` | 276 MB | 26 MB | 5 s, 3.3 GB | 1 to 2 s, 0.8 GB |
| 100 million cells, a noisy slope | 1,830 MB | 14 MB | 19 s, 3.8 GB | 0.2 s |
| A block model of 10 million cells | 368 MB | 1.4 MB | 2 s, 0.6 GB | 0.02 s |
| A block model of 100 million cells | 3,780 MB | 14 MB | 22 s, 5.8 GB | 0.03 s |

**A wide, thin deposit needs far more memory than a deep one with as many cells,** as the third line
shows. Benches are merged and stored in *bands* of eight, and `bench` reads the whole band that
holds the one you ask for. So try `bench` on the tablet before you rely on it.

At `--tolerance 0`, a block model of 10 million cells, a fifth of them ore, packs to 8.5 MB, or to
2.8 MB with `--lump-waste`.

## Limits

- So that every sum is exact, a cell holds at most 4,294,967,295 units of metal, or of its grade's
  last decimal. The grid has at most 2^30 places, air included, with 2^20 on a side. There can be
  65,535 rock types.
- Air takes as much memory as rock, so `pack` refuses a grid as *nearly all air* if it has both more
  than 16,777,216 places and more than 1,000 places for each cell that you gave. The message gives
  the lowest and highest x, y and z, to help you find a mistyped cell. **A stray cell in a large
  deposit can still get through.** It shows in the grid's size, on the first line that `pack`
  prints.
- A row is one line. A quoted value can hold commas and doubled quotes, but is refused, with its
  line number, if it isn't closed on the line where it opens. That goes for every column and for the
  header, so a ditto mark (`"`) is refused, and so is a note of two lines.
- Spaces, tabs, no-break spaces, byte-order marks, form feeds and quoted CRs are dropped from both
  ends of every value and column title, and a value with nothing else is blank. Other characters are
  kept, so **an unseen one, such as a zero-width space, makes another rock type** that looks the
  same in `bench`.
- A block model can't be rotated, and each of its rock types has one density.
- Centroids are within 100,000,000 m of zero. Sizes are above 0 and at most 1,000, and densities
  above 0 and at most 30. All of those have up to four decimals. A number with an exponent, such as
  `1.5E-03` or `-1.0E+30`, is refused.
- An orebox from before block models refuses their packed files, as version 2. One from before
  `--lump-waste` refuses a lumped file, as version 3.

## What's proved, and what's only tested

A proof covers every input, and a test only those that it tries. The proofs are about the answers
that are given, so they don't rule out a crash. That good input isn't refused is only tested.

**Your cells.** It's proved that the grid has as many cells as the rows that were read, and that a
centroid is never rounded onto it. A grid that's nearly all air is proved never to pass, and to be
called that only if the x, y and z in the message span too many places. The check on `--cell` is
proved to refuse just the models that are described above.

It's only tested that the command line and the CSV are read rightly, that each row lands at its own
place, that every block model gets that check, and that messages name the right line, places and
step. That a grid of air is refused before its memory is taken was only measured by hand.

**The packed file.** Growing and compressing boxes aren't proved, so the rules are checked on every
`pack`. It decodes the new file and audits it against your cells, and if that fails it crashes and
saves nothing. It's proved that `pack` saves only a file that passed, only to `--out`, and only
after checking that this isn't its input. No other command writes a file. Passing is proved to mean
all of this:
- Every cell is in exactly one box, and no box of rock covers air.
- Each box and each bench has just its own cells' metal, or their sum of grades in a block model.
- No box mixes rock types, or ore, waste and unestimated cells, and each cell unpacks as the same
  rock type and the same one of those three.
- Each cell unpacks within the tolerance, unless it's lumped waste.
- The file has the cutoff, tolerance, lumping, position, cell size, decimals and densities that were
  read.

It's only tested that boxes grow as far as they can, that a box's cells are within the tolerance of
*each other*, and that `pack`'s tables can't end up in the file.

**The answers.** For such a file, it's proved that `bench` totals the bench or the elevation that
was read, and that the arithmetic behind the answers is right:
- A bench has your cells and their metal or sum of grades, for ore, waste and unestimated cells, by
  rock type and together. The unpacked cells have the same for its ore and for its waste.
- A bench of a block model has your tonnes and metal, packed and unpacked. For a table, those and
  the grade are rounded once. For `boxes`, tonnes and metal aren't rounded, and nor is a position.
- A bench's largest change, and the sums behind its variances, are what you'd get by comparing your
  cells with the unpacked ones.
- Adding up benches loses nothing, and the highest grade that's found is your highest.

The steps around that arithmetic are only tested. They are fetching each band from disk, passing on
the right axis, density and sums, turning sums into variances, and all printing. So it's only tested
that each cell unpacks at its own centroid, and that `boxes` adds up to your export. `pack`'s tables
are only tested too, since they come from its trials and not from the audited file.

**Damage.** It's proved that a header or a band is decoded only if it matches its CRC-32, and that a
file is refused unless it ends where its last band does. `bench` reads only one band, so use
`report` to check a whole file. A CRC-32 misses about one in four billion random changes, and
doesn't stop someone who forges a file on purpose. It's only tested that damage doesn't cause a
crash, that older files still open and answer, and that versions 1 and 2 are still written byte for
byte.

## Working on the code

Run `stet prove`, and then `stet test --scripts`. NOTES.md has the rules that must always hold.

Start at src/main.stet. src/packed.stet describes the file, and src/faithful.stet says what the
audit guarantees. Each module's tests are beside it, and src/end_to_end/ tests whole commands, with
a file for each subject. The scripts in test/ check the built program against a plain count of the
cells, on two million cells and on 201 block models.
