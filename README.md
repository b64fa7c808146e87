# orebox

Merges the millions of cells in an ore model into boxes, and packs them into a file that's small
enough for a field tablet. Each bench keeps its metal to the unit, and no box mixes rock types, or
ore with waste.

    stet build -o tmp/orebox

## Packing

The input is CSV with the columns `x`, `y`, `z`, `rock` and `metal`, like examples/pit.csv. `x`, `y`
and `z` count cells, not meters, and each `z` is a bench. `metal` is a whole number in any unit, such
as grams. Rows can come in any order, and a place with no row is air.

    $ tmp/orebox pack examples/pit.csv --out tmp/pit.ore --cutoff 100
    Grid 4 x 2 x 4, cutoff 100, tolerance 25, order xyz

    order  boxes  bytes  flattened
    xyz        6    148      0.17%  kept
    xzy        7    148      0.17%
    yxz        6    148      0.17%
    yzx        6    148      0.17%
    zxy        7    148      0.17%
    zyx        7    148      0.17%
    even       6    148      0.17%

           cells  metal  variance before  variance after  flattened
    ore        7  1,115          4374.49         4336.20      0.88%
    waste     22    243           768.95          768.41      0.07%
    all       29  1,358          5663.25         5653.59      0.17%
    Largest change to a cell: 12

- `--cutoff N`: a cell with at least this much metal is ore.
- `--tolerance N`: how far the cells of one box may differ. It's a quarter of the cutoff unless you
  say, and 0 loses nothing.
- `--order NAME`: try one growth order. Without it, all seven are tried and the smallest file is
  kept. `yxz` grows each box as far as it can along y, then x, then z. `even` steps along each in turn.

A box has one metal total, and crosses benches only where it holds the same metal on each.
*Flattened* is the share of the variance in metal per cell that's gone once each box's metal is
spread evenly over its cells.

## Asking the packed file

    $ tmp/orebox bench tmp/pit.ore 3
    Bench 3, cutoff 100, tolerance 25

    rock    ore cells  ore metal  waste cells  waste metal  all metal
    basalt          0          0            2           24         24
    skarn           4        445            2          195        640

           cells  metal  variance before  variance after  flattened
    ore        4    445            54.69            0.19     99.66%
    waste      4    219          1830.69         1827.69      0.16%
    all        8    664          1740.75         1712.00      1.65%
    Largest change to a cell: 12

There are three more commands:

    tmp/orebox report tmp/pit.ore    # every bench's totals, and the variation flattened
    tmp/orebox boxes tmp/pit.ore     # CSV of each box's low corner, size, rock type and metal
    tmp/orebox unpack tmp/pit.ore    # CSV of cells, with each box's metal spread evenly

The exit code is 1 for bad input or a damaged file, and 2 for a wrong command line.
src/packed.stet describes the format.

## Size and speed

These are made-up deposits, on four cores. `bench` reads only the eight benches that are stored with
the one you ask for.

| Deposit | CSV | Packed | `pack`, all orders | `bench` |
|-|-:|-:|-:|-:|
| 10 million cells, a noisy ore body | 215 MB | 1.8 MB | 2 s, 0.4 GB | 0.05 s |
| 10 million cells of pure noise, so nothing merges | 230 MB | 38 MB | 8 s, 0.6 GB | 0.25 s |
| 100 million cells, a noisy slope | 1,830 MB | 14 MB | 19 s, 3.8 GB | 0.2 s |

So that every sum is exact, a cell holds at most 4,294,967,295 units, and the grid has at most 2^30
places, air included, with 2^20 on a side. There can be 65,535 rock types.

## What's proved, checked and tested

**Checked on every `pack`.** The new file is decoded and audited against the cells. Growing and
compressing boxes aren't proved, so this audit is what guarantees the rules.

**Proved:**
- `pack` saves only bytes that have passed the audit.
- If boxes pass the audit, every cell is in exactly one, they hold each bench's metal to the unit,
  and none mixes rock types or ore with waste.
- The ore and waste metal worked out for a bench add up to what its boxes hold there.
- The shares that a box gives its cells on a bench add up to its metal there. If those cells were
  within the tolerance of each other and on one side of the cutoff, each share is on that side and
  within the tolerance of its cell.

**Only tested:** reading the CSV into a grid, that the audit is given every part of that grid and
accepts good boxes, the split of a bench by rock type and into ore and waste, the variation figures,
all printing, and that a damaged file is refused without a crash. The tests compare growth with a
plain version, and test/millions.py checks two million cells through the built program.
