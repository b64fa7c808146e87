# Reviews

## 2027-01-09, at c63b4c0 (after `--lump-waste`)
**No bug was found.** All of this went through the built program:
- About 4,000 random deposits, with and without `--cell` and `--lump-waste`, in every order and at
  the limits of each number. All five commands agreed with a separate model in exact fractions.
- About 80 odd CSVs (quotes, marks, CRs, odd numbers and names), and 600 of 2 MB, most with a bad
  line at the 1 MB mark where the input is split. Each was read rightly, or refused at that line.
- 34,000 changed, cut or doubled packed files of versions 1 to 3. `report` refused every one.
- Links, pipes, a full disk, a write that fails partway, four packs to one file at once, `unpack`
  piped into `pack`, and a file that's replaced or overwritten while it's being unpacked.
- 2^20 benches, 65,535 rock types, and 100 million cells at tolerance 0 (14 s lumped, 28 s not).

### For the owner to decide
None of these breaks a rule, and README.md or NOTES.md names all but the last. Each could hurt.
1. **A `--cell` that's too small gives wrong tonnes with no warning.** examples/model.csv with
   `--cell 5,5,5` in place of `10,10,5` has 3,038 estimated tonnes and not 12,150, and exits with 0.
   Should `pack` refuse a model in which, along some axis, no two cells are in neighboring places?
2. **An export that's cut inside its last number still has the right count of cells.** With the last
   row `2,1,1,skarn,130` cut to `2,1,1,skarn,13`, that cell is waste at a cutoff of 100. Only the
   metal shows it. README.md says to check the `all` line, which a block model doesn't print: there
   it's `estimated` and `unestimated`. Should a last line with no line ending draw a warning?
3. **Unpacked cells don't show that their waste was lumped.** Pack 0, 99 and 41 in a row with
   `--cutoff 100 --tolerance 0 --lump-waste`, and they unpack as 47, 47 and 46. Packed again at a
   cutoff of 50, those have no ore and a largest change of 0, where the export has one ore cell of
   99. Should `unpack` warn whoever has only the tablet's file?
4. **Lumped waste doesn't grow along z as the ticket says,** which is the open question in NOTES.md.
   One rock with 0 and 10 on a bench, and 0 and 20 on the next, makes two boxes in order `xyz` and
   three in `zxy`, where the ticket's words give one. That one would hold 15 on each bench, so I
   agree with keeping SPEC.md's rule.
5. **One mistyped coordinate can still take most of a machine's memory.** A block model of
   100 x 100 x 110 cells packs in 0.3 s and 0.06 GB. With one more row whose northing is 7912405
   and not 7012405, it takes 17 s and 8 GB, and succeeds. One of 1000 x 1100 x 1 with a row 9,000 km
   off had reached 16 GB when I stopped it, before any heading was printed.
6. **A wide, thin deposit needs far more memory than README.md's table suggests.** 2500 x 2500 x 8
   noisy cells at `--tolerance 0` take 13 GB to pack. `bench` then takes 4 s and 3.3 GB, which a
   tablet may not have. For 1000 x 1000 x 100 it takes 0.5 GB, or 0.14 GB with `--lump-waste`.

### What README.md calls proved
Each sentence was read against its claims, and none was false. The wording now says three things
that the claims leave out: that each cell of the grid has its row's place, rock type and metal, that
good input isn't refused, and that `bench` checks only its own band for damage.

## 2027-01-09, at 74c1e32 (a second look, where the review above didn't go)
**One small bug was found, and no lost cell or metal.** All of this went through the built program:
- 900 random deposits with odd rock names, against the build from before `--lump-waste`, and 600 of
  them against those from before block models and before ditto marks were refused. The bytes and
  all five commands' answers were the same. Each also unpacked, and packed again at tolerance 0 to
  the same cells. Older builds refuse newer files by their version.
- Five signals at 25 moments of `pack` and 8 of `unpack`, pipes that stall for five minutes or don't
  block, closed streams, one to four cores, and a CSV that's rewritten while it's read. Each run gave
  a whole answer, or failed. No packed file was left half written.
- About 50 odd command lines and paths, including elevations at and below zero.
- A CSV of 5 GB, from a file and from a pipe; a grid of exactly 2^30 places (30 s); a band of 297 MB;
  one box of 25 million cells of up to 32 bits; and grids one cell wide and 2^20 long. Cells and
  metal matched the source.
- 18 million rows with CR line endings, semicolons, UTF-16, a stray quote or an id for a rock type.
  Each was refused within 6 s.

### Bug: a byte-order mark after a space makes a second rock type
This is minor, since few exports will have one there.

    printf 'x,y,z,rock,metal\n1,1,1,skarn,120\n2,1,1, \357\273\277skarn,130\n' > t.csv
    tmp/main pack t.csv --out t.ore --cutoff 100 --quiet
    tmp/main bench t.ore 1

- **The right answer** is one line for `skarn`, with 2 ore cells and 250 of metal. NOTES.md says that
  spaces around a value are dropped, and so are byte-order marks before it. With the mark before the
  space, that's the answer given.
- **The program** exits with 0, and prints two lines that both read `skarn`, with 120 and 130. Packing
  its own `unpack` again gives one rock type.
- In a block model, the two can have different densities (3.1 and 2.2), which should be refused.
  `pack` accepts them, and then refuses what `unpack` prints. It does the same with a rock type that's
  just a space and a mark, which should be refused as blank.

### For the owner to decide
The six above are still open. None of these breaks a rule either.
1. **A sub-blocked export can pass, with too few tonnes.** README.md says that there are no
   sub-blocks, but not that they may go unnoticed. Take one 15 m block at 7.5,7.5,7.5, and the next
   one along x split into 27 of 5 m, all of density 3. `--cell 15,15,15` is refused as off the grid,
   so one tries `--cell 5,5,5`. That exits with 0, and gives 10,500 tonnes where there are 20,250.
2. **A positive mark for "not estimated" becomes rich ore.** Cells of 1,550 tonnes with grades of 0.2
   and 9999 give 15,498,760 of metal, and not 310. No table shows the highest grade, so in a large
   deposit a few of these could pass for real. Should `pack` print it?
3. **Adding up `boxes` can be far off when cells are small.** README.md warns of rounding, but cells
   of one size and density all round the same way. 2,000 cells of 1 m with density 2.5 and noisy
   grades, at tolerance 0, are 5,000 tonnes in `pack`'s table and 5,999 in the sum of `boxes`. At 2.5 m
   the gap is 0.2%. Should `boxes` print decimals?
4. **A `--cell` that's too large passes along an axis that has just one cell.** An export of one 5 m
   bench, with `--cell 10,10,10`, has twice its tonnes and metal. README.md warns only of a size that's
   too small, and no heading shows the size that was given.
5. **`skarn` with a no-break space after it is another rock type,** and `bench` shows two lines that
   look the same. Text that's pasted into a spreadsheet often has one. Should it count as a space?
6. **README.md's "Packing" says that a tolerance of 0 loses nothing, and that 1 always shows 0.00%.**
   Neither holds with `--lump-waste`, which only the later section explains. examples/pit.csv with
   `--cutoff 100 --tolerance 1 --lump-waste` shows 0.07% for waste.
