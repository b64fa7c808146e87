# Reviews

## 2027-01-09, at c63b4c0 (after `--lump-waste`)
**No bug was found.** All of this went through the built program:
- About 4,000 random deposits, with and without `--cell` and `--lump-waste`, in every order and at
  the limits of each number. All five commands agreed with a separate model in exact fractions.
- About 80 odd CSVs (quotes, marks, CRs, odd numbers and names), and 600 of 2 MB, most with a bad
  line at the 1 MB mark where the input is split. Each was read rightly, or refused at that line.
- 34,000 changed, cut or doubled packed files of versions 1 to 3. `report` refused every one.
- Links, pipes, a full disk, a write that fails partway, four packs to one file at once, `unpack`
  piped into `pack`, and a file that's replaced or overwritten while it's being unpacked.
- 2^20 benches, 65,535 rock types, and 100 million cells at tolerance 0 (14 s lumped, 28 s not).

### For the owner to decide
None of these breaks a rule, and README.md or NOTES.md names all but the last. Each could hurt.
1. **A `--cell` that's too small gives wrong tonnes with no warning.** examples/model.csv with
   `--cell 5,5,5` in place of `10,10,5` has 3,038 estimated tonnes and not 12,150, and exits with 0.
   Should `pack` refuse a model in which, along some axis, no two cells are in neighboring places?
2. **An export that's cut inside its last number still has the right count of cells.** With the last
   row `2,1,1,skarn,130` cut to `2,1,1,skarn,13`, that cell is waste at a cutoff of 100. Only the
   metal shows it. README.md says to check the `all` line, which a block model doesn't print: there
   it's `estimated` and `unestimated`. Should a last line with no line ending draw a warning?
3. **Unpacked cells don't show that their waste was lumped.** Pack 0, 99 and 41 in a row with
   `--cutoff 100 --tolerance 0 --lump-waste`, and they unpack as 47, 47 and 46. Packed again at a
   cutoff of 50, those have no ore and a largest change of 0, where the export has one ore cell of
   99. Should `unpack` warn whoever has only the tablet's file?
4. **Lumped waste doesn't grow along z as the ticket says,** which is the open question in NOTES.md.
   One rock with 0 and 10 on a bench, and 0 and 20 on the next, makes two boxes in order `xyz` and
   three in `zxy`, where the ticket's words give one. That one would hold 15 on each bench, so I
   agree with keeping SPEC.md's rule.
5. **One mistyped coordinate can still take most of a machine's memory.** A block model of
   100 x 100 x 110 cells packs in 0.3 s and 0.06 GB. With one more row whose northing is 7912405
   and not 7012405, it takes 17 s and 8 GB, and succeeds. One of 1000 x 1100 x 1 with a row 9,000 km
   off had reached 16 GB when I stopped it, before any heading was printed.
6. **A wide, thin deposit needs far more memory than README.md's table suggests.** 2500 x 2500 x 8
   noisy cells at `--tolerance 0` take 13 GB to pack. `bench` then takes 4 s and 3.3 GB, which a
   tablet may not have. For 1000 x 1000 x 100 it takes 0.5 GB, or 0.14 GB with `--lump-waste`.

### What README.md calls proved
Each sentence was read against its claims, and none was false. The wording now says three things
that the claims leave out: that each cell of the grid has its row's place, rock type and metal, that
good input isn't refused, and that `bench` checks only its own band for damage.
