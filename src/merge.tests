import ./grid { Cell, Position, Shape }
import ./samples { Sample }

test "every order's file passes the audit, and has all of the metal" (sample: Sample) {
  deposit = each(sample.grid(), sample.partly_estimated())
  trials = compare(deposit, sample.rules(), Order.all)
  expect trials.map(trial => trial.model.order) == Order.all
  for trial in trials {
    expect passes_audit(trial.file, deposit, sample.rules())
    expect trial.totals.estimated().grade_sum == deposit.cells.sum(cell => Int(cell.grade))
  }
}

const rules = Rules { cutoff: 1000, tolerance: 0 }

// Each bench has this shape, which is two boxes if x comes first, and three if y does:
//   . # #
//   # # .
fn zigzag() -> Grid {
  Grid {
    origin: Position { x: 0, y: 0, z: 0 },
    shape: Shape { width: 3, depth: 2, height: 20 },
    rock_names: ["skarn"],
    cells: List.filled_by(120, i => {
      if i % 6 is 0 | 5 { Cell {} } else { Cell { rock: 1, grade: u32((i / 6).pow(7)) } }
    }),
  }
}

test "the orders are compared, and the first of the smallest files is kept" {
  trials = compare(zigzag(), rules, [:yxz, :xyz, :xzy])
  expect trials.map(trial => trial.box_count) == [60, 40, 40]
  expect trials[0].file.size > trials[1].file.size and trials[1].file.size == trials[2].file.size
  expect smallest(trials).model.order == :xyz
}

test "the audit notices a file that isn't this deposit's" {
  var deposit = zigzag()
  file = try_order(deposit, rules, :xyz).file
  expect passes_audit(file, deposit, rules)
  expect not passes_audit(file[..file.size - 1], deposit, rules)
  expect not passes_audit(file, Grid { ..deposit, rock_names: ["basalt"] }, rules)

  deposit.cells[deposit.cells.size - 2].grade += 1
  expect not passes_audit(file, deposit, rules)
}

// Makes a file again with right checksums, after a change to one of its bands.
fn rewritten(file: [u8], changed_band: Int, change: fn(edit MergedBand)) -> List<u8> {
  index = Index.read(file, file.size)
  var bands = List<List<u8>>()
  for number, extent in index.bands {
    var merged = index.decode_band(number, file[extent.start..extent.end])
    if number == changed_band { change(edit merged) }
    bands.push(packed.encode_band(index.model, number, merged))
  }

  packed.assemble(index.model, bands)
}

type Figure = ore_squares | waste_squares | largest_change

test "the audit notices flattening that's off by one" (sample: Sample, drawn: u8, figure: Figure) {
  deposit = sample.grid()
  file = try_order(deposit, sample.rules(), :even).file
  z = Int(drawn) % sample.height
  expect rewritten(file, z / 8, (edit _) => {}) == file

  wrong = rewritten(file, z / 8, (edit merged) => {
    edit bench = merged.benches[z % 8]
    match figure {
      :ore_squares => bench.lost_ore_squares += 1
      :waste_squares => bench.lost_waste_squares += 1
      :largest_change => bench.largest_change ^= 1
    }
  })

  expect not passes_audit(wrong, deposit, sample.rules())
}

test "the audit notices a change to any one cell, in any band" {
  var deposit = zigzag()
  file = try_order(deposit, rules, :xyz).file
  edit cell = deposit.cells[each(0..120)]
  if each(true, false) { cell.grade += 1 } else { cell.rock ^= 1 }
  expect not passes_audit(file, deposit, rules)
}

test "the audit notices another origin, other rules, and damage to any byte" {
  deposit = zigzag()
  file = try_order(deposit, rules, :xyz).file
  expect not passes_audit(file, Grid { ..deposit, origin: Position { x: 0, y: 0, z: 1 } }, rules)
  expect not passes_audit(file, deposit, Rules { ..rules, cutoff: 1001 })
  expect not passes_audit(file, deposit, Rules { ..rules, tolerance: 1 })
  expect not passes_audit(file, deposit, Rules { ..rules, lumps_waste: true })
  for at in 0..file.size {
    var damaged = copy file
    damaged[at] ^= 1
    expect not passes_audit(damaged, deposit, rules)
  }
}

type Detail = start | cell_size | decimals | density | estimate

test "the audit notices a change to any detail of a block model" {
  var survey = copy samples.pit_survey
  survey.densities.truncate(1)
  var deposit = Grid { ..zigzag(), survey }
  file = try_order(deposit, rules, :xyz).file
  expect passes_audit(file, deposit, rules) and not passes_audit(file, zigzag(), rules)

  match each(Detail.all) {
    :start => survey.axes.y.start += 1
    :cell_size => survey.axes.z.cell_size += 1
    :decimals => survey.decimals += 1
    :density => survey.densities[0] += 1
    :estimate => deposit.cells[1].is_estimated = false
  }

  expect not passes_audit(file, Grid { ..deposit, survey }, rules)
}
