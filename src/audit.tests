import ./grow { Order }
import ./samples { Sample }

test "the boxes of every order pass" (sample: Sample, order: Order) {
  deposit = each(sample.grid(), sample.partly_estimated())
  for number in 0..deposit.shape.band_count() {
    band = deposit.band(number)
    expect is_faithful(band, grow.cover(band, sample.rules(), order), sample.rules())
  }
}

const pair = CellBox { x: 0, y: 0, z: 0, width: 2, rock: 1, grade_sum_per_bench: 100 }
const single = CellBox { x: 0, y: 0, z: 0, rock: 1, grade_sum_per_bench: 50 }

// Audits a band with two cells on each bench. Each cell is a rock type and its grade.
fn passes(values: [(u16, u32)], found: [CellBox], lumps_waste: Bool = false) -> Bool {
  cells = values.map(((rock, grade)) => Cell { rock, grade })
  shape = Shape { width: 2, depth: 1, height: cells.size / 2 }
  is_faithful(Band { shape, cells }, found, Rules { cutoff: 45, tolerance: 10, lumps_waste })
}

test "a cell in no box or in two is caught, and so is a box that sticks out" {
  expect passes([(1, 50), (1, 50)], [pair])
  expect passes([(1, 50), (1, 50)], [single, CellBox { ..single, x: 1 }])
  expect not passes([(1, 50), (1, 0)], [single])
  expect not passes([(1, 50), (1, 50)], [single, single])
  expect not passes([(1, 50), (1, 50)], [CellBox { ..pair, x: 1 }])
}

test "mixed rock types are caught" { expect not passes([(1, 50), (2, 50)], [pair]) }

test "ore that's mixed with waste is caught" {
  expect passes([(1, 45), (1, 55)], [pair])
  expect not passes([(1, 44), (1, 56)], [pair])
}

test "an unestimated cell that's taken for barren waste is caught, and so is the reverse" {
  (first, second, is_estimated) = (each(true, false), each(true, false), each(true, false))
  cells = [first, second].map(flag => Cell { rock: 1, is_estimated: flag })
  band = Band { shape: Shape { width: 2, depth: 1, height: 1 }, cells }
  found = [CellBox { ..pair, is_estimated, grade_sum_per_bench: 0 }]
  expect is_faithful(band, found, Rules { cutoff: 45, tolerance: 10 })
    == (first == is_estimated and second == is_estimated)
}

test "a cell that would change by more than the tolerance is caught" {
  rich = CellBox { ..pair, grade_sum_per_bench: 200 }
  expect passes([(1, 90), (1, 110)], [rich])
  expect not passes([(1, 89), (1, 111)], [rich])
}

test "only lumped waste may change by more than the tolerance" {
  lumps_waste = each(true, false)
  (poor, rich) =
    (CellBox { ..pair, grade_sum_per_bench: 44 }, CellBox { ..pair, grade_sum_per_bench: 112 })
  expect passes([(1, 0), (1, 44)], [poor], lumps_waste) == lumps_waste
  expect passes([(1, 46), (1, 66)], [rich], lumps_waste)
  expect not passes([(1, 45), (1, 67)], [rich], lumps_waste)
}

test "lumped waste can't take in ore or another rock type, or move metal between benches" {
  poor = CellBox { ..pair, grade_sum_per_bench: 45 }
  expect passes([(1, 1), (1, 44)], [poor], lumps_waste: true)
  expect not passes([(1, 0), (1, 45)], [poor], lumps_waste: true)
  expect not passes([(1, 1), (2, 44)], [poor], lumps_waste: true)
  expect not passes(
    [(1, 0), (1, 44), (1, 2), (1, 44)],
    [CellBox { ..poor, height: 2 }],
    lumps_waste: true,
  )
}

test "the tolerance limits a cell's loss and its gain alike" {
  (grades, is_allowed) = each(
    ([110, 95, 95], true),
    ([90, 105, 105], true),
    ([111, 95, 94], false),
    ([89, 105, 106], false),
  )

  cells = grades.map(grade => Cell { rock: 1, grade: u32(grade) })
  band = Band { shape: Shape { width: 3, depth: 1, height: 1 }, cells }
  found = [CellBox { ..pair, width: 3, grade_sum_per_bench: 300 }]
  expect is_faithful(band, found, Rules { cutoff: 45, tolerance: 10 }) == is_allowed
}

test "one unit that moves to another bench or another box is caught" {
  tall = CellBox { ..pair, height: 2 }
  expect passes([(1, 49), (1, 51), (1, 50), (1, 50)], [tall])
  expect not passes([(1, 49), (1, 50), (1, 51), (1, 50)], [tall])
  expect not passes([(1, 49), (1, 51)], [single, CellBox { ..single, x: 1 }])
}

test "flattening that's put on the wrong side or the wrong bench is caught" {
  // 48 and 52 become 50 and 50, which loses 2304 + 2704 - 5000.
  grades: List<u32> = [48, 52, 50, 50]
  cells = grades.map(grade => Cell { rock: 1, grade })
  band = Band { shape: Shape { width: 2, depth: 1, height: 2 }, cells }
  (found, rules) = ([CellBox { ..pair, height: 2 }], Rules { cutoff: 45, tolerance: 10 })
  as_ore = Flattening { lost_ore_squares: 8, largest_change: 2 }
  as_waste = Flattening { lost_waste_squares: 8, largest_change: 2 }
  expect is_flattening_right([as_ore, Flattening {}], band, found, rules)
  expect not is_flattening_right([as_waste, Flattening {}], band, found, rules)
  expect not is_flattening_right([Flattening {}, as_ore], band, found, rules)
  expect not is_flattening_right([as_ore], band, found, rules)
}
