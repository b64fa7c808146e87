const rules = Rules { cutoff: 50, tolerance: 10 }

test "a cell exactly at the cutoff is ore" {
  expect rules.side(49) == :waste and rules.side(50) == :ore
}

test "similar cells are within the tolerance, and on one side of the cutoff" {
  expect rules.are_similar(50, 60) and rules.are_similar(39, 49)
  expect not rules.are_similar(50, 61)
  expect not rules.are_similar(49, 50)
}

test "lumped waste is all similar, but ore still has its tolerance" {
  lumping = Rules { ..rules, lumps_waste: true }
  expect lumping.are_similar(0, 49) and not rules.are_similar(0, 49)
  expect lumping.are_similar(50, 60) and not lumping.are_similar(50, 61)
  expect not lumping.are_similar(49, 50)
}

test "the first cells get the spare units" {
  box = CellBox {
    x: 0,
    y: 0,
    z: 0,
    width: 2,
    depth: 2,
    height: 3,
    rock: 1,
    grade_sum_per_bench: 30,
  }

  expect List.filled_by(4, rank => box.share(rank)) == [8, 8, 7, 7]
  expect box.grade_sum() == 90
}
