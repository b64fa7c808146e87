test "each box fills its own places, and its first cells on each bench get the spare units" {
  found: List<CellBox> = [
    CellBox { x: 0, y: 0, z: 0, depth: 2, rock: 1, grade_sum_per_bench: 5 },
    CellBox { x: 1, y: 0, z: 0, width: 2, depth: 2, height: 2, rock: 2, grade_sum_per_bench: 42 },
    CellBox { x: 0, y: 0, z: 1, depth: 2, rock: grid.air, grade_sum_per_bench: 0 },
  ]

  cells = unpack(found, Shape { width: 3, depth: 2, height: 2 })
  expect cells.map(cell => cell.rock) == [1, 2, 2, 1, 2, 2, 0, 2, 2, 0, 2, 2]
  expect cells.map(cell => cell.grade) == [3, 11, 11, 2, 10, 10, 0, 11, 11, 0, 10, 10]
}

test "an unestimated box unpacks to unestimated cells" {
  barren = CellBox { x: 0, y: 0, z: 0, rock: 1, grade_sum_per_bench: 0 }
  found = [barren, CellBox { ..barren, x: 1, width: 2, is_estimated: false }]
  cells = unpack(found, Shape { width: 3, depth: 1, height: 1 })
  expect cells.map(cell => cell.is_estimated) == [true, false, false]
}
