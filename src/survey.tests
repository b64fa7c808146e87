// Its centroids are 2.5 m apart, and one is at -1.25 m.
const benches = Axis { start: -12_500, cell_size: 25_000 }

test "a centroid has to be a whole number of cells from the start, in either direction" {
  expect benches.cell_at(-37_500) == -1 and benches.cell_at(37_500) == 2
  expect benches.cell_at(each(-37_501, -25_000, 0, 12_501)) is none
}

test "a cell holds its low face, and not its high one" {
  expect meters(benches.low_face(0)) == "-2.5"
  expect [-250_001, -250_000, -1, 0].map(at => benches.cell_holding(at)) == [-1, 0, 0, 1]
  expect benches.cell_holding(Int.min_value()) < 0 and benches.cell_holding(Int.max_value()) > 0
}

test "half of the smallest cell is exact" {
  axis = Axis { start: 0, cell_size: 1 }
  expect meters(axis.low_face(0)) == "-0.00005"
  expect meters(axis.middle(1, 2)) == "0.00015"
  expect meters(axis.starting_at(-3).middle(0)) == "-0.0003"
}
