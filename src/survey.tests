// Its centroids are 2.5 m apart, and one is at -1.25 m.
const benches = Axis { start: -12_500, cell_size: 25_000 }

test "a centroid has to be a whole number of cells from the start, in either direction" {
  expect benches.cell_at(-37_500) == -1 and benches.cell_at(37_500) == 2
  expect benches.cell_at(each(-37_501, -25_000, 0, 12_501)) is none
}

test "a cell holds its low face, and not its high one" {
  expect meters(benches.low_face(0)) == "-2.5"
  expect [-250_001, -250_000, -1, 0].map(at => benches.cell_holding(at)) == [-1, 0, 0, 1]
  expect benches.cell_holding(Int.min_value()) < 0 and benches.cell_holding(Int.max_value()) > 0
}

test "half of the smallest cell is exact" {
  axis = Axis { start: 0, cell_size: 1 }
  expect meters(axis.low_face(0)) == "-0.00005"
  expect meters(axis.middle(1, 2)) == "0.00015"
  expect meters(axis.starting_at(-3).middle(0)) == "-0.0003"
}

fn cubes(cell_size: CellSize, decimals: Places) -> Survey {
  axis = Axis { start: 0, cell_size }
  Survey { axes: Axes { x: axis, y: axis, z: axis }, decimals, densities: [] }
}

test "halves go up, and metal comes from tonnes that aren't rounded" {
  meter = cubes(10_000, 1)
  expect meter.tonnes(Weight(25_000, 1, 0)) == 3 and meter.tonnes(Weight(24_999, 1, 0)) == 2
  expect meter.metal(Weight(25_000, 1, 50)) == 13 and meter.metal(Weight(24_999, 1, 50)) == 12
}

test "a grade is weighted by tonnes" {
  expect Weight(30_000, 1, 100).plus(Weight(10_000, 1, 502)).grade() == 201
  expect Weight {}.grade() is none
}

test "the largest, heaviest and richest deposit is weighed exactly" {
  (largest, cells) = (cubes(10_000_000, 0), 1 << 30)
  weight = Weight(300_000, cells, cells * u32.max_value() - 1)
  expect largest.tonnes(weight) == i128(30_000_000_000) * cells
  expect largest.metal(weight) == i128(30_000_000_000) * (cells * u32.max_value() - 1)
}

fn written(number: MixedNumber) -> Text {
  var out = List<u8>()
  numerals.write_mixed(edit out, number)
  out.utf8_lossy()
}

test "the largest box keeps every decimal of its tonnes and metal" {
  (largest, cells) = (cubes(9_999_999, 6), 1 << 30)
  weight = Weight(299_999, cells, cells * u32.max_value() - 1)
  expect written(largest.exact_tonnes(weight)) == "32212137682174362619.1081623806541824"
  expect written(largest.exact_metal(weight)) == "138350077846975991906540.2084924281541159946079"
}
