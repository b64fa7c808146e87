import ./grid { Cell, Shape }
import ./samples { Sample }

// The plain version judges each larger box afresh, from all of its cells.
type Block { corner: [Int; 3], sizes: [Int; 3] }

fn Block.places(self) -> List<(Int, Int, Int)> {
  var places = List<(Int, Int, Int)>()
  for z in @corner[2]..@corner[2] + @sizes[2] {
    for y in @corner[1]..@corner[1] + @sizes[1] {
      for x in @corner[0]..@corner[0] + @sizes[0] { places.push((x, y, z)) }
    }
  }

  places
}

fn plain_box(band: Band, rules: Rules, taken: Set<(Int, Int, Int)>, block: Block) -> CellBox? {
  var cells = List<Cell>(), bench_totals = List.filled(block.sizes[2], 0)
  for (x, y, z) in block.places() {
    if x >= band.shape.width or y >= band.shape.depth or z >= band.shape.height { return none }
    if taken.has((x, y, z)) { return none }
    cells.push(band.cell(x, y, z))
    bench_totals[z - block.corner[2]] += band.cell(x, y, z).grade
  }

  Cell { rock, is_estimated, .. } = cells[0]
  if cells.any(cell => cell.is_estimated != is_estimated) { return none }

  grades = cells.map(cell => cell.grade)
  ore_count = grades.count(grade => grade >= rules.cutoff)
  if cells.any(cell => cell.rock != rock) or 0 < ore_count < cells.size { return none }
  has_tolerance = ore_count > 0 or not rules.lumps_waste
  if has_tolerance and (try grades.max()) - (try grades.min()) > rules.tolerance { return none }
  if bench_totals.min() != bench_totals.max() { return none }

  [x, y, z] = block.corner
  [width, depth, height] = block.sizes
  CellBox {
    x,
    y,
    z,
    width,
    depth,
    height,
    rock,
    is_estimated,
    grade_sum_per_bench: bench_totals[0],
  }
}

// The axes to try, with more turns for each than any sample has room for.
fn plain_turns(order: Order) -> List<Int> {
  List.filled_by(24, turn => if order is :even {
    turn % 3
  } else {
    Int(order.name[turn / 8] - 'x')
  })
}

fn plain_cover(band: Band, rules: Rules, order: Order) -> List<CellBox> {
  var taken = Set<(Int, Int, Int)>(), found = List<CellBox>()
  whole = Block { corner: [0; 3], sizes: [band.shape.width, band.shape.depth, band.shape.height] }
  for (x, y, z) in whole.places() {
    var block = Block { corner: [x, y, z], sizes: [1; 3] }, is_stopped = [false; 3]
    var box = plain_box(band, rules, taken, block) else continue
    for axis in plain_turns(order) {
      if is_stopped[axis] { continue }
      block.sizes[axis] += 1
      if plain_box(band, rules, taken, block) is some(larger) {
        box = larger
      } else {
        block.sizes[axis] -= 1
        is_stopped[axis] = true
      }
    }

    taken.extend(block.places())
    found.push(box)
  }

  found
}

test "every order matches a plain version" (sample: Sample, order: Order) {
  deposit = each(sample.grid(), sample.partly_estimated())
  band = deposit.band(0)
  expect cover(band, sample.rules(), order) == plain_cover(band, sample.rules(), order)
}

fn box_sizes(
  shape: Shape,
  grades: [u32],
  order: Order,
  lumps_waste: Bool = false,
) -> List<(Int, Int, Int)> {
  cells = grades.map(grade => Cell { rock: 1, grade })
  cover(Band { shape, cells }, Rules { cutoff: 50, tolerance: 10, lumps_waste }, order)
    .map(box => (Int(box.width), Int(box.depth), Int(box.height)))
}

test "the order decides a box's shape" {
  shape = Shape { width: 3, depth: 3, height: 1 }
  grades: List<u32> = [1, 1, 1, 1, 1, 99, 1, 99, 99]
  expect box_sizes(shape, grades, :xyz)[0] == (3, 1, 1)
  expect box_sizes(shape, grades, :yxz)[0] == (1, 3, 1)
  expect box_sizes(shape, grades, :even)[0] == (2, 2, 1)
}

test "a box crosses benches only if they hold the same metal" {
  shape = Shape { width: 2, depth: 1, height: 2 }
  expect box_sizes(shape, [3, 5, 4, 4], :xyz) == [(2, 1, 2)]
  expect box_sizes(shape, [3, 5, 4, 6], :xyz) == [(2, 1, 1), (2, 1, 1)]
}

test "cells one unit apart are kept apart by the cutoff" {
  shape = Shape { width: 4, depth: 1, height: 1 }
  expect box_sizes(shape, [48, 49, 50, 51], each(Order.all)) == [(2, 1, 1), (2, 1, 1)]
}

test "lumped waste grows until it meets ore" {
  shape = Shape { width: 6, depth: 1, height: 1 }
  expect box_sizes(shape, [0, 49, 20, 50, 60, 61], each(Order.all), lumps_waste: true)
    == [(3, 1, 1), (2, 1, 1), (1, 1, 1)]
}

test "lumped waste crosses benches only if they hold the same metal" {
  shape = Shape { width: 2, depth: 1, height: 2 }
  expect box_sizes(shape, [0, 40, 39, 1], :xyz, lumps_waste: true) == [(2, 1, 2)]
  expect box_sizes(shape, [0, 40, 39, 2], :xyz, lumps_waste: true) == [(2, 1, 1), (2, 1, 1)]
}
