// Checks boxes against the cells that they stand for. It shares no code with growing or packing, so
// those can be as clever as they like.
import ./boxes { CellBox, Rules, holds }
import ./grid { Band, Cell, Shape }

pub fn is_faithful(band: Band, found: [CellBox], rules: Rules) -> Bool {
  claim if result {
    every z in 0..band.shape.height { has_each_cell_once(band.shape, found, z) }
  }

  claim if result {
    every z in 0..band.shape.height { keeps_bench_total(band, found, z) }
  }

  claim if result {
    every box in found { is_unmixed(band, box, rules) }
  }

  for box in found {
    if not matches_its_cells(band, box, rules) { return false }
  }

  for z in 0..band.shape.height {
    if not covers_bench(band.shape, found, z) { return false }
    if found.sum(box => box.metal_on(z)) != band.bench(z).sum(cell => Int(cell.metal)) {
      return false
    }
  }

  true
}

spec fn has_each_cell_once(shape: Shape, found: [CellBox], z: Int) -> Bool {
  every y in 0..shape.depth {
    every x in 0..shape.width { found.count(box => holds(box, x, y, z)) == 1 }
  }
}

spec fn keeps_bench_total(band: Band, found: [CellBox], z: Int) -> Bool {
  require 0 <= z < band.shape.height

  area = band.shape.width * band.shape.depth
  found.sum(box => if box.z <= z < box.z + box.height { box.metal_per_bench } else { 0 })
    == band.cells[z * area..(z + 1) * area].sum(cell => Int(cell.metal))
}

// Every cell of the box has its rock type, and is ore just if the box's mean grade is.
spec fn is_unmixed(band: Band, box: CellBox, rules: Rules) -> Bool {
  box.fits(band.shape) and every z in box.z..box.z + box.height {
    every y in box.y..box.y + box.depth { is_row_unmixed(band, box, rules, y, z) }
  }
}

spec fn is_row_unmixed(band: Band, box: CellBox, rules: Rules, y: Int, z: Int) -> Bool {
  every x in box.x..box.x + box.width {
    band.cells.get((z * band.shape.depth + y) * band.shape.width + x) is some(cell)
      and cell.rock == box.rock
      and (cell.metal >= rules.cutoff) == (box.grade() >= rules.cutoff)
  }
}

fn matches_its_cells(band: Band, box: CellBox, rules: Rules) -> Bool {
  claim if result { is_unmixed(band, box, rules) }

  if not box.fits(band.shape) { return false }
  for z in box.z..box.z + box.height {
    var metal = 0
    for y in box.y..box.y + box.depth {
      metal += row_metal(band, box, rules, y, z) else return false
    }

    if metal != box.metal_per_bench { return false }
  }

  true
}

// Returns the metal in one row of a box's cells, or none if one of them doesn't belong in it.
fn row_metal(band: Band, box: CellBox, rules: Rules, y: Int, z: Int) -> Int? {
  claim if result is not none { is_row_unmixed(band, box, rules, y, z) }

  side = rules.side(box.grade())
  var metal = 0
  for x in box.x..box.x + box.width {
    cell = band.cell(x, y, z)
    if cell.rock != box.rock or rules.side(cell.metal) != side { return none }
    if (box.share(box.rank(x, y)) - cell.metal).abs() > rules.tolerance { return none }
    metal += cell.metal
  }

  metal
}

fn covers_bench(shape: Shape, found: [CellBox], z: Int) -> Bool {
  claim if result { has_each_cell_once(shape, found, z) }

  var owners = List.filled(shape.depth, List.filled(shape.width, u32(0)))
  for done, box in found {
    invariant every y in 0..shape.depth {
      every x in 0..shape.width {
        owners[y][x] == found[..done].count(earlier => holds(earlier, x, y, z))
      }
    }

    if box.is_on(z) { add_owner(edit owners, box) }
  }

  owners.all(row => row.all(count => count == 1))
}

// Adds 1 to the count for each cell in the box's footprint.
fn add_owner(edit owners: [List<u32>], box: CellBox) {
  claim every y in 0..owners.size { owners[y].size == (old owners)[y].size }
  claim every y in 0..owners.size {
    every x in 0..owners[y].size {
      owners[y][x] == (old owners)[y][x] + Int(holds(box, x, y, box.z))
    }
  }

  for y in box.y..box.y + box.depth { add_to_row(edit owners[y], box.x, box.x + box.width) }
}

fn add_to_row(edit row: [u32], start: Int, end: Int) {
  claim every x in 0..row.size { row[x] == (old row)[x] + Int(start <= x < end) }

  for x in start..end { row[x] += 1 }
}
