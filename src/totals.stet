// Adds up boxes, and measures how much variation they flattened.
//
// Merging leaves the number of cells and their total as they were, so all of the variance that it
// removes comes out of the sum of the cells' squares. That sum is kept as an exact integer.
import ./boxes { CellBox, Rules, Side }
import ./grid { Band, Metal, Rock, air }

// What merging did to one bench. It's all that a report needs and can't get from the boxes.
pub data Flattening {
  lost_ore_squares: i128 = 0,
  lost_waste_squares: i128 = 0,
  largest_change: Metal = 0,
}

// Compares the cells with what their boxes would unpack to, for each bench of the band.
pub fn measure(band: Band, found: [CellBox], rules: Rules) -> List<Flattening> {
  var benches = List.filled(band.shape.height, Flattening {})
  for box in found {
    if box.rock == air or box.area() == 1 { continue }  // These unpack to what they were.
    for z in box.z..box.z + box.height { benches[z].add(band, box, rules, z) }
  }

  benches
}

fn Flattening.add(edit self, band: Band, box: CellBox, rules: Rules, z: Int) {
  var lost_squares = -unpacked_squares(box), largest_change = Int(@largest_change)
  for y in box.y..box.y + box.depth {
    start = band.shape.index(box.x, y, z)
    first_rank = box.rank(box.x, y)
    for i, cell in band.cells[start..start + box.width] {
      lost_squares += u64(cell.metal) * u64(cell.metal)
      largest_change = max(largest_change, (box.share(first_rank + i) - cell.metal).abs())
    }
  }

  @largest_change = Metal(largest_change)
  match rules.side(box.grade()) {
    :ore => @lost_ore_squares += lost_squares
    :waste => @lost_waste_squares += lost_squares
  }
}

// The sum of the squares of a box's shares on one bench.
fn unpacked_squares(box: CellBox) -> i128 {
  grade = i128(box.grade())
  grade * grade * box.area() + (2 * grade + 1) * box.spare_units()
}

// The sums for some cells. `squares` is for the unpacked cells, and the original ones had
// `lost_squares` more.
pub data Tally { cells: Int = 0, metal: Int = 0, squares: i128 = 0, lost_squares: i128 = 0 }

fn Tally.plus(self, other: Tally) -> Tally {
  Tally {
    cells: @cells + other.cells,
    metal: @metal + other.metal,
    squares: @squares + other.squares,
    lost_squares: @lost_squares + other.lost_squares,
  }
}

// The variance of the metal per cell, as the part that the boxes keep and the part that they lose.
pub data Variance { kept: F64, lost: F64 }

// Returns none if there are no cells.
pub fn Tally.variance(self) -> Variance? {
  if @cells == 0 { return none }

  // The two terms can agree in all the digits of a float, so they're subtracted as integers.
  spread = @squares * @cells - i128(@metal) * @metal
  cells = F64(@cells)
  Variance { kept: F64(spread) / (cells * cells), lost: F64(@lost_squares) / cells }
}

pub fn Variance.original(self) -> F64 { @kept + @lost }

pub fn Variance.percent_lost(self) -> F64 {
  if @lost == 0.0 { 0.0 } else { 100.0 * @lost / @original() }
}

pub data Totals { ore: Tally = Tally {}, waste: Tally = Tally {}, largest_change: Metal = 0 }

pub fn Totals.all(self) -> Tally { @ore.plus(@waste) }

fn Totals.add(edit self, side: Side, more: Tally) {
  match side {
    :ore => @ore = @ore.plus(more)
    :waste => @waste = @waste.plus(more)
  }
}

// The cells that the box has on any one of its benches.
fn tally_per_bench(box: CellBox) -> Tally {
  Tally { cells: box.area(), metal: box.metal_per_bench, squares: unpacked_squares(box) }
}

// Returns the totals for each bench of a band.
pub fn by_bench(found: [CellBox], rules: Rules, flattening: [Flattening]) -> List<Totals> {
  claim result.size == flattening.size
  claim every z, bench in result {
    bench.ore.metal + bench.waste.metal == metal_on_bench(found, z)
  }

  var benches = flattening.map(bench => Totals {
    ore: Tally { lost_squares: bench.lost_ore_squares },
    waste: Tally { lost_squares: bench.lost_waste_squares },
    largest_change: bench.largest_change,
  })

  for done, box in found {
    invariant every z, bench in benches {
      bench.ore.metal + bench.waste.metal == metal_on_bench(found[..done], z)
    }

    if box.rock != air { add_to_benches(edit benches, box, rules) }
  }

  benches
}

spec fn metal_on_bench(found: [CellBox], z: Int) -> Int {
  found.sum(box => if box.rock != air and box.z <= z < box.z + box.height {
    box.metal_per_bench
  } else {
    0
  })
}

fn add_to_benches(edit benches: [Totals], box: CellBox, rules: Rules) {
  claim every z, bench in benches {
    bench.ore.metal + bench.waste.metal
      == (old benches)[z].ore.metal + (old benches)[z].waste.metal + box.metal_on(z)
  }

  (side, tally) = (rules.side(box.grade()), tally_per_bench(box))
  for z in box.z..box.z + box.height { benches[z].add(side, tally) }
}

// Returns a bench's cells and metal for each rock type, from type 1 on. Flattening isn't measured
// by rock type, so these have none.
pub fn by_rock(found: [CellBox], z: Int, rules: Rules, last_rock: Rock) -> List<Totals> {
  var rocks = List.filled(last_rock, Totals {})
  for box in found {
    if box.rock != air and box.is_on(z) {
      rocks[box.rock - 1].add(rules.side(box.grade()), tally_per_bench(box))
    }
  }

  rocks
}

pub fn combined(parts: [Totals]) -> Totals {
  var whole = Totals {}
  for part in parts {
    whole = Totals {
      ore: whole.ore.plus(part.ore),
      waste: whole.waste.plus(part.waste),
      largest_change: max(whole.largest_change, part.largest_change),
    }
  }

  whole
}
