// Checks boxes against the cells that they stand for. It shares no code with growing or packing, so
// those can be as clever as they like.
import ./boxes { CellBox, Rules, holds }
import ./faithful {
  has_close_shares, has_each_cell_once, is_bench_flattening, is_row_unmixed, is_unmixed,
  row_has_close_shares,
}
import ./grid { Band, Cell, Grade, Shape, air }
import ./totals { Flattening }

pub fn is_faithful(band: Band, found: [CellBox], rules: Rules) -> Bool {
  claim if result { faithful.keeps_rules(band, found, rules) }

  for box in found {
    if not matches_its_cells(band, box, rules) { return false }
  }

  for z in 0..band.shape.height {
    if not covers_bench(band.shape, found, z) { return false }
    if found.sum(box => box.grade_sum_on(z)) != band.bench(z).sum(cell => Int(cell.grade)) {
      return false
    }
  }

  true
}

fn matches_its_cells(band: Band, box: CellBox, rules: Rules) -> Bool {
  claim if result {
    is_unmixed(band, box, rules) and has_close_shares(band, box, rules)
  }

  claim if result { faithful.has_its_cells_grade_sum(band, box) }

  if not box.fits(band.shape) { return false }
  for z in box.z..box.z + box.height {
    invariant every level in box.z..z {
      box.grade_sum_per_bench == faithful.grade_sum_in(band, box, level)
    }

    var grade_sum = 0
    for y in box.y..box.y + box.depth {
      invariant grade_sum
        == range_list(box.y, y).sum(row => faithful.grade_sum_in_row(band, box, row, z))

      grade_sum += row_grade_sum(band, box, rules, y, z) else return false
    }

    if grade_sum != box.grade_sum_per_bench { return false }
  }

  true
}

// Adds up the grades in one row of a box's cells, or returns none if one doesn't belong in it.
fn row_grade_sum(band: Band, box: CellBox, rules: Rules, y: Int, z: Int) -> Int? {
  claim if result is not none { is_row_unmixed(band, box, rules, y, z) }
  claim if result is not none { row_has_close_shares(band, box, rules, y, z) }
  claim if result is some(total) { total == faithful.grade_sum_in_row(band, box, y, z) }

  side = rules.side(box.grade())
  is_lumped = rules.lumps_waste and side is :waste
  var grade_sum = 0
  for x in box.x..box.x + box.width {
    cell = band.cell(x, y, z)
    if cell.rock != box.rock or rules.side(cell.grade) != side { return none }
    if cell.is_estimated != box.is_estimated { return none }
    share = box.share(box.rank(x, y))
    if rules.side(share) != side { return none }
    if (share - cell.grade).abs() > rules.tolerance and not is_lumped { return none }
    grade_sum += cell.grade
  }

  grade_sum
}

fn covers_bench(shape: Shape, found: [CellBox], z: Int) -> Bool {
  claim if result { has_each_cell_once(shape, found, z) }

  var owners = List.filled(shape.depth, List.filled(shape.width, u32(0)))
  for done, box in found {
    invariant every y in 0..shape.depth {
      every x in 0..shape.width {
        owners[y][x] == found[..done].count(earlier => holds(earlier, x, y, z))
      }
    }

    if box.is_on(z) { add_owner(edit owners, box) }
  }

  owners.all(row => row.all(count => count == 1))
}

// Adds 1 to the count for each cell in the box's footprint.
fn add_owner(edit owners: [List<u32>], box: CellBox) {
  claim every y in 0..owners.size { owners[y].size == (old owners)[y].size }
  claim every y in 0..owners.size {
    every x in 0..owners[y].size {
      owners[y][x] == (old owners)[y][x] + Int(holds(box, x, y, box.z))
    }
  }

  for y in box.y..box.y + box.depth { add_to_row(edit owners[y], box.x, box.x + box.width) }
}

fn add_to_row(edit row: [u32], start: Int, end: Int) {
  claim every x in 0..row.size { row[x] == (old row)[x] + Int(start <= x < end) }

  for x in start..end { row[x] += 1 }
}

// Whether `stored` says what these boxes flatten on each bench. The boxes have to be faithful.
// This doesn't call `totals.measure`, since that's what made the figures.
pub fn is_flattening_right(
  stored: [Flattening],
  band: Band,
  found: [CellBox],
  rules: Rules,
) -> Bool {
  claim if result { faithful.is_flattening(stored, band, found, rules) }

  var benches = List.filled(band.shape.height, Flattening {})
  for done, box in found {
    invariant every z, figures in benches {
      is_bench_flattening(figures, band, found[..done], rules, z)
    }

    if box.rock == air { continue }
    for z in box.z..box.z + box.height {
      invariant every level, figures in benches {
        is_bench_flattening(figures, band, found[..done + Int(box.z <= level < z)], rules, level)
      }

      (lost_squares, largest_change) = compare_with_shares(band, box, z)
      edit figures = benches[z]
      figures.largest_change = max(figures.largest_change, largest_change)
      match box.class(rules) {
        :ore => figures.lost_ore_squares += lost_squares
        :waste => figures.lost_waste_squares += lost_squares
        :unestimated => {}
      }
    }
  }

  benches == stored
}

// Returns the squares that a box's cells lose on one bench, and the largest change to any of them.
fn compare_with_shares(band: Band, box: CellBox, z: Int) -> (i128, Grade) {
  claim result.0 == faithful.squares_lost_in(band, box, z)
  claim faithful.changes_at_most(band, box, z, result.1)
  claim result.1 == 0 or not faithful.changes_at_most(band, box, z, result.1 - 1)

  var lost_squares = i128(0), largest_change = Grade(0)
  for y in box.y..box.y + box.depth {
    (lost_in_row, largest_in_row) = compare_row(band, box, y, z)
    lost_squares += lost_in_row
    largest_change = max(largest_change, largest_in_row)
  }

  (lost_squares, largest_change)
}

fn compare_row(band: Band, box: CellBox, y: Int, z: Int) -> (i128, Grade) {
  claim result.0 == faithful.squares_lost_in_row(band, box, y, z)
  claim faithful.row_changes_at_most(band, box, y, z, result.1)
  claim result.1 == 0 or not faithful.row_changes_at_most(band, box, y, z, result.1 - 1)

  var lost_squares = i128(0), largest_change = 0
  for x in box.x..box.x + box.width {
    (before, after) = (Int(band.cell(x, y, z).grade), box.share(box.rank(x, y)))
    lost_squares += i128(before) * before - i128(after) * after
    largest_change = max(largest_change, (after - before).abs())
  }

  (lost_squares, Grade(largest_change))
}
