// What it means for boxes to be faithful to their cells, and what follows from that. The audit is
// proved to pass only such boxes. Nothing here is compiled, and rules are numbered as in NOTES.md.
import ./boxes { CellBox, Rules, holds, lies_in, mean_grade, share_at }
import ./grid { Band, Cell, Shape, air, cell_at, is_inside }
import ./totals { Flattening, Group, is_counted }
import ./unpacking { is_from, is_unpacking }

// Rules 1 to 5, as far as they're about a band's places, rock types and grades. true_weights.stet
// goes on from here to a block model's densities.
pub spec fn keeps_rules(band: Band, found: [CellBox], rules: Rules) -> Bool {
  (every z in 0..band.shape.height { has_each_cell_once(band.shape, found, z) })
    and (every z in 0..band.shape.height { keeps_bench_total(band, found, z) })
    and (every box in found { has_its_cells_grade_sum(band, box) })
    and (every box in found { is_unmixed(band, box, rules) })
    and (every box in found { has_close_shares(band, box, rules) })
}

pub spec fn has_each_cell_once(shape: Shape, found: [CellBox], z: Int) -> Bool {
  every y in 0..shape.depth {
    every x in 0..shape.width { found.count(box => holds(box, x, y, z)) == 1 }
  }
}

pub spec fn keeps_bench_total(band: Band, found: [CellBox], z: Int) -> Bool {
  require 0 <= z < band.shape.height

  area = band.shape.width * band.shape.depth
  found.sum(box => if box.z <= z < box.z + box.height { box.grade_sum_per_bench } else { 0 })
    == band.cells[z * area..(z + 1) * area].sum(cell => Int(cell.grade))
}

// No metal moves from one box to another, on any bench.
pub spec fn has_its_cells_grade_sum(band: Band, box: CellBox) -> Bool {
  every z in box.z..box.z + box.height { box.grade_sum_per_bench == grade_sum_in(band, box, z) }
}

pub spec fn grade_sum_in(band: Band, box: CellBox, z: Int) -> Int {
  range_list(box.y, box.y + box.depth).sum(y => grade_sum_in_row(band, box, y, z))
}

pub spec fn grade_sum_in_row(band: Band, box: CellBox, y: Int, z: Int) -> Int {
  range_list(box.x, box.x + box.width).sum(x => grade_at(band, x, y, z))
}

// Every cell of the box has its rock type, is estimated just if the box is, and is on the same side
// of the cutoff as the box's mean grade.
pub spec fn is_unmixed(band: Band, box: CellBox, rules: Rules) -> Bool {
  lies_in(box, band.shape) and every z in box.z..box.z + box.height {
    every y in box.y..box.y + box.depth { is_row_unmixed(band, box, rules, y, z) }
  }
}

pub spec fn is_row_unmixed(band: Band, box: CellBox, rules: Rules, y: Int, z: Int) -> Bool {
  every x in box.x..box.x + box.width {
    band.cells.get((z * band.shape.depth + y) * band.shape.width + x) is some(cell)
      and cell.rock == box.rock
      and cell.is_estimated == box.is_estimated
      and (cell.grade >= rules.cutoff) == (mean_grade(box) >= rules.cutoff)
  }
}

pub spec fn has_close_shares(band: Band, box: CellBox, rules: Rules) -> Bool {
  every z in box.z..box.z + box.height {
    every y in box.y..box.y + box.depth { row_has_close_shares(band, box, rules, y, z) }
  }
}

pub spec fn row_has_close_shares(band: Band, box: CellBox, rules: Rules, y: Int, z: Int) -> Bool {
  every x in box.x..box.x + box.width {
    is_close(grade_at(band, x, y, z), share_at(box, x, y), rules)
  }
}

// A cell stays ore or stays waste, and only lumped waste changes by more than the tolerance.
spec fn is_close(before: Int, after: Int, rules: Rules) -> Bool {
  (before >= rules.cutoff) == (after >= rules.cutoff)
    and ((after - before).abs() <= rules.tolerance or (rules.lumps_waste and before < rules.cutoff))
}

// Rule 6: each bench has the figures that you get by comparing its cells with their shares.
pub spec fn is_flattening(
  stored: [Flattening],
  band: Band,
  found: [CellBox],
  rules: Rules,
) -> Bool {
  stored.size == band.shape.height
    and every z, figures in stored { is_bench_flattening(figures, band, found, rules, z) }
}

pub spec fn is_bench_flattening(
  figures: Flattening,
  band: Band,
  found: [CellBox],
  rules: Rules,
  z: Int,
) -> Bool {
  largest = Int(figures.largest_change)
  figures.lost_ore_squares == squares_lost(band, found, z, Group { rules, class: :ore })
    and figures.lost_waste_squares == squares_lost(band, found, z, Group { rules, class: :waste })
    and all_change_at_most(band, found, z, largest)
    and (largest == 0 or not all_change_at_most(band, found, z, largest - 1))
}

pub spec fn squares_lost(band: Band, found: [CellBox], z: Int, group: Group) -> Int {
  found.sum(box => if is_counted(box, z, group) { squares_lost_in(band, box, z) } else { 0 })
}

pub spec fn squares_lost_in(band: Band, box: CellBox, z: Int) -> Int {
  range_list(box.y, box.y + box.depth).sum(y => squares_lost_in_row(band, box, y, z))
}

pub spec fn squares_lost_in_row(band: Band, box: CellBox, y: Int, z: Int) -> Int {
  range_list(box.x, box.x + box.width)
    .sum(x => square(grade_at(band, x, y, z)) - square(share_at(box, x, y)))
}

pub spec fn all_change_at_most(band: Band, found: [CellBox], z: Int, limit: Int) -> Bool {
  every box in found {
    if box.rock != air and box.z <= z < box.z + box.height { changes_at_most(band, box, z, limit) }
  }
}

pub spec fn changes_at_most(band: Band, box: CellBox, z: Int, limit: Int) -> Bool {
  every y in box.y..box.y + box.depth { row_changes_at_most(band, box, y, z, limit) }
}

pub spec fn row_changes_at_most(band: Band, box: CellBox, y: Int, z: Int, limit: Int) -> Bool {
  every x in box.x..box.x + box.width {
    (share_at(box, x, y) - grade_at(band, x, y, z)).abs() <= limit
  }
}

pub spec fn grade_at(band: Band, x: Int, y: Int, z: Int) -> Int {
  cell_at(band.cells, band.shape, x, y, z).grade
}

pub spec fn square(n: Int) -> Int { n * n }

// The lemmas about unpacked cells require `is_unpacking`. This ties them to the real `unpack`.
pub proof fn audited_boxes_unpack(band: Band, found: [CellBox], rules: Rules) {
  require keeps_rules(band, found, rules)
  claim if unpacking.unpack(found, band.shape) returns unpacked {
    unpacked.size == band.cells.size and is_unpacking(unpacked, found, band.shape)
  }
}

// Every place unpacks to its own rock type, or to air if it had no cell, and to a grade that's
// close. It's unestimated just if it was before.
pub proof fn unpacked_cells_are_close(
  band: Band,
  found: [CellBox],
  rules: Rules,
  unpacked: [Cell],
  x: Int,
  y: Int,
  z: Int,
) {
  require keeps_rules(band, found, rules), is_unpacking(unpacked, found, band.shape)
  require is_inside(band.shape, x, y, z)

  spec before = cell_at(band.cells, band.shape, x, y, z)
  spec after = cell_at(unpacked, band.shape, x, y, z)
  claim after.rock == before.rock and is_close(before.grade, after.grade, rules)
  claim after.is_estimated == before.is_estimated

  // Lumping never costs an exact ore grade, and nothing is lumped unless that was asked for.
  claim if rules.tolerance == 0 and before.grade >= rules.cutoff { after == before }
  claim if not rules.lumps_waste { (Int(after.grade) - before.grade).abs() <= rules.tolerance }

  prove found.count(box => holds(box, x, y, z)) == 1
  if found.first_where(box => holds(box, x, y, z)) is some(box) {
    prove is_from(after, box, x, y)
    prove is_row_unmixed(band, box, rules, y, z)
    prove row_has_close_shares(band, box, rules, y, z)
  }
}
