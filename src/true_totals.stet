// Proves that the totals that are worked out from audited boxes are the ones that a geologist would
// get from the cells. Nothing here is compiled.
import ./box_sums { over_bench, over_box, two_amounts_add_up }
import ./boxes { CellBox, Rules }
import ./faithful { keeps_rules, grade_at }
import ./grid { Band, Rock, cell_at }
import ./survey { Survey }
import ./totals { Flattening, Group, Tally, is_counted }

// Adds up an amount for each of a bench's cells that's in the group, by its own rock type and
// grade.
pub spec fn over_cells(band: Band, z: Int, group: Group, amount: fn(Int, Int) -> Int) -> Int {
  over_bench(band.shape, (x, y) => if is_in(group, band, x, y, z) { amount(x, y) } else { 0 })
}

pub spec fn is_in(group: Group, band: Band, x: Int, y: Int, z: Int) -> Bool {
  cell = cell_at(band.cells, band.shape, x, y, z)
  group.has(cell.rock, cell.is_estimated, cell.grade)
}

spec fn counts_the_cells(tally: Tally, band: Band, z: Int, group: Group) -> Bool {
  tally.cells == over_cells(band, z, group, (_, _) => 1)
    and tally.grade_sum == over_cells(band, z, group, (x, y) => grade_at(band, x, y, z))
}

// A bench's ore, waste and unestimated rock have just the cells and the grades that were given.
pub proof fn bench_totals_are_true(
  band: Band,
  found: [CellBox],
  stored: [Flattening],
  rules: Rules,
  z: Int,
  survey: Survey?,
) {
  require keeps_rules(band, found, rules), stored.size == band.shape.height, 0 <= z < stored.size
  claim if totals.by_bench(found, rules, stored, survey) returns benches {
    counts_the_cells(benches[z].ore, band, z, Group { rules, class: :ore })
      and counts_the_cells(benches[z].waste, band, z, Group { rules, class: :waste })
      and counts_the_cells(benches[z].unestimated, band, z, Group { rules, class: :unestimated })
  }

  boxes_count_the_cells(band, found, z, Group { rules, class: :ore })
  boxes_count_the_cells(band, found, z, Group { rules, class: :waste })
  boxes_count_the_cells(band, found, z, Group { rules, class: :unestimated })
}

// So does each class of each rock type.
pub proof fn rock_totals_are_true(
  band: Band,
  found: [CellBox],
  rules: Rules,
  z: Int,
  rock: Int,
  last_rock: Rock,
  survey: Survey?,
) {
  require keeps_rules(band, found, rules), 0 <= z < band.shape.height, 1 <= rock <= last_rock
  claim if totals.by_rock(found, z, rules, last_rock, survey) returns rocks {
    counts_the_cells(rocks[rock - 1].ore, band, z, Group { rules, class: :ore, rock })
      and counts_the_cells(rocks[rock - 1].waste, band, z, Group { rules, class: :waste, rock })
      and counts_the_cells(rocks[rock - 1].unestimated, band, z, Group {
        rules,
        class: :unestimated,
        rock,
      })
  }

  boxes_count_the_cells(band, found, z, Group { rules, class: :ore, rock })
  boxes_count_the_cells(band, found, z, Group { rules, class: :waste, rock })
  boxes_count_the_cells(band, found, z, Group { rules, class: :unestimated, rock })
}

proof fn boxes_count_the_cells(band: Band, found: [CellBox], z: Int, group: Group) {
  require keeps_rules(band, found, group.rules), 0 <= z < band.shape.height
  claim found.sum(box => if is_counted(box, z, group) { box.width * box.depth } else { 0 })
    == over_cells(band, z, group, (_, _) => 1)
  claim found.sum(box => if is_counted(box, z, group) { box.grade_sum_per_bench } else { 0 })
    == over_cells(band, z, group, (x, y) => grade_at(band, x, y, z))

  prove every box in found { over_box(box, (_, _) => 1) == box.width * box.depth } by {
    two_amounts_add_up(box, 0, 1, 1, (_, _) => 1)
  }

  boxes_add_up_to_cells(band, found, z, group, box => box.width * box.depth, (_, _) => 1)
  prove every box in found {
    faithful.grade_sum_in(band, box, z) == over_box(box, (x, y) => grade_at(band, x, y, z))
  } by {
    grades_add_up(band, box, z)
  }

  boxes_add_up_to_cells(
    band,
    found,
    z,
    group,
    box => box.grade_sum_per_bench,
    (x, y) => grade_at(band, x, y, z),
  )
}

// If each box's total is the sum of an amount over its cells, then a group's boxes add up to the
// same as its cells. That's because each cell is in one box, and that box is in the cell's groups.
pub proof fn boxes_add_up_to_cells(
  band: Band,
  found: [CellBox],
  z: Int,
  group: Group,
  total: fn(CellBox) -> Int,
  amount: fn(Int, Int) -> Int,
) {
  require keeps_rules(band, found, group.rules), 0 <= z < band.shape.height
  require every box in found {
    if box.z <= z < box.z + box.height { total(box) == over_box(box, amount) }
  }

  claim found.sum(box => if is_counted(box, z, group) { total(box) } else { 0 })
    == over_cells(band, z, group, amount)

  prove every box in found {
    if box.z <= z < box.z + box.height {
      over_box(box, (x, y) => if is_in(group, band, x, y, z) { amount(x, y) } else { 0 })
        == if is_counted(box, z, group) { total(box) } else { 0 }
    }
  } by {
    box_is_in_or_out(band, box, z, group, amount)
  }

  box_sums.cover_adds_up(found, band.shape, z, (x, y) => if is_in(group, band, x, y, z) {
    amount(x, y)
  } else {
    0
  })
}

proof fn box_is_in_or_out(
  band: Band,
  box: CellBox,
  z: Int,
  group: Group,
  amount: fn(Int, Int) -> Int,
) {
  require faithful.is_unmixed(band, box, group.rules), box.z <= z < box.z + box.height
  claim over_box(box, (x, y) => if is_in(group, band, x, y, z) { amount(x, y) } else { 0 })
    == if is_counted(box, z, group) { over_box(box, amount) } else { 0 }

  prove every y in box.y..box.y + box.depth {
    every x in box.x..box.x + box.width { is_in(group, band, x, y, z) == is_counted(box, z, group) }
  }
}

pub proof fn grades_add_up(band: Band, box: CellBox, z: Int) {
  claim faithful.grade_sum_in(band, box, z) == over_box(box, (x, y) => grade_at(band, x, y, z))
}
