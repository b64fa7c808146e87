// Proves the sums behind a block model's tonnes and metal in rule 2 of NOTES.md: a bench's totals
// weigh just what the export's cells do, and so do the unpacked cells. Nothing here is compiled.
import ./box_sums { over_box, two_amounts_add_up }
import ./boxes { CellBox, Class }
import ./faithful { grade_at }
import ./grid { Band, Rock, cell_at }
import ./survey { Survey, Weight, density_given }
import ./totals { Flattening, Group, Totals, is_counted, weighted_grade_sum_of, density_sum_of }
import ./true_totals { over_cells }
import ./true_variation { Bench }

// This holds for a bench's ore, its waste and its unestimated cells.
pub proof fn bench_weights_are_true(
  bench: Bench,
  after: Band,
  stored: [Flattening],
  survey: Survey?,
  class: Class,
) {
  require bench.is_audited(), is_unpacked_band(after, bench)
  require stored.size == bench.band.shape.height

  spec group = Group { rules: bench.rules, class }
  claim if totals.by_bench(bench.found, bench.rules, stored, survey) returns benches {
    is_true_weight(weight_of(benches[bench.z], class), bench, after, group, survey)
  }

  boxes_weigh_their_cells(bench, after, group, survey)
}

// It holds for each class of each rock type too.
pub proof fn rock_weights_are_true(
  bench: Bench,
  after: Band,
  survey: Survey?,
  class: Class,
  rock: Int,
  last_rock: Rock,
) {
  require bench.is_audited(), is_unpacked_band(after, bench)
  require 1 <= rock <= last_rock

  spec group = Group { rules: bench.rules, class, rock }
  claim if totals.by_rock(bench.found, bench.z, bench.rules, last_rock, survey) returns rocks {
    is_true_weight(weight_of(rocks[rock - 1], class), bench, after, group, survey)
  }

  boxes_weigh_their_cells(bench, after, group, survey)
}

spec fn is_unpacked_band(after: Band, bench: Bench) -> Bool {
  after.shape == bench.band.shape and after.cells == bench.unpacked
}

spec fn weight_of(sums: Totals, class: Class) -> Weight {
  match class {
    :ore => sums.ore.weight
    :waste => sums.waste.weight
    :unestimated => sums.unestimated.weight
  }
}

spec fn is_true_weight(
  weight: Weight,
  bench: Bench,
  after: Band,
  group: Group,
  survey: Survey?,
) -> Bool {
  are_sums_of(weight.density_sum, weight.weighted_grade_sum, bench.band, bench.z, group, survey)
    and are_sums_of(weight.density_sum, weight.weighted_grade_sum, after, bench.z, group, survey)
}

// Each cell is counted by its own rock type and grade.
spec fn are_sums_of(
  densities: Int,
  weighted: Int,
  band: Band,
  z: Int,
  group: Group,
  survey: Survey?,
) -> Bool {
  densities == over_cells(band, z, group, (x, y) => density_at(band, survey, x, y, z))
    and weighted == over_cells(
      band,
      z,
      group,
      (x, y) => density_at(band, survey, x, y, z) * grade_at(band, x, y, z),
    )
}

spec fn density_at(band: Band, survey: Survey?, x: Int, y: Int, z: Int) -> Int {
  density_given(survey, cell_at(band.cells, band.shape, x, y, z).rock)
}

proof fn boxes_weigh_their_cells(bench: Bench, after: Band, group: Group, survey: Survey?) {
  require bench.is_audited(), is_unpacked_band(after, bench)
  require group.rules == bench.rules

  spec (band, found, z) = (bench.band, bench.found, bench.z)
  spec densities =
    found.sum(box => if is_counted(box, z, group) { density_sum_of(box, survey) } else { 0 })
  spec weighted =
    found.sum(box => if is_counted(box, z, group) { weighted_grade_sum_of(box, survey) } else { 0 })
  claim are_sums_of(densities, weighted, band, z, group, survey)
  claim are_sums_of(densities, weighted, after, z, group, survey)

  boxes_sum_their_densities(bench, group, survey)
  boxes_weigh_their_grades(bench, group, survey)
  boxes_weigh_their_shares(bench, group, survey)
  unpacking_keeps_groups(bench, after, group, survey)
}

proof fn boxes_sum_their_densities(bench: Bench, group: Group, survey: Survey?) {
  require bench.is_audited(), group.rules == bench.rules

  spec (band, found, z) = (bench.band, bench.found, bench.z)
  claim found.sum(box => if is_counted(box, z, group) { density_sum_of(box, survey) } else { 0 })
    == over_cells(band, z, group, (x, y) => density_at(band, survey, x, y, z))

  prove every box in found { over_box(box, (_, _) => 1) == box.width * box.depth } by {
    two_amounts_add_up(box, 0, 1, 1, (_, _) => 1)
  }

  weighted_boxes_add_up(bench, group, survey, box => box.width * box.depth, (_, _) => 1)
}

proof fn boxes_weigh_their_grades(bench: Bench, group: Group, survey: Survey?) {
  require bench.is_audited(), group.rules == bench.rules

  spec (band, found, z) = (bench.band, bench.found, bench.z)
  claim found.sum(box => if is_counted(box, z, group) {
    weighted_grade_sum_of(box, survey)
  } else {
    0
  })
    == over_cells(
      band,
      z,
      group,
      (x, y) => density_at(band, survey, x, y, z) * grade_at(band, x, y, z),
    )

  prove every box in found {
    faithful.grade_sum_in(band, box, z) == over_box(box, (x, y) => grade_at(band, x, y, z))
  } by {
    true_totals.grades_add_up(band, box, z)
  }

  weighted_boxes_add_up(
    bench,
    group,
    survey,
    box => box.grade_sum_per_bench,
    (x, y) => grade_at(band, x, y, z),
  )
}

proof fn boxes_weigh_their_shares(bench: Bench, group: Group, survey: Survey?) {
  require bench.is_audited(), group.rules == bench.rules

  spec (band, found, z) = (bench.band, bench.found, bench.z)
  claim found.sum(box => if is_counted(box, z, group) {
    weighted_grade_sum_of(box, survey)
  } else {
    0
  }) == over_cells(band, z, group, (x, y) => density_at(band, survey, x, y, z) * bench.dealt(x, y))

  prove every box in found {
    if box.z <= z < box.z + box.height {
      box.grade_sum_per_bench == over_box(box, (x, y) => bench.dealt(x, y))
    }
  } by {
    true_variation.box_adds_up(bench, box)
  }

  weighted_boxes_add_up(
    bench,
    group,
    survey,
    box => box.grade_sum_per_bench,
    (x, y) => bench.dealt(x, y),
  )
}

// An unpacked cell is in the same groups as the cell that was given, and has its density.
proof fn unpacking_keeps_groups(bench: Bench, after: Band, group: Group, survey: Survey?) {
  require bench.is_audited(), is_unpacked_band(after, bench)
  require group.rules == bench.rules

  spec (band, z) = (bench.band, bench.z)
  spec densities = over_cells(band, z, group, (x, y) => density_at(band, survey, x, y, z))
  spec weighted =
    over_cells(band, z, group, (x, y) => density_at(band, survey, x, y, z) * bench.dealt(x, y))
  claim are_sums_of(densities, weighted, after, z, group, survey)

  prove every y in 0..band.shape.depth {
    every x in 0..band.shape.width {
      true_totals.is_in(group, after, x, y, z) == true_totals.is_in(group, band, x, y, z)
        and density_at(after, survey, x, y, z) == density_at(band, survey, x, y, z)
    }
  } by {
    faithful.unpacked_cells_are_close(band, bench.found, bench.rules, bench.unpacked, x, y, z)
  }
}

// A box's cells have one density, so a total that adds up over them still does when it's weighted.
proof fn weighted_boxes_add_up(
  bench: Bench,
  group: Group,
  survey: Survey?,
  total: fn(CellBox) -> Int,
  amount: fn(Int, Int) -> Int,
) {
  require bench.is_audited(), group.rules == bench.rules
  require every box in bench.found {
    if box.z <= bench.z < box.z + box.height { total(box) == over_box(box, amount) }
  }

  spec (band, found, z) = (bench.band, bench.found, bench.z)
  claim found.sum(box => if is_counted(box, z, group) {
    density_given(survey, box.rock) * total(box)
  } else {
    0
  }) == over_cells(band, z, group, (x, y) => density_at(band, survey, x, y, z) * amount(x, y))

  prove every box in found {
    if box.z <= z < box.z + box.height {
      density_given(survey, box.rock) * total(box)
        == over_box(box, (x, y) => density_at(band, survey, x, y, z) * amount(x, y))
    }
  } by {
    prove every y in box.y..box.y + box.depth {
      every x in box.x..box.x + box.width {
        density_at(band, survey, x, y, z) == density_given(survey, box.rock)
      }
    } by {
      prove faithful.is_row_unmixed(band, box, bench.rules, y, z)
    }

    box_sums.box_sum_scales(
      box,
      density_given(survey, box.rock),
      amount,
      (x, y) => density_at(band, survey, x, y, z) * amount(x, y),
    )
  }

  true_totals.boxes_add_up_to_cells(
    band,
    found,
    z,
    group,
    box => density_given(survey, box.rock) * total(box),
    (x, y) => density_at(band, survey, x, y, z) * amount(x, y),
  )
}
