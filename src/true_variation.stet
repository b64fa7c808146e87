// Proves that the sums behind a bench's variation are the ones that a geologist would get by
// comparing the cells with the unpacked ones. Nothing here is compiled.
import ./box_sums { over_box, two_amounts_add_up }
import ./boxes { CellBox, Rules, Class, holds, mean_grade, share_at }
import ./faithful {
  all_change_at_most, is_flattening, keeps_rules, grade_at, square, squares_lost, squares_lost_in,
}
import ./grid { Band, Cell, air, cell_at }
import ./survey { Survey }
import ./totals { Flattening, Group, is_counted, squared_shares }
import ./true_totals { boxes_add_up_to_cells, over_cells }
import ./unpacking { is_from, is_unpacking }

// Bench z of a band, with the band's boxes and the cells that they unpack to.
pub data Bench { band: Band, found: [CellBox], unpacked: [Cell], rules: Rules, z: Int }

// This is what `audit.is_faithful` and `unpacking.unpack` claim.
pub spec fn Bench.is_audited(self) -> Bool {
  keeps_rules(@band, @found, @rules)
    and is_unpacking(@unpacked, @found, @band.shape)
    and 0 <= @z < @band.shape.height
}

spec fn Bench.given(self, x: Int, y: Int) -> Int { grade_at(@band, x, y, @z) }

pub spec fn Bench.dealt(self, x: Int, y: Int) -> Int {
  cell_at(@unpacked, @band.shape, x, y, @z).grade
}

spec fn Bench.loss(self, x: Int, y: Int) -> Int { square(@given(x, y)) - square(@dealt(x, y)) }

spec fn Bench.change(self, x: Int, y: Int) -> Int {
  is_air = cell_at(@band.cells, @band.shape, x, y, @z).rock == air
  if is_air { 0 } else { (@dealt(x, y) - @given(x, y)).abs() }
}

spec fn Bench.changes_at_most(self, limit: Int) -> Bool {
  every y in 0..@band.shape.depth {
    every x in 0..@band.shape.width { @change(x, y) <= limit }
  }
}

// For ore and for waste, the totals have the unpacked cells' grades and squares, and the squares
// that the given cells lost. Turning those into variances is only tested.
pub proof fn sums_of_squares_are_true(
  bench: Bench,
  stored: [Flattening],
  survey: Survey?,
  is_ore: Bool,
) {
  require bench.is_audited(), is_flattening(stored, bench.band, bench.found, bench.rules)

  spec group = Group { rules: bench.rules, class: if is_ore { :ore } else { :waste } }
  claim if totals.by_bench(bench.found, bench.rules, stored, survey) returns benches {
    tally = if is_ore { benches[bench.z].ore } else { benches[bench.z].waste }
    tally.grade_sum == over_cells(bench.band, bench.z, group, (x, y) => bench.dealt(x, y))
      and tally.squares
        == over_cells(bench.band, bench.z, group, (x, y) => square(bench.dealt(x, y)))
      and tally.lost_squares == over_cells(bench.band, bench.z, group, (x, y) => bench.loss(x, y))
  }

  boxes_add_up_to_unpacked(bench, group)
}

// No cell changes by more than the largest change that's reported, and one changes by that much.
pub proof fn largest_change_is_true(bench: Bench, stored: [Flattening], survey: Survey?) {
  require bench.is_audited(), is_flattening(stored, bench.band, bench.found, bench.rules)
  claim if totals.by_bench(bench.found, bench.rules, stored, survey) returns benches {
    largest = Int(benches[bench.z].largest_change)
    bench.changes_at_most(largest) and not bench.changes_at_most(largest - 1)
  }

  spec figure = Int(stored[bench.z].largest_change)
  limit_is_same_by_box(bench, figure)

  // Some cell changes by that much, because one less isn't a limit.
  if figure > 0 { limit_is_same_by_box(bench, figure - 1) }
  prove bench.change(0, 0) >= 0
}

proof fn boxes_add_up_to_unpacked(bench: Bench, group: Group) {
  require bench.is_audited(), group.rules == bench.rules

  spec (band, found, z) = (bench.band, bench.found, bench.z)
  claim found.sum(box => if is_counted(box, z, group) { box.grade_sum_per_bench } else { 0 })
    == over_cells(band, z, group, (x, y) => bench.dealt(x, y))
  claim found.sum(box => if is_counted(box, z, group) { squared_shares(box) } else { 0 })
    == over_cells(band, z, group, (x, y) => square(bench.dealt(x, y)))
  claim squares_lost(band, found, z, group)
    == over_cells(band, z, group, (x, y) => bench.loss(x, y))

  prove every box in found {
    if box.z <= z < box.z + box.height { adds_up(bench, box) }
  } by {
    box_adds_up(bench, box)
  }

  boxes_add_up_to_cells(
    band,
    found,
    z,
    group,
    box => box.grade_sum_per_bench,
    (x, y) => bench.dealt(x, y),
  )
  boxes_add_up_to_cells(
    band,
    found,
    z,
    group,
    box => squared_shares(box),
    (x, y) => square(bench.dealt(x, y)),
  )
  boxes_add_up_to_cells(
    band,
    found,
    z,
    group,
    box => squares_lost_in(band, box, z),
    (x, y) => bench.loss(x, y),
  )
}

spec fn adds_up(bench: Bench, box: CellBox) -> Bool {
  box.grade_sum_per_bench == over_box(box, (x, y) => bench.dealt(x, y))
    and squared_shares(box) == over_box(box, (x, y) => square(bench.dealt(x, y)))
    and squares_lost_in(bench.band, box, bench.z) == over_box(box, (x, y) => bench.loss(x, y))
}

pub proof fn box_adds_up(bench: Bench, box: CellBox) {
  require bench.is_audited(), bench.found.has(box), box.z <= bench.z < box.z + box.height
  claim adds_up(bench, box)

  box_deals_its_shares(bench, box)
  spec grade = mean_grade(box)
  spec richer = box.grade_sum_per_bench % (box.width * box.depth)
  two_amounts_add_up(box, richer, grade + 1, grade, (x, y) => bench.dealt(x, y))
  two_amounts_add_up(
    box,
    richer,
    square(grade + 1),
    square(grade),
    (x, y) => square(bench.dealt(x, y)),
  )
}

proof fn box_deals_its_shares(bench: Bench, box: CellBox) {
  require bench.is_audited(), bench.found.has(box), box.z <= bench.z < box.z + box.height
  claim every y in box.y..box.y + box.depth {
    every x in box.x..box.x + box.width { bench.dealt(x, y) == share_at(box, x, y) }
  }
}

proof fn limit_is_same_by_box(bench: Bench, limit: Int) {
  require bench.is_audited(), limit >= 0
  claim bench.changes_at_most(limit) == all_change_at_most(bench.band, bench.found, bench.z, limit)

  if bench.changes_at_most(limit) {
    prove every box in bench.found {
      every y in box.y..box.y + box.depth {
        every x in box.x..box.x + box.width {
          if box.rock != air and holds(box, x, y, bench.z) {
            (share_at(box, x, y) - bench.given(x, y)).abs() <= limit
          }
        }
      }
    } by {
      change_is_from_box(bench, box, x, y)
    }
  } else if all_change_at_most(bench.band, bench.found, bench.z, limit) {
    prove every y in 0..bench.band.shape.depth {
      every x in 0..bench.band.shape.width { bench.change(x, y) <= limit }
    } by {
      prove bench.found.count(box => holds(box, x, y, bench.z)) == 1
      if bench.found.first_where(box => holds(box, x, y, bench.z)) is some(owner) {
        change_is_from_box(bench, owner, x, y)
      }
    }
  }
}

proof fn change_is_from_box(bench: Bench, box: CellBox, x: Int, y: Int) {
  require bench.is_audited(), bench.found.has(box), holds(box, x, y, bench.z)
  claim bench.change(x, y)
    == if box.rock == air { 0 } else { (share_at(box, x, y) - bench.given(x, y)).abs() }

  box_deals_its_shares(bench, box)
  prove faithful.is_row_unmixed(bench.band, box, bench.rules, y, bench.z)
}
