// Adds up boxes, and measures how much variation they flattened.
//
// Merging leaves the number of cells and their total as they were, so all of the variance that it
// removes comes out of the sum of the cells' squares. That sum is kept as an exact integer.
import ./boxes { CellBox, Rules, Class, mean_grade }
import ./grid { Band, Grade, Rock, air }
import ./survey { Survey, Weight, density_given, density_of }

// What merging did to one bench. It's all that a report needs and can't get from the boxes.
pub data Flattening {
  lost_ore_squares: i128 = 0,
  lost_waste_squares: i128 = 0,
  largest_change: Grade = 0,
}

// Compares the cells with what their boxes would unpack to, for each bench of the band.
pub fn measure(band: Band, found: [CellBox], rules: Rules) -> List<Flattening> {
  var benches = List.filled(band.shape.height, Flattening {})
  for box in found {
    if box.rock == air or box.area() == 1 { continue }  // These unpack to what they were.
    for z in box.z..box.z + box.height { benches[z].add(band, box, rules, z) }
  }

  benches
}

fn Flattening.add(edit self, band: Band, box: CellBox, rules: Rules, z: Int) {
  var lost_squares = -unpacked_squares(box), largest_change = Int(@largest_change)
  for y in box.y..box.y + box.depth {
    start = band.shape.index(box.x, y, z)
    first_rank = box.rank(box.x, y)
    for i, cell in band.cells[start..start + box.width] {
      lost_squares += u64(cell.grade) * u64(cell.grade)
      largest_change = max(largest_change, (box.share(first_rank + i) - cell.grade).abs())
    }
  }

  @largest_change = Grade(largest_change)
  match box.class(rules) {
    :ore => @lost_ore_squares += lost_squares
    :waste => @lost_waste_squares += lost_squares
    :unestimated => {}
  }
}

// The sum of the squares of a box's shares on one bench.
pub spec fn squared_shares(box: CellBox) -> Int {
  opaque

  (area, grade) = (box.width * box.depth, mean_grade(box))
  richer = box.grade_sum_per_bench % area
  richer * (grade + 1) * (grade + 1) + (area - richer) * grade * grade
}

fn unpacked_squares(box: CellBox) -> i128 {
  claim result == squared_shares(box)

  grade = i128(box.grade())
  grade * grade * box.area() + (2 * grade + 1) * box.spare_units()
}

// The sums for some cells. `squares` is for the unpacked cells, and the original ones had
// `lost_squares` more.
pub data Tally {
  cells: Int = 0,
  grade_sum: Int = 0,
  squares: i128 = 0,
  lost_squares: i128 = 0,
  weight: Weight = Weight {},
}

fn Tally.plus(self, other: Tally) -> Tally {
  Tally {
    cells: @cells + other.cells,
    grade_sum: @grade_sum + other.grade_sum,
    squares: @squares + other.squares,
    lost_squares: @lost_squares + other.lost_squares,
    weight: @weight.plus(other.weight),
  }
}

// The variance of the cells' grades, as the part that the boxes keep and the part that they lose.
pub data Variance { kept: F64, lost: F64 }

// Returns none if there are no cells.
pub fn Tally.variance(self) -> Variance? {
  if @cells == 0 { return none }

  // The two terms can agree in all the digits of a float, so they're subtracted as integers.
  spread = @squares * @cells - i128(@grade_sum) * @grade_sum
  cells = F64(@cells)
  Variance { kept: F64(spread) / (cells * cells), lost: F64(@lost_squares) / cells }
}

pub fn Variance.original(self) -> F64 { @kept + @lost }

pub fn Variance.percent_lost(self) -> F64 {
  if @lost == 0.0 { 0.0 } else { 100.0 * @lost / @original() }
}

pub data Totals {
  ore: Tally = Tally {},
  waste: Tally = Tally {},
  unestimated: Tally = Tally {},
  largest_change: Grade = 0,
}

pub fn Totals.estimated(self) -> Tally {
  claim is_sum_of(result, [@ore, @waste])

  @ore.plus(@waste)
}

fn Totals.add(edit self, class: Class, more: Tally) {
  match class {
    :ore => @ore = @ore.plus(more)
    :waste => @waste = @waste.plus(more)
    :unestimated => @unestimated = @unestimated.plus(more)
  }
}

// The cells that the box has on any one of its benches.
fn tally_per_bench(box: CellBox, survey: Survey?) -> Tally {
  Tally {
    cells: box.area(),
    grade_sum: box.grade_sum_per_bench,
    squares: unpacked_squares(box),
    weight: Weight(density_of(survey, box.rock), box.area(), box.grade_sum_per_bench),
  }
}

// What a tally is about: one class of cells, of one rock type or of any. Air is in no group.
pub spec data Group { rules: Rules, class: Class, rock: Int? = none }

pub spec fn Group.has(self, rock: Rock, is_estimated: Bool, grade: Int) -> Bool {
  rock != air and (@rock else rock) == rock and match @class {
    :ore => is_estimated and grade >= @rules.cutoff
    :waste => is_estimated and grade < @rules.cutoff
    :unestimated => not is_estimated
  }
}

pub spec fn is_counted(box: CellBox, z: Int, group: Group) -> Bool {
  box.z <= z < box.z + box.height and group.has(box.rock, box.is_estimated, mean_grade(box))
}

// The tally has what the group's boxes hold on bench z, and nothing else.
pub spec fn is_tally_of(
  tally: Tally,
  found: [CellBox],
  z: Int,
  group: Group,
  survey: Survey?,
) -> Bool {
  tally.cells == found.sum(box => if is_counted(box, z, group) { box.width * box.depth } else { 0 })
    and tally.grade_sum
      == found.sum(box => if is_counted(box, z, group) { box.grade_sum_per_bench } else { 0 })
    and tally.squares
      == found.sum(box => if is_counted(box, z, group) { squared_shares(box) } else { 0 })
    and tally.weight.density_sum
      == found.sum(box => if is_counted(box, z, group) { density_sum_of(box, survey) } else { 0 })
    and tally.weight.weighted_grade_sum == found.sum(box => if is_counted(box, z, group) {
      weighted_grade_sum_of(box, survey)
    } else {
      0
    })
}

spec fn are_totals_of(
  sums: Totals,
  found: [CellBox],
  z: Int,
  rules: Rules,
  rock: Int?,
  survey: Survey?,
) -> Bool {
  is_tally_of(sums.ore, found, z, Group { rules, class: :ore, rock }, survey)
    and is_tally_of(sums.waste, found, z, Group { rules, class: :waste, rock }, survey)
    and is_tally_of(sums.unestimated, found, z, Group { rules, class: :unestimated, rock }, survey)
}

pub spec fn density_sum_of(box: CellBox, survey: Survey?) -> Int {
  density_given(survey, box.rock) * (box.width * box.depth)
}

pub spec fn weighted_grade_sum_of(box: CellBox, survey: Survey?) -> Int {
  density_given(survey, box.rock) * box.grade_sum_per_bench
}

// Returns the totals for each bench of a band.
pub fn by_bench(
  found: [CellBox],
  rules: Rules,
  flattening: [Flattening],
  survey: Survey?,
) -> List<Totals> {
  claim result.size == flattening.size
  claim every z, bench in result { are_totals_of(bench, found, z, rules, none, survey) }
  claim every z, bench in result { flattening_in(bench) == flattening[z] }

  var benches = flattening.map(bench => Totals {
    ore: Tally { lost_squares: bench.lost_ore_squares },
    waste: Tally { lost_squares: bench.lost_waste_squares },
    largest_change: bench.largest_change,
  })

  for done, box in found {
    invariant every z, bench in benches {
      are_totals_of(bench, found[..done], z, rules, none, survey)
        and flattening_in(bench) == flattening[z]
    }

    if box.rock != air { add_to_benches(edit benches, box, rules, survey) }
  }

  benches
}

spec fn flattening_in(bench: Totals) -> Flattening {
  Flattening {
    lost_ore_squares: bench.ore.lost_squares,
    lost_waste_squares: bench.waste.lost_squares,
    largest_change: bench.largest_change,
  }
}

fn add_to_benches(edit benches: [Totals], box: CellBox, rules: Rules, survey: Survey?) {
  claim every z, bench in benches {
    if box.is_on(z) {
      has_gained(bench, (old benches)[z], box, rules, survey)
    } else {
      bench == (old benches)[z]
    }
  }

  (class, tally) = (box.class(rules), tally_per_bench(box, survey))
  for z in box.z..box.z + box.height { benches[z].add(class, tally) }
}

// One bench's worth of the box has been added to the tally of its class.
spec fn has_gained(now: Totals, was: Totals, box: CellBox, rules: Rules, survey: Survey?) -> Bool {
  is_rich = mean_grade(box) >= rules.cutoff
  now.largest_change == was.largest_change
    and gains_if(box.is_estimated and is_rich, now.ore, was.ore, box, survey)
    and gains_if(box.is_estimated and not is_rich, now.waste, was.waste, box, survey)
    and gains_if(not box.is_estimated, now.unestimated, was.unestimated, box, survey)
}

spec fn gains_if(
  is_its_class: Bool,
  now: Tally,
  was: Tally,
  box: CellBox,
  survey: Survey?,
) -> Bool {
  if is_its_class { is_one_box_more(now, was, box, survey) } else { now == was }
}

spec fn is_one_box_more(now: Tally, was: Tally, box: CellBox, survey: Survey?) -> Bool {
  now.cells == was.cells + box.width * box.depth
    and now.grade_sum == was.grade_sum + box.grade_sum_per_bench
    and now.squares == was.squares + squared_shares(box)
    and now.lost_squares == was.lost_squares
    and now.weight.density_sum == was.weight.density_sum + density_sum_of(box, survey)
    and now.weight.weighted_grade_sum
      == was.weight.weighted_grade_sum + weighted_grade_sum_of(box, survey)
}

// Returns a bench's totals for each rock type, from type 1 on. Flattening isn't measured
// by rock type, so these have none.
pub fn by_rock(
  found: [CellBox],
  z: Int,
  rules: Rules,
  last_rock: Rock,
  survey: Survey?,
) -> List<Totals> {
  claim result.size == last_rock
  claim every i, rock in result { are_totals_of(rock, found, z, rules, i + 1, survey) }

  var rocks = List.filled(last_rock, Totals {})
  for done, box in found {
    invariant every i, rock in rocks { are_totals_of(rock, found[..done], z, rules, i + 1, survey) }

    if box.rock != air and box.is_on(z) {
      rocks[box.rock - 1].add(box.class(rules), tally_per_bench(box, survey))
    }
  }

  rocks
}

pub fn combined(parts: [Totals]) -> Totals {
  claim is_sum_of(result.ore, parts.map(part => part.ore))
  claim is_sum_of(result.waste, parts.map(part => part.waste))
  claim is_sum_of(result.unestimated, parts.map(part => part.unestimated))
  claim every part in parts { part.largest_change <= result.largest_change }
  claim result.largest_change == 0
    or any part in parts { part.largest_change == result.largest_change }

  var whole = Totals {}
  for part in parts {
    whole = Totals {
      ore: whole.ore.plus(part.ore),
      waste: whole.waste.plus(part.waste),
      unestimated: whole.unestimated.plus(part.unestimated),
      largest_change: max(whole.largest_change, part.largest_change),
    }
  }

  whole
}

spec fn is_sum_of(whole: Tally, parts: [Tally]) -> Bool {
  whole.cells == parts.sum(part => part.cells)
    and whole.grade_sum == parts.sum(part => part.grade_sum)
    and whole.squares == parts.sum(part => part.squares)
    and whole.lost_squares == parts.sum(part => part.lost_squares)
    and whole.weight.density_sum == parts.sum(part => part.weight.density_sum)
    and whole.weight.weighted_grade_sum == parts.sum(part => part.weight.weighted_grade_sum)
}
