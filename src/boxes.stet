// What a box is, which cells may share one, and how its grades are dealt back out to its cells.
import bytes { Bytes }
import ./grid { Grade, Offset, Rock, Shape, Span }

// The geologist's choices. These fields' names are stored in the packed file, as packed.stet says.
pub data Rules {
  cutoff: Grade,
  tolerance: Grade,
  lumps_waste: Bool = false,  // Whether the tolerance applies only to ore.
}

// Lumping is stored by the kind of header, since even a false would change the bytes of versions 1
// and 2.
pub Rules is Bytes { skip lumps_waste }

pub type Class = waste | ore | unestimated

// The class of an estimated cell, which is its side of the cutoff.
pub fn Rules.side(self, grade: Int) -> Class {
  if grade >= @cutoff { :ore } else { :waste }
}

// Whether cells of one rock type may share a box, given the poorest and the richest of them.
pub fn Rules.are_similar(self, poorest: Grade, richest: Grade) -> Bool {
  if @lumps_waste and @side(richest) is :waste { return true }
  Int(richest) - poorest <= @tolerance and @side(poorest) == @side(richest)
}

// A box of cells, placed within its band. It has one figure however tall it is, so its cells'
// grades have to add up to the same on each of its benches. They have one density, so that sum
// stands for their metal in a block model too.
pub data CellBox {
  x: Offset,
  y: Offset,
  z: Offset,
  width: Span = 1,
  depth: Span = 1,
  height: Span = 1,
  rock: Rock,
  is_estimated: Bool = true,
  grade_sum_per_bench: Int where it >= 0,
}

// The number of cells that the box has on each of its benches.
pub fn CellBox.area(self) -> Int { @width * @depth }

pub fn CellBox.grade_sum(self) -> Int { @grade_sum_per_bench * @height }

pub fn CellBox.is_on(self, z: Int) -> Bool { @z <= z < @z + @height }

pub fn CellBox.grade_sum_on(self, z: Int) -> Int {
  if @is_on(z) { @grade_sum_per_bench } else { 0 }
}

pub fn CellBox.fits(self, shape: Shape) -> Bool {
  @x + @width <= shape.width and @y + @depth <= shape.depth and @z + @height <= shape.height
}

// Its cells' mean grade, rounded down.
pub fn CellBox.grade(self) -> Int { @grade_sum_per_bench / @area() }

pub fn CellBox.class(self, rules: Rules) -> Class {
  if @is_estimated { rules.side(@grade()) } else { :unestimated }
}

// The units that are left on each bench once every cell has been given the grade.
pub fn CellBox.spare_units(self) -> Int { @grade_sum_per_bench % @area() }

// Numbers the box's cells on one bench from 0, in scan order.
pub fn CellBox.rank(self, x: Int, y: Int) -> Int { (y - @y) * @width + x - @x }

// The grade that a cell gets when the box is unpacked. The first cells get the spare units.
pub fn CellBox.share(self, rank: Int) -> Int { @grade() + Int(rank < @spare_units()) }

// Claims use these four in place of the code above, so that a slip in the code can't change what
// they say.

pub spec fn holds(box: CellBox, x: Int, y: Int, z: Int) -> Bool {
  box.x <= x < box.x + box.width
    and box.y <= y < box.y + box.depth
    and box.z <= z < box.z + box.height
}

pub spec fn lies_in(box: CellBox, shape: Shape) -> Bool {
  grid.is_inside(shape, box.x + box.width - 1, box.y + box.depth - 1, box.z + box.height - 1)
}

pub spec fn mean_grade(box: CellBox) -> Int { box.grade_sum_per_bench / (box.width * box.depth) }

pub spec fn share_at(box: CellBox, x: Int, y: Int) -> Int {
  cells_before = (y - box.y) * box.width + x - box.x
  mean_grade(box) + Int(cells_before < box.grade_sum_per_bench % (box.width * box.depth))
}

// Unpacking neither loses nor invents a unit. This holds for any box that a file may have, while
// `true_variation.box_adds_up` is only about boxes that pass the audit, which `unpack` can't run.
pub proof fn shares_add_up(box: CellBox) {
  claim range_list(0, box.area()).sum(rank => box.share(rank)) == box.grade_sum_per_bench

  first_shares_add_up(box, box.area())
}

proof fn first_shares_add_up(box: CellBox, count: Int) {
  require 0 <= count <= box.area()
  claim range_list(0, count).sum(rank => box.share(rank))
    == count * box.grade() + min(count, box.spare_units())

  if count > 0 { first_shares_add_up(box, count - 1) }
}

// If a box's cells on one bench are similar, then unpacking leaves each of them on its side of the
// cutoff, and within the tolerance of what it was unless it's lumped waste.
pub proof fn unpacking_keeps_cells_close(
  box: CellBox,
  cells: [Grade],
  poorest: Grade,
  richest: Grade,
  rules: Rules,
) {
  require cells.size == box.area(), cells.sum() == box.grade_sum_per_bench
  require every grade in cells { poorest <= grade <= richest }
  require rules.are_similar(poorest, richest)
  claim every rank, grade in cells { (box.share(rank) >= rules.cutoff) == (grade >= rules.cutoff) }
  claim every rank, grade in cells {
    if grade >= rules.cutoff or not rules.lumps_waste {
      (box.share(rank) - grade).abs() <= rules.tolerance
    }
  }

  prove poorest * cells.size <= cells.sum() <= richest * cells.size
}
