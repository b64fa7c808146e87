// Covers a band with boxes. Each box starts at the first cell in scan order that has none yet, and
// grows a whole face at a time. Air gets boxes too, so every place in the band is covered.
import ./boxes { CellBox, Rules }
import ./grid { Band, Direction, Grade }

// An order such as `yxz` grows as far as it can along y, and then along x, and then along z. `even`
// takes one step along each axis in turn, which keeps its boxes closer to cubes.
pub type Order = xyz | xzy | yxz | yzx | zxy | zyx | even

table directions(order: Order) -> [Direction; 3] {
  :xyz or :even => [:x, :y, :z]
  :xzy          => [:x, :z, :y]
  :yxz          => [:y, :x, :z]
  :yzx          => [:y, :z, :x]
  :zxy          => [:z, :x, :y]
  :zyx          => [:z, :y, :x]
}

// Returns the boxes in the scan order of their low corners.
pub fn cover(band: Band, rules: Rules, order: Order) -> List<CellBox> {
  shape = band.shape
  var grower = Grower { band, rules, covered: List.filled(shape.area(), u8(0)) }
  var found = List<CellBox>()
  for z in 0..shape.height {
    for y in 0..shape.depth {
      for x in 0..shape.width {
        if grower.covered[shape.index(x, y, 0)] > z { continue }
        box = grower.grow(seed(band, x, y, z), order)
        grower.mark_covered(box)
        found.push(box)
      }
    }
  }

  found
}

// Boxes start at the lowest free cell and only grow upward, so the covered cells of a column are
// always its lowest ones. `covered` has their number for each column.
type Grower { band: Band, rules: Rules, covered: List<u8> }

// A box so far, with the lowest and the highest of its cells' grades.
type Growing { box: CellBox, poorest: Grade, richest: Grade }

// The cells that one more step would add to a box.
type Face { x: Int, y: Int, z: Int, width: Int, depth: Int, height: Int }

fn seed(band: Band, x: Int, y: Int, z: Int) -> Growing {
  cell = band.cell(x, y, z)
  box = CellBox {
    x,
    y,
    z,
    rock: cell.rock,
    is_estimated: cell.is_estimated,
    grade_sum_per_bench: cell.grade,
  }

  Growing { box, poorest: cell.grade, richest: cell.grade }
}

fn Grower.grow(self, start: Growing, order: Order) -> CellBox {
  var growing = start
  if order is :even {
    var is_open = [true; 3]
    while is_open.has(true) {
      for i, direction in directions(order) {
        is_open[i] = is_open[i] and @step(edit growing, direction)
      }
    }
  } else {
    for direction in directions(order) {
      while @step(edit growing, direction) {}
    }
  }

  growing.box
}

// Adds one face to the box, or returns false and leaves it as it was.
inline fn Grower.step(self, edit growing: Growing, direction: Direction) -> Bool {
  CellBox { x, y, z, width, depth, height, .. } = growing.box
  whole = Face { x, y, z, width, depth, height }
  match direction {
    :x => x + width < @band.shape.width
      and @add_face(edit growing, :x, Face { ..whole, x: x + width, width: 1 })
    :y => y + depth < @band.shape.depth
      and @add_face(edit growing, :y, Face { ..whole, y: y + depth, depth: 1 })
    :z => z + height < @band.shape.height
      and @add_face(edit growing, :z, Face { ..whole, z: z + height, height: 1 })
  }
}

// This is inlined so that each axis gets its own loops.
inline fn Grower.add_face(self, edit growing: Growing, direction: Direction, face: Face) -> Bool {
  var poorest = growing.poorest, richest = growing.richest

  // A new top has to hold what the benches below it do. A new side may hold any amount, as long as
  // it's the same on each bench. Lumped waste is no exception, or its metal would change benches.
  var wanted = growing.box.grade_sum_per_bench
  for z in face.z..face.z + face.height {
    var grade_sum = 0
    for y in face.y..face.y + face.depth {
      first_column = @band.shape.index(face.x, y, 0)
      first_cell = @band.shape.index(face.x, y, z)
      for i, cell in @band.cells[first_cell..first_cell + face.width] {
        poorest = min(poorest, cell.grade)
        richest = max(richest, cell.grade)
        grade_sum += cell.grade
        if cell.rock != growing.box.rock or @covered[first_column + i] > z { return false }
        if cell.is_estimated != growing.box.is_estimated { return false }
      }

      if not @rules.are_similar(poorest, richest) { return false }
    }

    if direction is not :z and z == face.z { wanted = grade_sum }
    if grade_sum != wanted { return false }
  }

  (growing.poorest, growing.richest) = (poorest, richest)
  if direction is not :z { growing.box.grade_sum_per_bench += wanted }
  match direction {
    :x => growing.box.width += 1
    :y => growing.box.depth += 1
    :z => growing.box.height += 1
  }

  true
}

fn Grower.mark_covered(edit self, box: CellBox) {
  for y in box.y..box.y + box.depth {
    start = @band.shape.index(box.x, y, 0)
    @covered[start..start + box.width].fill(u8(box.z + box.height))
  }
}
