// Turns a band's boxes back into cells.
import ./boxes { CellBox, holds, lies_in, share_at }
import ./grid { Cell, Grade, Shape, at_every_place, cell_at, row_start }

pub fn unpack(found: [CellBox], shape: Shape) -> List<Cell> {
  claim result.size == shape.width * shape.depth * shape.height
  claim if every box in found { lies_in(box, shape) } { is_unpacking(result, found, shape) }

  var cells = List.filled(shape.volume(), Cell {})
  for box in found { fill_box(edit cells, shape, box) }

  cells
}

// Each place that's in exactly one box has that box's rock type and its share of the grades, and
// is estimated just if the box is.
pub spec fn is_unpacking(cells: [Cell], found: [CellBox], shape: Shape) -> Bool {
  at_every_place(shape, (x, y, z) => every box in found {
    if holds(box, x, y, z) and found.count(other => holds(other, x, y, z)) == 1 {
      is_from(cell_at(cells, shape, x, y, z), box, x, y)
    }
  })
}

pub spec fn is_from(cell: Cell, box: CellBox, x: Int, y: Int) -> Bool {
  cell.rock == box.rock
    and cell.is_estimated == box.is_estimated
    and cell.grade == share_at(box, x, y)
}

fn fill_box(edit cells: [Cell], shape: Shape, box: CellBox) {
  claim if lies_in(box, shape) {
    is_filled_to(cells, old cells, shape, box, 0, box.z + box.height)
  }

  for z in box.z..box.z + box.height {
    invariant if lies_in(box, shape) { is_filled_to(cells, old cells, shape, box, 0, z) }

    for y in box.y..box.y + box.depth {
      invariant if lies_in(box, shape) { is_filled_to(cells, old cells, shape, box, y, z) }

      fill_row(edit cells, shape, box, y, z)
    }
  }
}

// The box's rows before this one have been filled in, and nothing else has changed.
spec fn is_filled_to(
  now: [Cell],
  was: [Cell],
  shape: Shape,
  box: CellBox,
  next_y: Int,
  next_z: Int,
) -> Bool {
  at_every_place(shape, (x, y, z) => {
    if holds(box, x, y, z) and (z < next_z or (z == next_z and y < next_y)) {
      is_from(cell_at(now, shape, x, y, z), box, x, y)
    } else {
      cell_at(now, shape, x, y, z) == cell_at(was, shape, x, y, z)
    }
  })
}

fn fill_row(edit cells: [Cell], shape: Shape, box: CellBox, row_y: Int, row_z: Int) {
  claim if lies_in(box, shape) and holds(box, box.x, row_y, row_z) {
    at_every_place(shape, (x, y, z) => {
      if holds(box, x, y, z) and y == row_y and z == row_z {
        is_from(cell_at(cells, shape, x, y, z), box, x, y)
      } else {
        cell_at(cells, shape, x, y, z) == cell_at(old cells, shape, x, y, z)
      }
    })
  }

  for x in box.x..box.x + box.width {
    grade = Grade(box.share(box.rank(x, row_y)))
    cells[shape.index(x, row_y, row_z)] = Cell {
      rock: box.rock,
      is_estimated: box.is_estimated,
      grade,
    }
  }
}
