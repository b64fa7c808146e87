// The deposit as the geologist gives it: equal cells on a grid, where each z is one bench.
import ./survey { Survey }

// These limits keep every total exact. The sum of a deposit's grades fits in an Int, and the sum of
// their squares fits in an i128.
pub const max_span = 1 << 20
pub const max_places = 1 << 30

// How rich a cell is. In a block model, that's its grade in units of the last decimal, and
// survey.stet works out the metal. In a plain deposit, which is packed without --cell, it's the
// metal in the cell, so a sum of grades is printed as metal.
pub type Grade = u32

// A number of cells along one axis.
pub type Span = Int where 1 <= it <= max_span

// A distance in cells from the low corner of a grid or a band.
pub type Offset = Int where 0 <= it < max_span

// Rock types are numbered from 1. A place that has no cell, as above the ground, is air.
pub type Rock = u16
pub const air: Rock = 0

// An unestimated cell's grade is 0.
pub data Cell { rock: Rock = air, is_estimated: Bool = true, grade: Grade = 0 }

// A place in the geologist's own numbering, which can start anywhere.
pub data Position { x: i32, y: i32, z: i32 }

pub type Direction = x | y | z

// The sizes along x, y and z.
pub data Shape { width: Span, depth: Span, height: Span } where width * depth * height <= max_places

pub fn Shape.area(self) -> Int { @width * @depth }

pub fn Shape.volume(self) -> Int { @width * @depth * @height }

// Cells are stored in scan order: x changes fastest, and then y, and then z.
pub fn Shape.index(self, x: Int, y: Int, z: Int) -> Int { (z * @depth + y) * @width + x }

// Benches are merged and stored in bands of this many, and no box leaves its band. So bands can be
// merged side by side, and a question about one bench needs only one band of the packed file.
pub const band_height = 8

pub fn Shape.band_count(self) -> Int { @height.ceil_div(band_height) }

pub fn Shape.band_shape(self, band_number: Int) -> Shape {
  require 0 <= band_number < @band_count()

  Shape { ..self, height: min(band_height, @height - band_number * band_height) }
}

pub data Grid {
  origin: Position,
  shape: Shape,
  rock_names: List<Text>,  // The name of rock type 1 comes first.
  cells: List<Cell>,
  survey: Survey? = none,  // Only a block model has one.
} where cells.size == shape.volume()

// Returns none if no cell is estimated.
pub fn Grid.highest_grade(self) -> Grade? {
  claim every cell in @cells {
    if cell.rock != air and cell.is_estimated { result is some(grade) and cell.grade <= grade }
  }

  claim if result is some(grade) {
    any cell in @cells {
      cell.rock != air and cell.is_estimated and cell.grade == grade
    }
  }

  var highest: Grade? = none
  for cell in @cells {
    if cell.rock != air and cell.is_estimated { highest = max(highest else 0, cell.grade) }
  }

  highest
}

// Some benches of a grid, with z counted from the lowest of them.
pub data Band { shape: Shape, cells: [Cell] } where cells.size == shape.volume()

pub fn Grid.band(self, band_number: Int) -> Band {
  claim is_band_of(result, self, band_number)

  shape = @shape.band_shape(band_number)
  start = @shape.index(0, 0, band_number * band_height)
  Band { shape, cells: @cells[start..start + shape.volume()] }
}

pub fn Band.cell(self, x: Int, y: Int, z: Int) -> Cell { @cells[@shape.index(x, y, z)] }

pub fn Band.bench(self, z: Int) -> [Cell] { @cells[z * @shape.area()..(z + 1) * @shape.area()] }

// Claims use the rest of this file in place of the code above, so that a slip in the code can't
// change what they say.

pub spec fn is_inside(shape: Shape, x: Int, y: Int, z: Int) -> Bool {
  0 <= x < shape.width and 0 <= y < shape.depth and 0 <= z < shape.height
}

pub spec fn row_start(shape: Shape, y: Int, z: Int) -> Int { (z * shape.depth + y) * shape.width }

pub spec fn cell_at(cells: [Cell], shape: Shape, x: Int, y: Int, z: Int) -> Cell {
  cells.get(row_start(shape, y, z) + x) else Cell {}
}

pub spec fn at_every_place(shape: Shape, is_right: fn(Int, Int, Int) -> Bool) -> Bool {
  every z in 0..shape.height {
    every y in 0..shape.depth {
      every x in 0..shape.width { is_right(x, y, z) }
    }
  }
}

// The band has all the benches of the grid that belong to this number, with each cell in its place.
pub spec fn is_band_of(band: Band, whole: Grid, number: Int) -> Bool {
  lowest = number * band_height
  band.shape.width == whole.shape.width
    and band.shape.depth == whole.shape.depth
    and band.shape.height == min(band_height, whole.shape.height - lowest)
    and at_every_place(band.shape, (x, y, z) => {
      cell_at(band.cells, band.shape, x, y, z)
        == cell_at(whole.cells, whole.shape, x, y, lowest + z)
    })
}
