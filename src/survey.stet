// What a block model has beyond its grid: where its cells are in meters, what they weigh, and the
// unit of its grades. In a grid that has a survey, a cell's `metal` is its grade.
import ./numerals { Places }

// Lengths and densities count units of this decimal place.
pub const places = 4
pub type Coordinate = Int where -1_000_000_000_000 <= it <= 1_000_000_000_000  // 100,000,000 m
pub type CellSize = Int where 1 <= it <= 10_000_000  // 1,000 m
pub type Density = Int where 1 <= it <= 300_000  // 30 tonnes in a cubic meter

// Half a cell can need one more place, so a position that may be between centroids counts these.
pub const fine_places = 5
pub type FinePosition = Int

pub data Survey {
  axes: Axes,
  decimals: Places,
  densities: List<Density>,  // The density of rock type 1 comes first.
}

pub data Axes { x: Axis, y: Axis, z: Axis }

// Cells are numbered along an axis, and `start` is the centroid of cell 0.
pub data Axis { start: Coordinate, cell_size: CellSize }

pub spec fn centroid(axis: Axis, cell: Int) -> Int { axis.start + cell * axis.cell_size }

// Returns the cell that has this centroid, or none if it's off the grid.
pub fn Axis.cell_at(self, given: Coordinate) -> Int? {
  claim if result is some(cell) { centroid(self, cell) == given }
  claim if result is none {
    every cell: Int { centroid(self, cell) != given }
  }

  distance = given - @start
  if distance % @cell_size == 0 { distance / @cell_size } else { none }
}

// Numbers the same cells from another one.
pub fn Axis.starting_at(self, first: Int) -> Axis {
  claim every cell: Int { centroid(result, cell - first) == centroid(self, cell) }

  Axis { ..self, start: @start + first * @cell_size }
}

// Where a cell begins. Along z, that's its bench's floor.
pub fn Axis.low_face(self, cell: Int) -> FinePosition {
  claim result == 10 * centroid(self, cell) - 5 * @cell_size

  10 * @start + (10 * cell - 5) * @cell_size
}

// The centroid of a run of cells.
pub fn Axis.middle(self, first: Int, count: Int = 1) -> FinePosition {
  claim result == 5 * (centroid(self, first) + centroid(self, first + count - 1))

  @low_face(first) + 5 * count * @cell_size
}

pub fn Axis.cell_holding(self, position: FinePosition) -> Int {
  claim -5 * @cell_size <= position - 10 * centroid(self, result) < 5 * @cell_size

  Int((i128(position) - @low_face(0)).floor_div(10 * @cell_size))
}

pub fn meters(position: FinePosition) -> Text { numerals.short(position, fine_places) }
