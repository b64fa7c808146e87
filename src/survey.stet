// What a block model has beyond its grid: where its cells are in meters, what they weigh, and the
// unit of its grades.
import ./numerals { MixedNumber, Places }

// Lengths and densities count units of this decimal place.
pub const input_places = 4
pub type Coordinate = Int where -1_000_000_000_000 <= it <= 1_000_000_000_000  // 100,000,000 m
pub type CellSize = Int where 1 <= it <= 10_000_000  // 1,000 m
pub type Density = Int where 1 <= it <= 300_000  // 30 tonnes in a cubic meter

// Half a cell can need one more place, so a position that may be between centroids counts these.
pub const fine_places = 5
pub type FinePosition = Int

// The names of its fields, and of those in Axes and Axis, are stored in the packed file.
pub data Survey {
  axes: Axes,
  decimals: Places,
  densities: List<Density>,  // The density of rock type 1 comes first.
}

pub data Axes { x: Axis, y: Axis, z: Axis }

// Where the cells lie in meters, along one of a grid's directions. They're numbered along it, and
// `start` is the centroid of cell 0.
pub data Axis { start: Coordinate, cell_size: CellSize }

pub spec fn centroid(axis: Axis, cell: Int) -> Int { axis.start + cell * axis.cell_size }

// Returns the cell that has this centroid, or none if it's off the grid.
pub fn Axis.cell_at(self, given: Coordinate) -> Int? {
  claim if result is some(cell) { centroid(self, cell) == given }
  claim if result is none {
    every cell: Int { centroid(self, cell) != given }
  }

  distance = given - @start
  if distance % @cell_size == 0 { distance / @cell_size } else { none }
}

// Numbers the same cells from another one.
pub fn Axis.starting_at(self, first: Int) -> Axis {
  claim every cell: Int { centroid(result, cell - first) == centroid(self, cell) }

  Axis { ..self, start: @start + first * @cell_size }
}

// Where a cell begins. Along z, that's its bench's floor.
pub fn Axis.low_face(self, cell: Int) -> FinePosition {
  claim result == 10 * centroid(self, cell) - 5 * @cell_size

  10 * @start + (10 * cell - 5) * @cell_size
}

// The centroid of a run of cells.
pub fn Axis.middle(self, first: Int, count: Int = 1) -> FinePosition {
  claim result == 5 * (centroid(self, first) + centroid(self, first + count - 1))

  @low_face(first) + 5 * count * @cell_size
}

pub fn Axis.cell_holding(self, position: FinePosition) -> Int {
  claim is_in_cell(self, result, position)

  Int((i128(position) - @low_face(0)).floor_div(10 * @cell_size))
}

// A cell holds its low face, but not its high one.
pub spec fn is_in_cell(axis: Axis, cell: Int, position: FinePosition) -> Bool {
  -5 * axis.cell_size <= position - 10 * centroid(axis, cell) < 5 * axis.cell_size
}

pub fn meters(position: FinePosition) -> Text { numerals.short(position, fine_places) }

// Without a survey, cells have no known weight.
pub fn density_of(survey: Survey?, rock: Int) -> Int {
  claim result == density_given(survey, rock)

  if survey?.densities is some(densities) { densities[rock - 1] } else { 0 }
}

pub spec fn density_given(survey: Survey?, rock: Int) -> Int {
  survey?.densities.get(rock - 1) else 0
}

// A weight is three lengths times a density.
const units_in_tonne = 10_000 * 10_000 * 10_000 * 10_000

fn Survey.units_in_metal(self) -> i128 { i128(units_in_tonne) * numerals.units_in_one(@decimals) }

// The sums of some cells' densities, and of each density times its cell's grade. All cells have one
// volume, so these are their exact tonnes and metal, short of that factor.
pub data Weight { density_sum: Int = 0, weighted_grade_sum: i128 = 0 }
  where density_sum >= 0 and weighted_grade_sum >= 0

// Weighs cells that have one density, given the sum of their grades.
pub fn Weight.new(density: Int, cells: Int, grade_sum: Int) -> Weight {
  Weight { density_sum: density * cells, weighted_grade_sum: i128(density) * grade_sum }
}

pub fn Weight.plus(self, other: Weight) -> Weight {
  Weight {
    density_sum: @density_sum + other.density_sum,
    weighted_grade_sum: @weighted_grade_sum + other.weighted_grade_sum,
  }
}

// Metal over tonnes, in a grade's units, or none if there are no cells.
pub fn Weight.grade(self) -> Int? {
  claim (result is none) == (@density_sum == 0)
  claim if result is some(grade) { is_rounded(grade, @weighted_grade_sum, @density_sum) }

  Int(try @weighted_grade_sum.div_round(@density_sum, :half_up))
}

pub fn Survey.tonnes(self, weight: Weight) -> i128 {
  claim is_rounded(result, weight.density_sum * volume(@axes), 10_000_000_000_000_000)

  @exact_tonnes(weight).rounded()
}

pub fn Survey.metal(self, weight: Weight) -> i128 {
  claim is_rounded(
    result,
    weight.weighted_grade_sum * volume(@axes),
    10_000_000_000_000_000 * 10.pow(@decimals),
  )

  @exact_metal(weight).rounded()
}

pub fn Survey.exact_tonnes(self, weight: Weight) -> MixedNumber {
  claim is_exactly(result, weight.density_sum * volume(@axes), 10_000_000_000_000_000)

  @times_cell_volume(weight.density_sum, units_in_tonne)
}

pub fn Survey.exact_metal(self, weight: Weight) -> MixedNumber {
  claim is_exactly(
    result,
    weight.weighted_grade_sum * volume(@axes),
    10_000_000_000_000_000 * 10.pow(@decimals),
  )

  @times_cell_volume(weight.weighted_grade_sum, @units_in_metal())
}

// Returns `sum` times a cell's volume, over `one`. That product can need 150 bits, so the whole
// part is set aside once the height has gone in.
fn Survey.times_cell_volume(self, sum: i128, one: i128) -> MixedNumber {
  require sum >= 0, one >= 1
  claim is_exactly(result, sum * volume(@axes), one)

  area = @axes.x.cell_size * @axes.y.cell_size
  column = sum * @axes.z.cell_size
  rest = column % one * area
  MixedNumber { whole: column / one * area + rest / one, fraction: rest % one, one }
}

spec fn is_exactly(number: MixedNumber, numerator: Int, denominator: Int) -> Bool {
  number.one == denominator and number.whole * denominator + number.fraction == numerator
}

spec fn volume(axes: Axes) -> Int { axes.x.cell_size * axes.y.cell_size * axes.z.cell_size }

// `figure` is the whole number that's nearest to the fraction, and a half goes up.
spec fn is_rounded(figure: Int, numerator: Int, denominator: Int) -> Bool {
  -denominator < 2 * (figure * denominator - numerator) <= denominator
}
