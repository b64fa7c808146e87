// Small deposits for the other tests to draw.
import random
import ./boxes { Rules }
import ./grid { Cell, Grid, Position, Shape }
import ./survey { Axes, Axis, Survey }

pub data Sample {
  width: Int where 1 <= it <= 6,
  depth: Int where 1 <= it <= 5,
  height: Int where 1 <= it <= 18,
  seed: u32,
  change_percent: Int where 0 <= it <= 100,
  cutoff: u32 where it <= 7,
  tolerance: u32 where it <= 7,
  lumps_waste: Bool,
  is_rich: Bool,  // Whether the grades are at the top of their range, and not the bottom.
}

fn Sample.least_grade(self) -> u32 {
  if @is_rich { u32.max_value() - 7 } else { 0 }
}

pub fn Sample.rules(self) -> Rules {
  Rules { cutoff: @least_grade() + @cutoff, tolerance: @tolerance, lumps_waste: @lumps_waste }
}

// Cells often copy a neighbor, and have few values, so boxes of every shape and ties are common.
pub fn Sample.grid(self) -> Grid {
  shape = Shape { width: @width, depth: @depth, height: @height }
  var rng = random.new(@seed), cells = List<Cell>()
  for i in 0..shape.volume() {
    distance = [1, shape.width, shape.area(), shape.area()][rng.below(4)]
    var cell = cells.get(i - distance) else Cell { rock: 1, grade: @least_grade() + 3 }
    if rng.below(400) < @change_percent { cell.rock = u16(rng.below(4)) }
    if rng.below(100) < @change_percent { cell.grade = @least_grade() + u32(rng.below(8)) }
    cells.push(if cell.rock == grid.air { Cell {} } else { cell })
  }

  origin = Position { x: 100, y: 0, z: -3 }
  Grid { origin, shape, rock_names: ["basalt", "oxide", "skarn"], cells }
}

pub const pit_survey = Survey {
  axes: Axes {
    x: Axis { start: 4_512_050_000, cell_size: 100_000 },
    y: Axis { start: -31_250, cell_size: 62_500 },
    z: Axis { start: -62_500, cell_size: 25_000 },
  },
  decimals: 3,
  densities: [29_000, 22_000, 31_000],
}

// The cells that have two of the eight values lose their estimates, so those come in patches too.
pub fn Sample.partly_estimated(self) -> Grid {
  var deposit = Grid { ..@grid(), survey: pit_survey }
  for edit cell in deposit.cells {
    if cell.grade % 4 == 2 { cell = Cell { rock: cell.rock, is_estimated: false } }
  }

  deposit
}

// The same cells as `grid` gives, in scan order.
pub fn Sample.csv(self) -> Text {
  deposit = @grid()
  var text = "x,y,z,rock,metal\n"
  for i, cell in deposit.cells {
    if cell.rock == grid.air { continue }
    x = i % @width + deposit.origin.x
    y = i / @width % @depth + deposit.origin.y
    z = i / @width / @depth + deposit.origin.z
    text.add("{x},{y},{z},{deposit.rock_names[cell.rock - 1]},{cell.grade}\n")
  }

  text
}
