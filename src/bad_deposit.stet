// Why a deposit is refused as a whole, when none of its lines is to blame.
import ./grid { Direction, Position, Rock, max_places, max_span }
import ./numerals
import ./survey { Axes, input_places, meters }

// With a block model's axes, places are given in meters.
pub data BadDeposit { fault: Fault, axes: Axes? = none }

pub type Fault =
  | no_cells
  | repeated(Position)
  | too_many_rock_types
  | too_large(width: Int, depth: Int, height: Int)
  | nearly_all_air(cell_count: Int, low: Position, high: Position)
  | cell_too_small(direction: Direction, spacing: Int)  // The spacing is a length, like a CellSize.

BadDeposit is Shown {
  fn text(self) -> LogLine {
    in_meters: LogLine = "(look for a stray cell, and check --cell)"
    match @fault {
      :no_cells => "there are no cells"
      :repeated(place) => {
        (x, y, z) = coordinates(place, @axes)
        "the cell at x {x}, y {y}, z {z} is given twice"
      }
      :too_many_rock_types => "there are more than {Rock.max_value()} rock types"
      :too_large(width, depth, height) => {
        var line: LogLine = "the cells span {width} x {depth} x {height} places, and the limit is "
        line.add("{max_span} on a side and {max_places} in all ")
        line.add(if @axes is none { "(x, y and z have to count cells)" } else { in_meters })
        line
      }
      :nearly_all_air(cell_count, low, high) => {
        (from, to) = (coordinates(low, @axes), coordinates(high, @axes))
        in_cells: LogLine = "(look for a stray cell, and check that x, y and z count cells)"
        var line: LogLine = "the grid is nearly all air: its {cell_count} cells span "
        line.add("x {from.0} to {to.0}, y {from.1} to {to.1} and z {from.2} to {to.2} ")
        line.add(if @axes is none { in_cells } else { in_meters })
        line
      }
      :cell_too_small(direction, spacing) => {
        length = numerals.short(spacing, input_places)
        "--cell looks too small: the cells lie only every {length} m along {direction.name}"
      }
    }
  }
}

fn coordinates(place: Position, axes: Axes?) -> (Text, Text, Text) {
  Axes { x, y, z } = axes else return ("{place.x}", "{place.y}", "{place.z}")
  (meters(x.middle(place.x)), meters(y.middle(place.y)), meters(z.middle(place.z)))
}
