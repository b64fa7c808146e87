// Arranges batches of cells into one grid, or refuses them.
import ./bad_deposit { BadDeposit }
import ./batches { Batch, Bounds }
import ./grid { Cell, Direction, Grid, Position, Rock, Shape, air, max_places, max_span }
import ./spacing { check_cell_size, is_spaced_out }
import ./survey { Axes }

// Air takes as much memory as rock, so a grid that's over both of these is refused.
const max_sparse_places = 1 << 24
const max_places_per_cell = 1000

// Returns the smallest grid that holds the cells, with air in its other places. Rock types are
// numbered in the order of their names, so the order of the cells makes no difference. A block
// model has `axes`, whose cell sizes are checked.
pub fn arrange(batches: [Batch], axes: Axes? = none) -> Grid fails BadDeposit {
  // No row is lost under another, and no cell is made up.
  claim if succeeds {
    result.cells.count(cell => cell.rock != air) == cells_given(batches)
  }

  // A few cells never get a huge grid, and a grid that's in proportion isn't called air.
  claim if succeeds { is_in_proportion(result.cells.size, cells_given(batches)) }
  claim if fails BadDeposit { fault: :nearly_all_air(_, low, high), .. } {
    not is_in_proportion(places_between(low, high), cells_given(batches))
  }

  // A block model whose cells share a step is never accepted, and no other is blamed on --cell.
  claim if succeeds and axes is not none {
    every direction: Direction {
      every step: Int { not is_spaced_out(batches, direction, step) }
    }
  }

  claim if fails BadDeposit { fault: :cell_too_small(direction, _), .. } {
    any step: Int { is_spaced_out(batches, direction, step) }
  }

  var bounds = Bounds {}, names = Set<Text>()
  for batch in batches {
    bounds.widen(batch.bounds)
    names.extend(batch.rock_numbers.keys())
  }

  if names.size > Rock.max_value() { fail BadDeposit { fault: :too_many_rock_types } }
  rock_names = names.keys().sorted()
  (origin, shape) = (bounds.low, shape_within(bounds, batches.sum(batch => batch.rows.size), axes))
  if axes is some(Axes { x, y, z }) {
    check_cell_size(batches, :x, x.cell_size)
    check_cell_size(batches, :y, y.cell_size)
    check_cell_size(batches, :z, z.cell_size)
  }

  var cells = List.filled(shape.volume(), Cell {})
  for b, batch in batches {
    invariant cells.count(cell => cell.rock != air) == cells_given(batches[..b])

    renumbered = batch.rock_numbers.keys().map(name => number_in(rock_names, name))
    for r, row in batch.rows {
      invariant cells.count(cell => cell.rock != air) == cells_given(batches[..b]) + r

      Position { x, y, z } = row.position
      edit cell = cells[shape.index(Int(x) - origin.x, Int(y) - origin.y, Int(z) - origin.z)]
      if cell.rock != air { fail BadDeposit { fault: :repeated(row.position), axes } }
      cell = Cell { ..row.cell, rock: renumbered[row.cell.rock - 1] }
    }
  }

  Grid { origin, shape, rock_names, cells }
}

fn shape_within(bounds: Bounds, cell_count: Int, axes: Axes?) -> Shape fails BadDeposit {
  Bounds { low, high } = bounds
  width = Int(high.x) - low.x + 1
  depth = Int(high.y) - low.y + 1
  height = Int(high.z) - low.z + 1
  if width < 1 { fail BadDeposit { fault: :no_cells } }
  if max(width, max(depth, height)) > max_span or width * depth * height > max_places {
    fail BadDeposit { fault: :too_large(width, depth, height), axes }
  }

  shape = Shape { width, depth, height }
  if shape.volume() > max(max_sparse_places, max_places_per_cell * cell_count) {
    fail BadDeposit { fault: :nearly_all_air(cell_count, low, high), axes }
  }

  shape
}

fn number_in(sorted_names: [Text], name: Str) -> Rock {
  Rock(1 + sorted_names.partition_point(other => other < name))
}

spec fn cells_given(batches: [Batch]) -> Int { batches.sum(batch => batch.rows.size) }

spec fn places_between(low: Position, high: Position) -> Int {
  (Int(high.x) - low.x + 1) * (Int(high.y) - low.y + 1) * (Int(high.z) - low.z + 1)
}

spec fn is_in_proportion(places: Int, cells: Int) -> Bool {
  places <= 16_777_216 or places <= 1000 * cells
}
