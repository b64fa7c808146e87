test "the bands hold every bench once, in order" {
  height = each(1, 7, 8, 9, 16, 17)
  grid = Grid {
    origin: Position { x: 0, y: 0, z: 0 },
    shape: Shape { width: 3, depth: 2, height },
    rock_names: ["basalt"],
    cells: List.filled_by(6 * height, i => Cell { rock: 1, grade: u32(i) }),
  }

  var cells = List<Cell>()
  for number in 0..grid.shape.band_count() {
    band = grid.band(number)
    expect band.shape.height <= band_height
    expect band.cell(1, 1, 0).grade == 48 * number + 4
    cells.extend(band.cells)
  }

  expect cells == grid.cells
}
