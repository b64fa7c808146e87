// Reads a block model as it's exported, with a centroid, a grade and a density for each cell.
import parallel
import ./arranging
import ./bad_deposit { BadDeposit }
import ./batches { Batch }
import ./csv_rows { BadLine, Header, Piece, Problem, Rows }
import ./grid { Cell, Grid, Grade, Position, max_span }
import ./numerals { Numeral, Places }
import ./survey { Axes, Axis, CellSize, Coordinate, Density, Survey }

// The columns that are needed, by their default names.
pub type Field = x | y | z | rock | grade | density

// What the command line says about an export.
pub data Format {
  cell_sizes: [CellSize; 3],
  column_names: List<Text>,  // There's one for each Field.
  decimals: Places,
}

// An export's cells, with their positions counted along `axes` from the first row's.
pub type Blocks { batches: List<Batch>, axes: Axes, decimals: Places, densities: Densities }

// Each rock type's density, by its name.
type Densities = Map<Text, Density>

pub fn read(input: [u8], format: Format, piece_size: Size = 1 << 20) -> Blocks {
  pieces = csv_rows.cut(input, piece_size)
  layout = Layout { format, header: csv_rows.read_header(pieces[0], format.column_names) }
  axes = first_axes(input, pieces, layout)

  // Pieces are read side by side, so none knows the densities that came before it. One that failed,
  // or that disagrees with those, is read again with them, which finds its first bad line.
  attempts =
    parallel.map(pieces, piece => some(read_piece(piece, layout, axes, Map())) catch _ { none })
  var blocks = Blocks { batches: [], axes, decimals: format.decimals, densities: Map() }
  for i, attempt in take attempts {
    Part { batch, densities } = match take attempt {
      some(part) if part.agrees_with(blocks.densities) => part
      else => read_piece(pieces[i], layout, axes, blocks.densities) catch BadLine(bad) {
        fail bad.in_whole(input, pieces[i].start)
      }
    }

    for (name, density) in densities { blocks.densities[name] = density }
    blocks.batches.push(batch)
  }

  blocks
}

// Cells are numbered from the grid's low corner, so it doesn't matter which row came first.
pub fn Blocks.arrange(self) -> Grid {
  var deposit = arranging.arrange(@batches, @axes)
  corner = replace(edit deposit.origin, Position { x: 0, y: 0, z: 0 })
  deposit.survey = Survey {
    axes: Axes {
      x: @axes.x.starting_at(corner.x),
      y: @axes.y.starting_at(corner.y),
      z: @axes.z.starting_at(corner.z),
    },
    decimals: @decimals,
    densities: deposit.rock_names.map(
      name => @densities.get(name) else panic("each rock was read")
    ),
  }

  deposit
}

fn first_axes(input: [u8], pieces: [Piece], layout: Layout) -> Axes {
  for piece in pieces {
    found = axes_in(piece, layout) catch BadLine(bad) { fail bad.in_whole(input, piece.start) }
    if found is some(axes) { return axes }
  }

  fail BadDeposit { fault: :no_cells }
}

// Returns axes that start at the piece's first row, if it has one.
fn axes_in(piece: Piece, layout: Layout) -> Axes? {
  var rows = Rows(piece, layout.header)
  if not rows.advance() { return none }

  [x_size, y_size, z_size] = layout.format.cell_sizes
  Axes {
    x: Axis { start: layout.coordinate(rows, :x), cell_size: x_size },
    y: Axis { start: layout.coordinate(rows, :y), cell_size: y_size },
    z: Axis { start: layout.coordinate(rows, :z), cell_size: z_size },
  }
}

// One piece's cells, with the name and the density of each rock type, as its batch numbers them.
type Part { batch: Batch = Batch(), densities: List<(Text, Density)> = [] }

fn Part.agrees_with(self, earlier: Densities) -> Bool {
  @densities.all(((name, density)) => (earlier.get(name) else density) == density)
}

fn read_piece(piece: Piece, layout: Layout, axes: Axes, earlier: Densities) -> Part {
  var rows = Rows(piece, layout.header), part = Part {}
  while rows.advance() {
    position = Position {
      x: layout.cell_number(rows, :x, axes.x),
      y: layout.cell_number(rows, :y, axes.y),
      z: layout.cell_number(rows, :z, axes.z),
    }

    name = rows.value(layout.column(:rock))
    if name.is_empty() { fail rows.refusal(:blank_rock) }
    (grade, density) = (layout.grade(rows), layout.density(rows))

    rock = part.batch.rock_number(name)
    if rock > part.densities.size { part.densities.push((name, earlier.get(name) else density)) }
    first = part.densities[rock - 1].1
    if density != first { fail rows.refusal(other_density(name, density, first)) }

    cell = if grade is some(estimate) {
      Cell { rock, grade: estimate }
    } else {
      Cell { rock, is_estimated: false }
    }

    part.batch.add(position, cell)
  }

  part
}

// All that's needed to read the values of a row.
type Layout { format: Format, header: Header }

fn Layout.column(self, field: Field) -> Int { @header.columns[Int(field)] }

fn Layout.name(self, field: Field) -> Str { @format.column_names[Int(field)] }

fn Layout.coordinate(self, rows: Rows, field: Field) -> Coordinate {
  parse_coordinate(rows.value(@column(field)))
    else fail rows.refusal(bad_number(@name(field), "within 100,000,000 meters of zero"))
}

fn Layout.cell_number(self, rows: Rows, field: Field, axis: Axis) -> i32 {
  given = @coordinate(rows, field)
  cell = axis.cell_at(given) else fail rows.refusal(off_the_grid(@name(field), given, axis))
  i32.of(cell) else fail rows.refusal(too_far(@name(field), given, axis))
}

// Returns none if the cell is unestimated.
fn Layout.grade(self, rows: Rows) -> Grade? {
  text = rows.value(@column(:grade))
  if text.is_empty() { return none }
  if Numeral.read(text) is some(number) {
    if number.is_minus_one_or_lower() { return none }
    if number.units(@format.decimals) is some(units) and Grade.of(units) is some(grade) {
      return grade
    }
  }

  fail rows.refusal(bad_grade(@format.decimals))
}

fn Layout.density(self, rows: Rows) -> Density {
  parse_density(rows.value(@column(:density)))
    else fail rows.refusal(bad_number("density", "above 0 and at most 30"))
}

fn parse_coordinate(text: Str) -> Coordinate? {
  Coordinate.of(try numerals.parse(text, survey.input_places))
}

fn parse_density(text: Str) -> Density? {
  Density.of(try numerals.parse(text, survey.input_places))
}

fn bad_number(name: Str, range: LogLine) -> Problem {
  :bad_value("the {name} has to be a number {range}, with up to {survey.input_places} decimals")
}

fn bad_grade(decimals: Places) -> Problem {
  :bad_value("the grade has to be {grade_range(decimals)} (if unestimated: blank, or -1 or lower)")
}

pub fn grade_range(decimals: Places) -> LogLine {
  "a number from 0 to {numerals.fixed(Grade.max_value(), decimals)}, with up to {decimals} decimals"
}

fn off_the_grid(name: Str, given: Coordinate, axis: Axis) -> Problem {
  var reason: LogLine =
    "the cell at {name} {shown(given)} is off the grid: it isn't a whole number "
  reason.add("of {shown(axis.cell_size)} m cells from the first row's {shown(axis.start)}")
  :bad_value(reason)
}

fn too_far(name: Str, given: Coordinate, axis: Axis) -> Problem {
  var reason: LogLine = "the cells span too many places, from {name} {shown(axis.start)} "
  reason.add("to {shown(given)}, and the limit is {max_span} on a side")
  :bad_value(reason)
}

fn other_density(rock: Str, given: Density, first: Density) -> Problem {
  :bad_value("the density is {shown(given)}, but the first row of {rock} has {shown(first)}")
}

fn shown(units: Int) -> Text { numerals.short(units, survey.input_places) }
