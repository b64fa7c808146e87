// Reads a CSV file that has a row for each cell, with its place in cells and its metal. That metal
// becomes the cell's grade.
import parallel
import ./batches { Batch }
import ./csv_rows { BadLine, Header, Piece, Problem, Rows }
import ./grid { Cell, Grade, Position }

// The columns that are needed.
type Field = x | y | z | rock | metal

// The input is cut into pieces, which are read on all cores. Each piece gives one batch.
pub fn read(input: [u8], piece_size: Size = 1 << 20) -> List<Batch> {
  pieces = csv_rows.cut(input, piece_size)
  header = csv_rows.read_header(pieces[0], Field.all.map(field => "{field.name}"))
  parallel.map(pieces, piece => {
    read_piece(piece, header) catch BadLine(bad) { fail BadPiece { start: piece.start, bad } }
  }) catch BadPiece { start, bad } {
    fail bad.in_whole(input, start)
  }
}

// Its line counts from `start`. Every piece may be bad, so only the first has its lines added up.
type BadPiece { start: Size, bad: BadLine }

fn read_piece(piece: Piece, header: Header) -> Batch {
  fields =
    List.filled_by(header.width, column => header.columns.find(column).map(i => Field.all[i]))
  var rows = Rows(piece, header), batch = Batch()
  while rows.advance() {
    add_row(edit batch, rows, fields) catch Problem(problem) { fail rows.refusal(problem) }
  }

  batch
}

// `fields` has the field that each column holds, if it's one of ours.
fn add_row(edit batch: Batch, rows: Rows, fields: [Field?]) {
  var position = Position { x: 0, y: 0, z: 0 }, rock = grid.air, grade = Grade(0)
  for column, field in fields {
    value = rows.value(column)
    match field else continue {
      :x => position.x = parse_coordinate(value) else fail coordinate_problem(:x)
      :y => position.y = parse_coordinate(value) else fail coordinate_problem(:y)
      :z => position.z = parse_coordinate(value) else fail coordinate_problem(:z)
      :metal => grade = parse_metal(value) else fail metal_problem()
      :rock if value.is_empty() => fail Problem.blank_rock
      :rock => rock = batch.rock_number(value)
    }
  }

  batch.add(position, Cell { rock, grade })
}

fn parse_coordinate(text: Str) -> i32? { i32.of(try text.to_int()) }

fn parse_metal(text: Str) -> Grade? { Grade.of(try text.to_int()) }

fn coordinate_problem(field: Field) -> Problem {
  :bad_value("column {field.name} has to be a whole number of cells that fits in 32 bits")
}

fn metal_problem() -> Problem {
  :bad_value("metal has to be a whole number of units, from 0 to {Grade.max_value()}")
}
