// Reads a CSV file that has a row for each cell. A row is one line.
import csv
import parallel
import csv/split
import ./batches { Batch }
import ./grid { Metal, Position }

// The columns that are needed. They may come in any order, among others.
pub type Field = x | y | z | rock | metal

pub data BadLine { line: Int, problem: Problem }

pub type Problem =
  | not_utf8
  | not_csv(csv.ErrorKind)
  | missing_column(Field)
  | repeated_column(Field)
  | wrong_column_count(expected: Int, found: Int)
  | bad_value(Field)

BadLine is Shown {
  fn text(self) -> LogLine { "line {@line}: {@problem.message()}" }
}

fn Problem.message(self) -> LogLine {
  match self {
    :not_utf8 => "the text isn't UTF-8"
    :not_csv(kind) => "{kind.message()}"
    :missing_column(field) => "the header has no column called {field.name}"
    :repeated_column(field) => "the header has more than one column called {field.name}"
    :wrong_column_count(expected, found) => "expected {expected} columns, but found {found}"
    :bad_value(:rock) => "the rock type is blank"
    :bad_value(:metal) => "metal has to be a whole number of units, from 0 to {Metal.max_value()}"
    :bad_value(field) =>
      "column {field.name} has to be a whole number of cells that fits in 32 bits"
  }
}

const byte_order_mark = "\u{feff}"
const line_endings = ascii_set("\r\n")

// The input is cut between rows into pieces of about `piece_size` bytes, which are read on all
// cores. Each piece gives one batch.
pub fn read(input: [u8], piece_size: Size = 1 << 20) -> List<Batch> {
  header_start = first_row_start(input)
  var ends = split.split_offsets(input, piece_size).filter(end => end > header_start)
  ends.push(input.size)

  columns = read_header(input[..ends[0]])
  parallel.filled_by(ends.size, i => {
    // A later piece starts with the LF before it, or its reader would take it for a file's start.
    start = if i == 0 { 0 } else { ends[i - 1] - 1 }
    read_piece(input[start..ends[i]], columns, has_header: i == 0) catch BadLine(bad) {
      fail BadPiece { start, bad }
    }
  }) catch BadPiece { start, bad } {
    fail BadLine { ..bad, line: bad.line + input[..start].count(byte => byte == '\n') }
  }
}

// Its line counts from `start`. Every piece may be bad, so only the first has its lines added up.
type BadPiece { start: Size, bad: BadLine }

fn first_row_start(input: [u8]) -> Int {
  after_mark = if input.starts_with(byte_order_mark) { byte_order_mark.size } else { 0 }
  input.skip(after_mark, line_endings)
}

// Returns the field that each column holds, if it's one of ours.
fn read_header(piece: [u8]) -> List<Field?> {
  var reader = row_reader(piece)
  _ = next_row(edit reader)  // An empty file lacks every column.
  columns = reader.row.map(name => Field.from_name(name.trim().lower_ascii()))
  for field in Field.all {
    count = columns.count(column => column == field)
    if count == 0 {
      fail BadLine { line: reader.line, problem: :missing_column(field) }
    }

    if count > 1 {
      fail BadLine { line: reader.line, problem: :repeated_column(field) }
    }
  }

  columns
}

fn read_piece(piece: [u8], columns: [Field?], has_header: Bool) -> Batch {
  var reader = row_reader(piece), batch = Batch()
  if has_header { _ = next_row(edit reader) }
  while next_row(edit reader) {
    add_row(edit batch, reader.row, columns) catch Problem(problem) {
      fail BadLine { line: reader.line, problem }
    }
  }

  batch
}

fn add_row(edit batch: Batch, row: [Text], columns: [Field?]) {
  if row.size != columns.size { fail Problem.wrong_column_count(columns.size, row.size) }

  var position = Position { x: 0, y: 0, z: 0 }, rock = grid.air, metal = Metal(0)
  for i, column in columns {
    value = without_marks(row[i]).trim()
    match column else continue {
      :x => position.x = parse_coordinate(value) else fail Problem.bad_value(:x)
      :y => position.y = parse_coordinate(value) else fail Problem.bad_value(:y)
      :z => position.z = parse_coordinate(value) else fail Problem.bad_value(:z)
      :metal => metal = parse_metal(value) else fail Problem.bad_value(:metal)
      :rock if value.is_empty() => fail Problem.bad_value(:rock)
      :rock => rock = batch.rock_number(value)
    }
  }

  batch.add(position, rock, metal)
}

// Where exports have been joined, a row starts with the mark of each one that begins there.
fn without_marks(cell: Str) -> Str {
  var rest = cell
  while rest.strip_prefix(byte_order_mark) is some(after) { rest = after }
  rest
}

fn parse_coordinate(text: Str) -> i32? { i32.of(try text.to_int()) }

fn parse_metal(text: Str) -> Metal? { Metal.of(try text.to_int()) }

// CSV lets a quoted value run on into later lines, and so swallow their rows. This reader's text
// stops with the first line that leaves a quote open, so it fails there.
fn row_reader(piece: [u8]) -> csv.Reader {
  csv.reader(as_text(piece[..end_of_open_line(piece) else piece.size]), ',')
}

// Returns the end of the first line that has an odd number of quotes.
fn end_of_open_line(piece: [u8]) -> Int? {
  var end = 0
  while piece[end..].find('"') is some(distance) {
    from_quote = piece[end + distance..].cut('\n').0
    end += distance + from_quote.size
    if from_quote.count(byte => byte == '"') % 2 == 1 { return end }
  }

  none
}

fn next_row(edit reader: csv.Reader) -> Bool {
  reader.next() catch e { fail BadLine { line: e.line, problem: :not_csv(e.kind) } }
}

fn as_text(piece: [u8]) -> Str {
  if piece.utf8() is some(text) { return text }
  index = piece.split('\n').list().find_where(line => line.utf8() is none)
    else panic("bytes that aren't UTF-8 have a line that isn't")
  fail BadLine { line: index + 1, problem: :not_utf8 }
}
