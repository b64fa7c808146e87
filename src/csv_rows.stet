// Finds the columns and the rows of a CSV file, whatever they hold. A row is one line.
import csv
import csv/split

pub data BadLine { line: Int, problem: Problem }

pub type Problem =
  | not_utf8
  | not_csv(csv.ErrorKind)
  | missing_column(name: Text)
  | repeated_column(name: Text)
  | wrong_column_count(expected: Int, found: Int)
  | blank_rock
  | bad_value(reason: LogLine)

BadLine is Shown {
  fn text(self) -> LogLine { "line {@line}: {@problem.message()}" }
}

fn Problem.message(self) -> LogLine {
  match self {
    :not_utf8 => "the text isn't UTF-8"
    :not_csv(kind) => "{kind.message()}"
    :missing_column(name) => "the header has no column called {name}"
    :repeated_column(name) => "the header has more than one column called {name}"
    :wrong_column_count(expected, found) => "expected {expected} columns, but found {found}"
    :blank_rock => "the rock type is blank"
    :bad_value(reason) => reason
  }
}

const byte_order_mark = "\u{feff}"
const no_break_space = "\u{a0}"
const line_endings = ascii_set("\r\n")

// Some whole rows of the input. Pieces can be read side by side.
pub data Piece { start: Size, text: [u8], has_header: Bool }

// Cuts the input between rows, about every `piece_size` bytes. There's always a first piece.
pub fn cut(input: [u8], piece_size: Size) -> List<Piece> {
  header_start = first_row_start(input)
  var ends = split.split_offsets(input, piece_size).filter(end => end > header_start)
  ends.push(input.size)

  var pieces = List<Piece>()
  for i, end in ends {
    // A later piece starts with the LF before it, or its reader would take it for a file's start.
    start = if i == 0 { 0 } else { ends[i - 1] - 1 }
    pieces.push(Piece { start, text: input[start..end], has_header: i == 0 })
  }

  pieces
}

// Turns a line of the piece that begins at `start` into a line of the whole input.
pub fn BadLine.in_whole(self, input: [u8], start: Size) -> BadLine {
  BadLine { ..self, line: @line + input[..start].count(byte => byte == '\n') }
}

fn first_row_start(input: [u8]) -> Int {
  after_mark = if input.starts_with(byte_order_mark) { byte_order_mark.size } else { 0 }
  input.skip(after_mark, line_endings)
}

// How many columns there are, and which of them has each name that was asked for.
pub data Header { width: Int, columns: List<Int> }

// The names may come in any case and any order, among others.
pub fn read_header(first: Piece, names: [Text]) -> Header {
  var lines = Lines(first.text), columns = List<Int>()
  _ = lines.advance()  // An empty file lacks every column.
  reader = lines.reader
  for name in names {
    column = reader.row.find_where(title => unpadded(title).equals_no_case_ascii(name))
      else fail BadLine { line: reader.line, problem: :missing_column(name) }
    if reader.row[column + 1..].any(title => unpadded(title).equals_no_case_ascii(name)) {
      fail BadLine { line: reader.line, problem: :repeated_column(name) }
    }

    columns.push(column)
  }

  Header { width: reader.row.size, columns }
}

// Goes through a piece's rows, apart from the header. Lines count from the piece's start.
pub type Rows { lines: Lines, width: Int }

pub fn Rows.new(piece: Piece, header: Header) -> Rows {
  var lines = Lines(piece.text)
  if piece.has_header { _ = lines.advance() }
  Rows { lines, width: header.width }
}

// Moves to the next row, or returns false if there's none.
pub fn Rows.advance(edit self) -> Bool {
  if not @lines.advance() { return false }
  found = @lines.reader.row.size
  if found != @width { fail @refusal(:wrong_column_count(@width, found)) }
  true
}

pub fn Rows.value(self, column: Int) -> Str { unpadded(@lines.reader.row[column]) }

pub fn Rows.refusal(self, problem: Problem) -> BadLine {
  BadLine { line: @lines.reader.line, problem }
}

// Drops any mix of ASCII white space, no-break spaces and byte-order marks from both ends. Joined
// exports and pasted text have them, and they can't be seen.
pub fn unpadded(text: Str) -> Str {
  var rest = text.trim()
  while without_one_pad(rest) is some(inner) { rest = inner.trim() }
  rest
}

fn without_one_pad(text: Str) -> Str? {
  text.strip_prefix(byte_order_mark)
    else text.strip_suffix(byte_order_mark)
    else text.strip_prefix(no_break_space)
    else text.strip_suffix(no_break_space)
}

// The reader's text stops before any line that isn't UTF-8, so that an earlier fault comes first.
type Lines { reader: csv.Reader, line_not_utf8: Int? }

// CSV lets a quoted value run on into later lines, and so swallow their rows. This reader's text
// stops with the first line that leaves a quote open, so it fails there.
fn Lines.new(piece: [u8]) -> Lines {
  (text, line_not_utf8) = leading_text(piece[..end_of_open_line(piece) else piece.size])
  Lines { reader: csv.reader(text, ','), line_not_utf8 }
}

fn Lines.advance(edit self) -> Bool {
  has_row = @reader.next() catch e { fail BadLine { line: e.line, problem: :not_csv(e.kind) } }
  if not has_row and @line_not_utf8 is some(line) { fail BadLine { line, problem: :not_utf8 } }
  has_row
}

// Returns the end of the first line that has an odd number of quotes.
fn end_of_open_line(piece: [u8]) -> Int? {
  var end = 0
  while piece[end..].find('"') is some(distance) {
    from_quote = piece[end + distance..].cut('\n').0
    end += distance + from_quote.size
    if from_quote.count(byte => byte == '"') % 2 == 1 { return end }
  }

  none
}

// Returns the text before the first line that isn't UTF-8, and that line's number.
fn leading_text(piece: [u8]) -> (Str, Int?) {
  if piece.utf8() is some(text) { return (text, none) }
  lines = piece.split('\n').list()
  index = lines.find_where(line => line.utf8() is none)
    else panic("bytes that aren't UTF-8 have a line that isn't")
  end = lines[..index].sum(line => line.size + 1)
  (piece[..end].utf8() else panic("the lines before it are UTF-8"), index + 1)
}
