import csv
import ./arranging
import ./grid { Cell, Grid, Shape }

const header = "x,y,z,rock,metal\n"

test "the same cells can be written in many ways" {
  text = each(
    "{header}1,5,-2,skarn,70\n3,5,-2,red clay,4294967295\n",
    "{header}3,5,-2,red clay,4294967295\n\n1,5,-2,skarn,70",
    "\u{feff}X, Y, Z, Rock, Metal\r\n 1, 5, -2, skarn , 70\r\n+3,05,-2,red clay,4294967295\r\n",
    "metal,note,rock,z,y,x\n70,\"a,\"\"b\",\"skarn\",-2,5,1\n4294967295,,red clay,-2,5,3\n",
  )

  expect arranging.arrange(read(text, each(1, 30, 1000))) == Grid {
    origin: Position { x: 1, y: 5, z: -2 },
    shape: Shape { width: 3, depth: 1, height: 1 },
    rock_names: ["red clay", "skarn"],
    cells: [Cell { rock: 2, grade: 70 }, Cell {}, Cell { rock: 1, grade: 4_294_967_295 }],
  }
}

test "exports that were joined together have one skarn, though each began with a byte-order mark" {
  text = "\u{feff}rock,x,y,z,metal\nskarn,0,0,0,5\n\u{feff}skarn,0,0,1,5\n"
  expect arranging.arrange(read(text, each(1, 1000))).rock_names == ["skarn"]
}

fn complaint(input: [u8], piece_size: Size = 1000) -> Text {
  _ = read(input, piece_size) catch e { return "{e}" }
  "none"
}

test complaint {
  ""                     => "line 1: the header has no column called x"
  "x,y,z,rock,grade\n"   => "line 1: the header has no column called metal"
  "x,y,z,Z,rock,metal\n" => "line 1: the header has more than one column called z"
}

const bad_metal = "metal has to be a whole number of units, from 0 to 4294967295"

test "the first bad row is named by its line, whichever piece it's in" {
  (row, message) = each(
    ("1,1,1,skarn", "expected 5 columns, but found 4"),
    ("1,1,1,skarn,5,", "expected 5 columns, but found 6"),
    ("1,1,1, ,5", "the rock type is blank"),
    ("1,1,1,skarn,", bad_metal),
    ("1,1,1,skarn,-99", bad_metal),
    ("1,1,1,skarn,0.5", bad_metal),
    ("1,1,1,skarn,4294967296", bad_metal),
    ("1,1,1,skarn,18446744073709551617", bad_metal),
    ("2.5,1,1,skarn,5", "column x has to be a whole number of cells that fits in 32 bits"),
    ("1,1,2147483648,skarn,5", "column z has to be a whole number of cells that fits in 32 bits"),
    ("1,1,1,\"skarn,5", "a quote isn't closed"),
  )

  text = "{header}0,0,0,skarn,5\n\n{row}\nnor is this a cell\n"
  expect complaint(text, each(1, 20, 1000)) == "line 4: {message}"
}

test "text that isn't UTF-8 is refused" {
  input = concat(["{header}0,0,0,skarn,5\n1,0,0,gr", [0xe8], "s,5\n"])
  expect complaint(input, each(1, 1000)) == "line 3: the text isn't UTF-8"
}

test "text that isn't UTF-8 doesn't hide an earlier fault" {
  (before, message) = each(
    ("", "line 1: the text isn't UTF-8"),
    ("x,y\n", "line 1: the header has no column called z"),
    ("{header}0,0,0,,5\n", "line 2: the rock type is blank"),
  )

  expect complaint(concat([before, [0xe8], "\n"]), each(1, 1000)) == message
}

// Lines that a reader might treat differently at the start of its text.
type Start = plain | marked | marked_twice | spaced
type Rest = blank | crlf_blank | row | crlf_row | quoted_row | two_line_row | short_row
data DrawnLine { start: Start, rest: Rest }

fn DrawnLine.text(self, x: Int) -> Text {
  start = match @start {
    :plain => ""
    :marked => "\u{feff}"
    :marked_twice => "\u{feff}\u{feff}"
    :spaced => " "
  }

  match @rest {
    :blank => "{start}\n"
    :crlf_blank => "{start}\r\n"
    :row => "{start}skarn,{x},0,0,5\n"
    :crlf_row => "{start}skarn,{x},0,0,6\r\n"
    :quoted_row => "{start}\"skarn\",{x},0,0,7\n"
    :two_line_row => "{start}\"red\nclay\",{x},0,0,8\n"
    :short_row => "{start}skarn,{x}\n"
  }
}

type FewLines = List<DrawnLine> where it.size <= 6
type Outcome = cells(Grid) | refused(Text)

fn outcome(text: Str, piece_size: Size) -> Outcome {
  :cells(arranging.arrange(read(text, piece_size)) catch e { return :refused("{e}") })
}

test "where the text is cut into pieces changes neither the cells nor the complaint" (
  lines: FewLines,
) {
  var text = each("", "\u{feff}", "\n", "\u{feff}\r\n\n") + "rock,x,y,z,metal\n"
  for x, line in lines { text.add(line.text(x)) }

  whole = outcome(text, text.size + 1)
  for piece_size in 1..=text.size { expect outcome(text, piece_size) == whole }
  if whole is :cells(deposit) { expect deposit.rock_names.all(name => name.is_ascii()) }
}

// A value as it's typed, and the text that it stands for if it's whole.
table Value    | typed: Str     | meant: Str? {
  plain        | `skarn`        | `skarn`
  quoted       | `"red, clay"`  | `red, clay`
  doubled      | `"6"" core"`   | `6" core`
  quoted_ditto | `""""`         | `"`
  ditto        | `"`            | none
  opened       | `"see, below`  | none
  ends_doubled | `"core of 6""` | none
  closing      | `above"`       | none
}

type Column = first_note | rock | last_note
data DrawnRow { value: Value, column: Column, has_blank_before: Bool }
type FewRows = List<DrawnRow> where 1 <= it.size <= 5

fn DrawnRow.text(self, x: Int) -> Text {
  match @column {
    :first_note => "{@value.typed},{x},0,0,basalt,{x + 10},ok"
    :rock => "ok,{x},0,0,{@value.typed},{x + 10},ok"
    :last_note => "ok,{x},0,0,basalt,{x + 10},{@value.typed}"
  }
}

// The line number that a row's fault should be given, and the words for it.
fn fault_at(line: Int, value: Value) -> Outcome {
  kind: csv.ErrorKind = if value == :closing { :bare_quote } else { :unclosed_quote }
  :refused("line {line}: {kind.message()}")
}

test "each line is one cell, or else the first with a stray quote is refused" (
  last_name: Value,
  rows: FewRows,
  is_crlf: Bool,
  has_last_ending: Bool,
) {
  var lines: List<Text> = ["note,x,y,z,rock,metal,{last_name.typed}"], faults = List<Outcome>()
  if last_name.meant is none { faults.push(fault_at(1, last_name)) }
  for x, row in rows {
    if row.has_blank_before { lines.push("") }
    lines.push(row.text(x))
    if row.value.meant is none { faults.push(fault_at(lines.size, row.value)) }
  }

  if has_last_ending { lines.push("") }
  text = lines.join(if is_crlf { "\r\n" } else { "\n" })
  for piece_size in [1, 30, 70, 1000] {
    found = outcome(text, piece_size)
    if faults.first() is some(first) {
      expect found == first
      continue
    }

    :cells(deposit) = found else panic("good rows were refused")
    expect deposit.cells.size == rows.size
    for x, row in rows {
      rock = if row.column == :rock { row.value.meant } else { "basalt" }
      expect deposit.rock_names[deposit.cells[x].rock - 1] == rock
      expect deposit.cells[x].grade == x + 10
    }
  }
}

// This knows nothing of quoting. It tries every way to end a header and two rows with two marks.
test "whatever ends its lines, a file that's accepted has a cell for each that isn't blank" {
  marks = ["", "\"", ",", "\r", "\n"]
  endings = marks.flat_map(first => marks.map(second => "{first}{second}"))
  top = "x,y,z,rock,metal,{each(endings)}\n"
  for first in endings {
    for second in endings {
      text = "{top}0,0,0,skarn,5,{first}\n1,0,0,skarn,5,{second}\n"
      for piece_size in [1, 1000] {
        :cells(deposit) = outcome(text, piece_size) else continue
        expect deposit.cells.count(cell => cell.rock != grid.air)
          == text.lines()[1..].count(line => not line.is_empty())
      }
    }
  }
}

fn rock_names(value: Str) -> List<Text> {
  arranging.arrange(read("{header}0,0,0,{value},5\n")).rock_names
}

test "other characters are kept, and so is padding inside a name" {
  name = each("\u{200b}skarn", "skarn\u{2003}", "skarn\u{b}", "red\u{a0}\u{feff}\t clay")
  expect rock_names("\u{a0}{name}\u{feff} ") == [name]
}

test "a form feed or a quoted CR at the end of a name is dropped too" {
  expect rock_names(each("\u{c}skarn", "\"skarn\r\"", "skarn\u{a0}\u{c}")) == ["skarn"]
}

test "padding is refused outside a value's quotes, and doesn't make a line blank" {
  pad = each(" ", "\t", "\u{a0}", "\u{feff}")
  (row, message) = each(
    ("0,0,0,{pad}\"skarn\",5", "an unquoted cell contains a quote"),
    ("0,0,0,\"skarn\"{pad},5", "there's text after a cell's closing quote"),
    ("{pad}", "expected 5 columns, but found 1"),
  )

  expect complaint("{header}{row}\n", each(1, 1000)) == "line 2: {message}"
}
