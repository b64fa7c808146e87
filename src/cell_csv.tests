import ./grid { Cell, Grid, Shape }

const header = "x,y,z,rock,metal\n"

test "the same cells can be written in many ways" {
  text = each(
    "{header}1,5,-2,skarn,70\n3,5,-2,red clay,4294967295\n",
    "{header}3,5,-2,red clay,4294967295\n\n1,5,-2,skarn,70",
    "\u{feff}X, Y, Z, Rock, Metal\r\n 1, 5, -2, skarn , 70\r\n+3,05,-2,red clay,4294967295\r\n",
    "metal,note,rock,z,y,x\n70,\"a,\nb\",\"skarn\",-2,5,1\n4294967295,,red clay,-2,5,3\n",
  )

  expect batches.arrange(read(text, each(1, 30, 1000))) == Grid {
    origin: Position { x: 1, y: 5, z: -2 },
    shape: Shape { width: 3, depth: 1, height: 1 },
    rock_names: ["red clay", "skarn"],
    cells: [Cell { rock: 2, metal: 70 }, Cell {}, Cell { rock: 1, metal: 4_294_967_295 }],
  }
}

test "exports that were joined together have one skarn, though each began with a byte-order mark" {
  text = "\u{feff}rock,x,y,z,metal\nskarn,0,0,0,5\n\u{feff}skarn,0,0,1,5\n"
  expect batches.arrange(read(text, each(1, 1000))).rock_names == ["skarn"]
}

fn complaint(input: [u8], piece_size: Size = 1000) -> Text {
  _ = read(input, piece_size) catch e { return "{e}" }
  "none"
}

test complaint {
  ""                     => "line 1: the header has no column called x"
  "x,y,z,rock,grade\n"   => "line 1: the header has no column called metal"
  "x,y,z,Z,rock,metal\n" => "line 1: the header has more than one column called z"
}

const bad_metal = "metal has to be a whole number of units, from 0 to 4294967295"

test "the first bad row is named by its line, whichever piece it's in" {
  (row, message) = each(
    ("1,1,1,skarn", "expected 5 columns, but found 4"),
    ("1,1,1,skarn,5,", "expected 5 columns, but found 6"),
    ("1,1,1, ,5", "the rock type is blank"),
    ("1,1,1,skarn,", bad_metal),
    ("1,1,1,skarn,-99", bad_metal),
    ("1,1,1,skarn,0.5", bad_metal),
    ("1,1,1,skarn,4294967296", bad_metal),
    ("1,1,1,skarn,18446744073709551617", bad_metal),
    ("2.5,1,1,skarn,5", "column x has to be a whole number of cells that fits in 32 bits"),
    ("1,1,2147483648,skarn,5", "column z has to be a whole number of cells that fits in 32 bits"),
    ("1,1,1,\"skarn,5", "a quote isn't closed"),
  )

  text = "{header}0,0,0,skarn,5\n\n{row}\nnor is this a cell\n"
  expect complaint(text, each(1, 20, 1000)) == "line 4: {message}"
}

test "text that isn't UTF-8 is refused" {
  input = concat(["{header}0,0,0,skarn,5\n1,0,0,gr", [0xe8], "s,5\n"])
  expect complaint(input, each(1, 1000)) == "line 3: the text isn't UTF-8"
}

// Lines that a reader might treat differently at the start of its text.
type Start = plain | marked | marked_twice | spaced
type Rest = blank | crlf_blank | row | crlf_row | quoted_row | two_line_row | short_row
data DrawnLine { start: Start, rest: Rest }

fn DrawnLine.text(self, x: Int) -> Text {
  start = match @start {
    :plain => ""
    :marked => "\u{feff}"
    :marked_twice => "\u{feff}\u{feff}"
    :spaced => " "
  }

  match @rest {
    :blank => "{start}\n"
    :crlf_blank => "{start}\r\n"
    :row => "{start}skarn,{x},0,0,5\n"
    :crlf_row => "{start}skarn,{x},0,0,6\r\n"
    :quoted_row => "{start}\"skarn\",{x},0,0,7\n"
    :two_line_row => "{start}\"red\nclay\",{x},0,0,8\n"
    :short_row => "{start}skarn,{x}\n"
  }
}

type FewLines = List<DrawnLine> where it.size <= 6
type Outcome = cells(Grid) | refused(Text)

fn outcome(text: Str, piece_size: Size) -> Outcome {
  :cells(batches.arrange(read(text, piece_size)) catch e { return :refused("{e}") })
}

test "where the text is cut into pieces changes neither the cells nor the complaint" (
  lines: FewLines,
) {
  var text = each("", "\u{feff}", "\n", "\u{feff}\r\n\n") + "rock,x,y,z,metal\n"
  for x, line in lines { text.add(line.text(x)) }

  whole = outcome(text, text.size + 1)
  for piece_size in 1..=text.size { expect outcome(text, piece_size) == whole }
  if whole is :cells(deposit) { expect deposit.rock_names.all(name => name.is_ascii()) }
}
