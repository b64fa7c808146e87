import ./grid { Shape }

const header = "x,y,z,rock,grade,density\n"

const usual = Format {
  cell_sizes: [100_000, 100_000, 50_000],
  column_names: ["x", "y", "z", "rock", "grade", "density"],
  decimals: 3,
}

test "the same blocks can be written in many ways, and any row can come first" {
  renamed = Format { ..usual, column_names: ["XC", "yc", "x", "Lith", "Au g/t", "SG"] }
  (top, format) = each((header, usual), ("\u{feff}xc, YC ,X,LITH,\"AU G/T\",sg\r\n\r\n", renamed))
  rows = each(
    "-5,5,2.5,skarn,0.45,3.1\n5,5,2.5,skarn,,3.1\n25,5,2.5,oxide,0,2\n",
    "25.000000,5,2.5,oxide,-0.0,2.\n\n+5,5,2.50,skarn,-1,3.1\n-5,5,2.5, skarn ,.4500,3.100000",
    "5,5,2.5,skarn,-99.99999,3.1\n25,5,2.5,oxide,0,2\n-5,5,2.5,skarn,0.45,3.1\n",
  )

  expect read("{top}{rows}", format, each(1, 30, 1000)).arrange() == Grid {
    origin: Position { x: 0, y: 0, z: 0 },
    shape: Shape { width: 4, depth: 1, height: 1 },
    rock_names: ["oxide", "skarn"],
    cells: [
      Cell { rock: 2, grade: 450 },
      Cell { rock: 2, is_estimated: false },
      Cell {},
      Cell { rock: 1 },
    ],
    survey: Survey {
      axes: Axes {
        x: Axis { start: -50_000, cell_size: 100_000 },
        y: Axis { start: 50_000, cell_size: 100_000 },
        z: Axis { start: 25_000, cell_size: 50_000 },
      },
      decimals: 3,
      densities: [20_000, 31_000],
    },
  }
}

fn complaint(rows: Str, format: Format = usual, piece_size: Size = 1000) -> Text {
  _ = read("{header}{rows}", format, piece_size).arrange() catch e { return "{e}" }
  "none"
}

test "a bad row is named by its line and its fault, even if it's the first" {
  range = "has to be a number within 100,000,000 meters of zero, with up to 4 decimals"
  grade = "the grade has to be a number from 0 to 4294967.295, with up to 3 decimals "
    + "(if unestimated: blank, or -1 or lower)"
  density = "the density has to be a number above 0 and at most 30, with up to 4 decimals"
  (row, message): (Str, Text) = each(
    ("5,5,2.5,skarn,1", "expected 6 columns, but found 5"),
    ("100000005,5,2.5,skarn,1,3", "the x {range}"),
    ("5,-100000000.0001,2.5,skarn,1,3", "the y {range}"),
    ("5,5,2.50001,skarn,1,3", "the z {range}"),
    ("5,5,,skarn,1,3", "the z {range}"),
    ("5,5,2.5,,1,3", "the rock type is blank"),
    ("5,5,2.5,skarn,0.7001,3", grade),
    ("5,5,2.5,skarn,-0.999,3", grade),
    ("5,5,2.5,skarn,-0.0001,3", grade),
    ("5,5,2.5,skarn,4294967.296,3", grade),
    ("5,5,2.5,skarn,-,3", grade),
    ("5,5,2.5,skarn,1.5E-03,3", grade),
    ("5,5,2.5,skarn,-1.0E+30,3", grade),
    ("5,5,2.5,skarn,,", density),
    ("5,5,2.5,skarn,1,0", density),
    ("5,5,2.5,skarn,1,30.0001", density),
    ("5,5,2.5,skarn,1,2.70001", density),
    ("5,5,2.5,\",1,3", "a quote isn't closed"),
  )

  rows = "{each("", "15,5,2.5,oxide,1,2")}\n\n{row}\nnor is this a cell\n"
  expect complaint(rows, piece_size: each(1, 20, 1000)) == "line 4: {message}"
}

test "each limit is itself allowed" {
  expect complaint("100000000,-100000000,0.0001,skarn,4294967.295,{each("30", "0.0001")}") == "none"
}

test "a centroid that's off the first row's grid is refused, in any piece" {
  expect complaint("5,5,2.5,skarn,1,3\n5,5,-2.4999,skarn,1,3\n", piece_size: each(1, 1000))
    == "line 3: the cell at z -2.4999 is off the grid: "
      + "it isn't a whole number of 5 m cells from the first row's 2.5"
}

data DrawnRow { is_skarn: Bool, density: Int where 0 <= it <= 2 }
type FewRows = List<DrawnRow> where 1 <= it.size <= 7

test "the first bad density is named, wherever the text is cut" (drawn: FewRows) {
  var rows = "", faults = List<Text>()
  for i, row in drawn {
    rock = if row.is_skarn { "skarn" } else { "oxide" }
    rows.add("{10 * i},0,0,{rock},-99,{row.density}\n")
    first = drawn.filter(other => other.is_skarn == row.is_skarn)[0].density
    if row.density == 0 {
      faults.push(
        "line {i + 2}: the density has to be a number above 0 and at most 30, with up to 4 decimals"
      )
    } else if row.density != first {
      faults.push(
        "line {i + 2}: the density is {row.density}, but the first row of {rock} has {first}"
      )
    }
  }

  for piece_size in 1..=header.size + rows.size {
    expect complaint(rows, usual, piece_size) == (faults.first() else "none")
  }
}

test "faults of the whole grid are given in meters" {
  (first, hint) = ("5,5,-2.5,skarn,1,3\n", "(look for a stray cell, and check --cell)")
  expect complaint("\n") == "there are no cells"
  expect complaint("15,5,2.5,skarn,,3\n{first}{first}")
    == "the cell at x 5, y 5, z -2.5 is given twice"
  expect complaint("{first}-99995,99995,2.5,skarn,1,3")
    == "the grid is nearly all air: "
      + "its 2 cells span x -99995 to 5, y 5 to 99995 and z -2.5 to 2.5 {hint}"

  far = "{first}10485765,5,-2.5,skarn,1,3"
  expect complaint(far)
    == "the cells span 1048577 x 1 x 1 places, "
      + "and the limit is 1048576 on a side and 1073741824 in all {hint}"
  expect complaint(far, Format { ..usual, cell_sizes: [1, 1, 1] })
    == "line 3: "
      + "the cells span too many places, from x 5 to 10485765, and the limit is 1048576 on a side"
}

// A size of 6 m can be cut into as many as six parts.
type Parts = Int where 1 <= it <= 6
type CellNumber = Int where -3 <= it <= 3
type Place = [CellNumber; 3]
type FewPlaces = List<Place> where 1 <= it.size <= 6

// Reads an export whose cells are 6 m cubes, with a --cell that's one part of that along each axis.
fn complaint_about_cubes(places: [Place], parts: [Parts; 3], piece_size: Size) -> Text {
  rows = Set.of(places.map(at => "{6 * at[0] + 1},{6 * at[1] - 2},{6 * at[2]},skarn,1,3\n"))
  format = Format { ..usual, cell_sizes: [60_000 / parts[0], 60_000 / parts[1], 60_000 / parts[2]] }
  complaint(rows.keys().join(""), format, piece_size)
}

test "a --cell that divides the true size passes only along an axis with one place" (
  places: FewPlaces,
  parts: [Parts; 3],
) {
  for axis, count in parts {
    if count > 1 and places.any(place => place[axis] != places[0][axis]) {
      expect complaint_about_cubes(places, parts, 1000).starts_with("--cell looks too small")
    }
  }
}

// Rule 10 in NOTES.md, by trying every step on every pair of cells.
fn plain_complaint(places: [Place], parts: [Parts; 3]) -> Text {
  for axis, name in ["x", "y", "z"] {
    numbers = places.map(place => place[axis] * parts[axis])
    distances = numbers.flat_map(from => numbers.map(to => to - from))
    for step in reverse 2..=(distances.max() else 0) {
      if distances.all(distance => distance % step == 0) {
        spacing = 6 * step / parts[axis]
        return "--cell looks too small: the cells lie only every {spacing} m along {name}"
      }
    }
  }

  "none"
}

test "the first axis whose cells share a step is named with its largest, and others pass" (
  places: FewPlaces,
  drawn: [Parts; 3],
) {
  for parts in [[1, 1, 1], [1, 1, drawn[2]], [1, drawn[1], drawn[2]], drawn] {
    for piece_size in [1, 50, 1000] {
      expect complaint_about_cubes(places, parts, piece_size) == plain_complaint(places, parts)
    }
  }
}

test "places 0, 2 and 6 are refused, even for a repeat, but not ahead of a bad line" {
  rows = "0,0,0,skarn,1,3\n20,0,0,skarn,,3\n"
  expect complaint("{rows}50,0,0,skarn,1,3") == "none"
  expect complaint("{rows}60,0,0,skarn,1,3\n{each("", rows)}")
    == "--cell looks too small: the cells lie only every 20 m along x"
  expect complaint("{rows}60,0,0,,1,3") == "line 4: the rock type is blank"
}
