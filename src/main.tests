// These tests run the real main on a simulated machine.
import server/scenarios {
  CommandResult, check_all_or_nothing, check_concurrent, read_file, read_file_bytes, run_command,
  write_file,
}

const pit: Str = embed "../examples/pit.csv"
pub const pack_pit = "pack pit.csv --out pit.ore --cutoff 100"

pub const block_model: Str = embed "../examples/model.csv"
pub const pack_model = "pack model.csv --out model.ore"
pub const model_options = "--cell 10,10,5 --columns XC,YC,ZC,LITH,AU,SG --cutoff 0.5 --order xyz"

// This is for input of either kind.
const pack_cells = "pack cells.csv --out cells.ore"

pub fn with_tool(scene: fn()) {
  scenarios.run(main, autostart: false, files: [("pit.csv", pit)], scene)
}

pub fn with_packed_pit(scene: fn()) {
  with_tool(() => {
    expect run_command(pack_pit).exit_code == 0
    scene()
  })
}

pub fn with_packed_model(scene: fn()) {
  with_tool(() => {
    write_file("model.csv", block_model)
    expect run_command("{pack_model} {model_options} --quiet") == CommandResult {}
    scene()
  })
}

pub fn printed(lines: Str) -> CommandResult { CommandResult { stdout: "{lines}\n" } }

pub fn refused(message: Str) -> CommandResult {
  CommandResult { exit_code: 1, stderr: "orebox: {message}\n" }
}

fn misused(message: Str) -> CommandResult {
  CommandResult { exit_code: 2, stderr: "orebox: {message} (see --help)\n" }
}

// Expects `pack` to refuse these cells, and to leave an earlier output as it was.
pub fn expect_pack_refuses(cells: Str, options: Str, message: Str) {
  with_tool(() => {
    write_file("cells.csv", cells)
    write_file("cells.ore", "earlier")
    expect run_command("{pack_cells} {options}") == refused(message)
    expect read_file("cells.ore") == "earlier"
  })
}

// The figures in the rows of some tables that have this label.
pub fn figures(tables: Str, label: Str) -> List<Text> {
  var found = List<Text>()
  for line in tables.replace(",", "").lines() {
    rest = line.strip_prefix("{label} ") else continue
    for word in rest.words() { found.push(word) }
  }

  found
}

// By hand, the ore's squares fall by 218 + 50 over 7 cells, and the waste's by 8 + 4 over 22.
test "pack compares the orders, and reports what was flattened" with scenarios {
  with_tool(() => {
    expect run_command(pack_pit) == printed("""
      Grid 4 x 2 x 4, cutoff 100, tolerance 25, order xyz

      order  boxes  bytes  flattened
      xyz        6    148      0.17%  kept
      xzy        7    148      0.17%
      yxz        6    148      0.17%
      yzx        6    148      0.17%
      zxy        7    148      0.17%
      zyx        7    148      0.17%
      even       6    148      0.17%

             cells  metal  variance before  variance after  flattened
      ore        7  1,115          4374.49         4336.20      0.88%
      waste     22    243           768.95          768.41      0.07%
      all       29  1,358          5663.25         5653.59      0.17%
      Largest change to a cell: 12
      """)
  })
}

test "pack tries just the order that it's given" with scenarios {
  with_tool(() => {
    output = run_command("{pack_pit} --order zyx").stdout
    expect Order.all.filter(order => output.contains(order.name)) == [:zyx]
  })
}

test "a quiet pack saves the same file, and prints only its refusals" with scenarios {
  with_packed_pit(() => {
    expect run_command("pack pit.csv --out quiet.ore --cutoff 100 --quiet") == CommandResult {}
    expect read_file_bytes("quiet.ore") == read_file_bytes("pit.ore")

    write_file("pit.csv", "x,y,z,rock,metal\n")
    expect run_command("{pack_pit} --quiet") == refused("there are no cells")
  })
}

test "pack refuses bad cells, and leaves the output alone" with scenarios {
  (rows, message) = each(
    ("", "there are no cells"),
    ("1,2,3,skarn,5\n1,2,3,skarn,5\n", "the cell at x 1, y 2, z 3 is given twice"),
    ("1,2,3,,5\n", "line 2: the rock type is blank"),
    (
      "1,2,-3,skarn,120\n2,2,-4,skarn,130\n16384,9999,-3,skarn,110\n",
      "the grid is nearly all air: its 3 cells span x 1 to 16384, y 2 to 9999 and z -4 to -3 "
        + "(look for a stray cell, and check that x, y and z count cells)",
    ),
  )

  expect_pack_refuses("x,y,z,rock,metal\n{rows}", "--cutoff 100", message)
}

test "pack refuses a bad command line, and won't overwrite its input" with scenarios {
  with_tool(() => {
    expect run_command("pack x -o y --cutoff 1") == refused(`"x": no such file or folder`)
    expect run_command("pack pit.csv -o pit.ore").exit_code == 2
    expect run_command("{pack_pit} --tolerance -1").exit_code == 2
    expect run_command("{pack_pit} --order xxy").exit_code == 2
    expect run_command("pack pit.csv -o ./pit.csv --cutoff 1").exit_code == 2
    expect read_file("pit.csv") == pit
  })
}

test "whatever fails, the packed file is the old one or the new one" with scenarios {
  with_packed_pit(() => check_all_or_nothing("{pack_pit} --tolerance 0 --order xyz"))
}

test "a file that's being packed again reads as the old one or the new one" with scenarios {
  other = each("report pit.ore", "{pack_pit} --order even")
  with_packed_pit(() => check_concurrent(other, "{pack_pit} --tolerance 0 --order xyz"))
}

test "bench totals one bench" with scenarios {
  with_packed_pit(() => {
    expect run_command("bench pit.ore 3") == printed("""
      Bench 3, cutoff 100, tolerance 25

      rock    ore cells  ore metal  waste cells  waste metal  all metal
      basalt          0          0            2           24         24
      skarn           4        445            2          195        640

             cells  metal  variance before  variance after  flattened
      ore        4    445            54.69            0.19     99.66%
      waste      4    219          1830.69         1827.69      0.16%
      all        8    664          1740.75         1712.00      1.65%
      Largest change to a cell: 12
      """)
    expect run_command("bench pit.ore 0") == refused("there's no bench 0: the benches are 1 to 4")
    expect run_command("bench pit.ore 5") == refused("there's no bench 5: the benches are 1 to 4")
    expect run_command("bench pit.csv 3") == refused("this isn't a packed ore model")
  })
}

test "report totals every bench" with scenarios {
  with_packed_pit(() => {
    expect run_command("report pit.ore") == printed("""
      Grid 4 x 2 x 4, cutoff 100, tolerance 25, order xyz

      bench  ore cells  ore metal  waste cells  waste metal  all metal  flattened
      1              0          0            8            0          0      0.00%
      2              0          0            8            0          0      0.00%
      3              4        445            4          219        664      1.65%
      4              3        670            2           24        694      0.08%

             cells  metal  variance before  variance after  flattened
      ore        7  1,115          4374.49         4336.20      0.88%
      waste     22    243           768.95          768.41      0.07%
      all       29  1,358          5663.25         5653.59      0.17%
      Largest change to a cell: 12
      """)
  })
}

test "boxes lists each box with its one total" with scenarios {
  with_packed_pit(() => {
    expect run_command("boxes pit.ore") == printed("""
      x,y,z,x_cells,y_cells,z_cells,rock,metal
      1,1,1,4,2,2,basalt,0
      1,1,3,1,2,2,basalt,48
      2,1,3,1,2,1,skarn,195
      3,1,3,2,2,1,skarn,445
      2,1,4,1,2,1,skarn,370
      3,1,4,1,1,1,skarn,300
      """)
  })
}

test "a tolerance of 0 unpacks to the very same cells" with scenarios {
  cells = each(pit, "x,y,z,rock,metal\n2147483647,-2147483648,2147483647,\"grès, \"\"B\"\"\",9\n")
  with_tool(() => {
    write_file("pit.csv", cells)
    expect run_command("{pack_pit} --tolerance 0").exit_code == 0
    expect run_command("unpack pit.ore") == CommandResult { stdout: cells }
  })
}

test "a block model's bench is found by any elevation in it" with scenarios {
  elevation = each("345", "347.5", "349.9", "349.9999999999999999999999")
  with_packed_model(() => {
    expect run_command("bench model.ore {elevation}") == printed("""
      Bench 345, cutoff 0.500, tolerance 0.125

      rock   ore tonnes  ore grade  ore metal  waste tonnes  unestimated tonnes  all metal
      oxide       1,100      0.500        550             0                   0        550
      skarn       3,100      1.251      3,877         4,650               3,100      5,194

                   cells  tonnes  grade  metal  flattened
      ore              3   4,200  1.054  4,427      1.34%
      waste            3   4,650  0.283  1,318      1.03%
      estimated        6   8,850  0.649  5,744      0.50%
      unestimated      2   3,100      -      -          -
      Largest change to a grade: 0.051
      """)
  })
}

test "an elevation outside a block model is refused, with its benches" with scenarios {
  with_packed_model(() => {
    expect run_command("bench model.ore 350.00").stdout.starts_with("Bench 350, ")
    for elevation in ["355", "344.999999", "0", "-99999999999999999999999"] {
      expect run_command("bench model.ore {elevation}")
        == refused("there's no bench {elevation}: the benches are 345 to 350")
    }
  })
}

test "only a block model's benches have elevations" with scenarios {
  with_packed_pit(() => {
    expect run_command("bench pit.ore 3.0") == misused("Z has to be an integer")
    expect run_command("bench pit.ore 2147483648")
      == misused("Z must be from -2147483648 to 2147483647")
    expect run_command("bench missing.ore top")
      == misused("Z: has to be an integer, or a block model's elevation")
  })
}

test "a block model's report is in tonnes and grade" with scenarios {
  with_packed_model(() => {
    expect run_command("report model.ore") == printed("""
      Grid 4 x 2 x 2, cutoff 0.500, tolerance 0.125, order xyz

      bench  ore tonnes  ore grade  ore metal  waste tonnes  unestimated tonnes  all metal  flattened
      345         4,200      1.054      4,427         4,650               3,100      5,744      0.50%
      350         2,200      0.585      1,287         1,100               3,100      1,836     33.19%

                   cells  tonnes  grade  metal  flattened
      ore              5   6,400  0.893  5,714      1.28%
      waste            4   5,750  0.325  1,866      0.80%
      estimated        9  12,150  0.624  7,580      0.68%
      unestimated      4   6,200      -      -          -
      Largest change to a grade: 0.051
      """)
  })
}

test "a block model's orders come between its report's heading and closing table" with scenarios {
  with_packed_model(() => {
    report = run_command("report model.ore").stdout
    parts = report.split_text("\n\n").list()
    size = read_file_bytes("model.ore")?.size else panic("it was just saved")
    orders = "order  boxes  bytes  flattened\nxyz        7    {size}      0.68%  kept"
    expect run_command("{pack_model} {model_options}").stdout
      == "{parts[0]}\n\n{orders}\n\n{parts[2]}Highest grade: 1.301\n"
  })
}

test "a block model's boxes are in meters, tonnes and grade" with scenarios {
  with_packed_model(() => {
    expect run_command("boxes model.ore") == printed("""
      x,y,z,x_size,y_size,z_size,rock,tonnes,grade,metal
      451205,7012410,347.5,10,20,5,skarn,3100,0.425,1317.5
      451220,7012405,347.5,20,10,5,skarn,3100,1.251,3876.55
      451235,7012410,350,10,20,10,skarn,6200,,
      451215,7012415,347.5,10,10,5,oxide,1100,0.500,550
      451225,7012415,347.5,10,10,5,skarn,1550,0.000,0
      451210,7012405,352.5,20,10,5,oxide,2200,0.585,1287
      451225,7012405,352.5,10,10,5,oxide,1100,0.499,548.9
      """)
  })
}

test "the boxes of 2,000 cells of 1 m add up to their 5,000 tonnes" with scenarios {
  rows = List.filled_by(2000, i => "{i % 50},{i / 50},0,skarn,{i},2.5\n").join("")
  options = "--cell 1,1,1 --cutoff 1 --tolerance 0 --order xyz"
  with_tool(() => {
    write_file("model.csv", "x,y,z,rock,grade,density\n{rows}")
    expect run_command("{pack_model} {options}").exit_code == 0
    listing = run_command("boxes model.ore").stdout
    expect listing.count(",skarn,") == 2000 and listing.count(",skarn,2.5,") == 2000
  })
}

test "a box's tonnes and metal are exact at the limits of size and grade" with scenarios {
  (size, decimals, grade, density, tonnes, metal) = each(
    ("0.0001", 6, "0.000001", "0.0001", "0.0000000000000001", "0.0000000000000000000001"),
    ("1000", 0, "4294967295", "30", "30000000000", "128849018850000000000"),
    (
      "999.9999",
      0,
      "4294967295",
      "29.9999",
      "29999891000.0308999969700001",
      "128848550698697559476.4017495256467295",
    ),
    (
      "999.9999",
      6,
      "4294.967295",
      "29.9999",
      "29999891000.0308999969700001",
      "128848550698697.5594764017495256467295",
    ),
  )

  sizes = "{size},{size},{size}"
  options = "--cell {sizes} --decimals {decimals} --cutoff 1"
  with_tool(() => {
    write_file("model.csv", "x,y,z,rock,grade,density\n0,0,0,skarn,{grade},{density}\n")
    expect run_command("{pack_model} {options}").exit_code == 0
    expect run_command("boxes model.ore").stdout.lines()[1..]
      == ["0,0,0,{sizes},skarn,{tonnes},{grade},{metal}"]
  })
}

test "a block model unpacks to centroids, grades and densities" with scenarios {
  with_packed_model(() => {
    expect run_command("unpack model.ore") == printed("""
      x,y,z,rock,grade,density
      451205,7012405,347.5,skarn,0.425,3.1
      451215,7012405,347.5,skarn,1.251,3.1
      451225,7012405,347.5,skarn,1.250,3.1
      451235,7012405,347.5,skarn,,3.1
      451205,7012415,347.5,skarn,0.425,3.1
      451215,7012415,347.5,oxide,0.500,2.2
      451225,7012415,347.5,skarn,0.000,3.1
      451235,7012415,347.5,skarn,,3.1
      451205,7012405,352.5,oxide,0.585,2.2
      451215,7012405,352.5,oxide,0.585,2.2
      451225,7012405,352.5,oxide,0.499,2.2
      451235,7012405,352.5,skarn,,3.1
      451235,7012415,352.5,skarn,,3.1
      """)
  })
}

test "pack refuses a block model's first bad row, and leaves the output alone" with scenarios {
  (options, rows, message): (Str, Text, Text) = each(
    (
      "--cell 6.25,6.25,2.5 --decimals 4 --cutoff 0.3",
      "3.125,3.125,-1.25,skarn,0.3125,3.1\n-3.125,3.125,-3.75,skarn,0.2,3.1\n"
        + "7.8125,3.125,-1.25,skarn,0.4,3.1\n",
      "line 4: the cell at x 7.8125 is off the grid: "
        + "it isn't a whole number of 6.25 m cells from the first row's 3.125",
    ),
    (
      "--cell 10,10,5 --cutoff 0.5",
      "5,5,2.5,skarn,0.6,3.1\n15,5,2.5,oxide,0.6,2.2\n25,5,2.5,skarn,0.7,3.100\n"
        + "35,5,2.5,skarn,-99,3.05\n45,5,2.5,skarn,0.7001,3.1\n",
      "line 5: the density is 3.05, but the first row of skarn has 3.1",
    ),
  )

  expect_pack_refuses("x,y,z,rock,grade,density\n{rows}", options, message)
}

// Its 9999 means "not estimated".
const marked_model = """
  x,y,z,rock,grade,density
  5,5,347.5,skarn,0.2,3.1
  15,5,347.5,skarn,-99,3.1
  5,25,347.5,skarn,9999,3.1
  15,25,347.5,skarn,9998.9,3.1
  5,55,347.5,oxide,0.6,2.2
  """

test "pack ends with the highest grade before flattening, so a positive mark shows" with scenarios {
  with_tool(() => {
    write_file("model.csv", marked_model)
    expect run_command("{pack_model} --cell 10,10,5 --cutoff 0.5 --order xyz") == printed("""
      Grid 2 x 6 x 1, cutoff 0.500, tolerance 0.125, order xyz

      order  boxes  bytes  flattened
      xyz        4    202     <0.01%  kept

                   cells  tonnes     grade       metal  flattened
      ore              3   4,200  7380.335  30,997,405     <0.01%
      waste            1   1,550     0.200         310      0.00%
      estimated        4   5,750  5390.907  30,997,715     <0.01%
      unestimated      1   1,550         -           -          -
      Largest change to a grade: 0.050
      Highest grade: 9999.000
      """)
  })
}

test "a block model with no estimates has no highest grade" with scenarios {
  rows = "5,5,347.5,skarn,-99,3.1\n15,5,347.5,skarn,,3.1\n"
  with_tool(() => {
    write_file("model.csv", "x,y,z,rock,grade,density\n{rows}")
    expect run_command("{pack_model} --cell 10,10,5 --cutoff 0.5 --order xyz") == printed("""
      Grid 2 x 1 x 1, cutoff 0.500, tolerance 0.125, order xyz

      order  boxes  bytes  flattened
      xyz        1    174          -  kept

                   cells  tonnes  grade  metal  flattened
      ore              0       0      -      0          -
      waste            0       0      -      0          -
      estimated        0       0      -      0          -
      unestimated      2   3,100      -      -          -
      Largest change to a grade: 0.000
      Highest grade: -
      """)
  })
}

// With only a few digits, a grade is often merged with others. A digit of -1 is unestimated.
type Digit = Int where -1 <= it <= 3
type FewDigits = List<Digit> where 1 <= it.size <= 6

test "no cell's grade is above the highest that pack prints, and one has it" (
  digits: FewDigits,
  is_rich: Bool,
  lumps_waste: Bool,
) with scenarios {
  grades = digits.filter(digit => digit >= 0)
  stem = if is_rich { "42949672.9" } else { "0.0" }

  // The cells go in pairs, with air around them.
  var cells = "x,y,z,rock,grade,density\n"
  for i, digit in digits {
    grade = if digit < 0 { "-99" } else { "{stem}{digit}" }
    cells.add("{i},{i / 2},{i / 4},skarn,{grade},3\n")
  }

  options = "--cell 1,1,1 --decimals 2 --cutoff 1{if lumps_waste { " --lump-waste" } else { "" }}"
  with_tool(() => {
    write_file("model.csv", cells)
    highest = grades.max().map(digit => "{stem}{digit}") else "-"
    expect run_command("{pack_model} {options}").stdout.lines().last() == "Highest grade: {highest}"
  })
}

test "pack refuses a --cell that's too small, and leaves the output alone" with scenarios {
  stacked = """
    x,y,z,rock,grade,density
    5,5,347.5,skarn,1,3
    15,5,347.5,skarn,1,3
    5,5,362.5,skarn,1,3
    5,5,355,skarn,1,3
    """

  (cells, options, spacing) = each(
    (block_model, "--cell 5,5,5 --columns XC,YC,ZC,LITH,AU,SG", "every 10 m along x"),
    (marked_model, "--cell 10,5,5 --quiet", "every 10 m along y"),
    (stacked, "--cell 10,10,2.5", "every 7.5 m along z"),
  )

  message = "--cell looks too small: the cells lie only {spacing}"
  expect_pack_refuses(cells, "--cutoff 0.5 {options}", message)
}

test "pack refuses bad options before it looks for its input" with scenarios {
  bad_cell = "--cell takes three sizes, above 0 and at most 1000, with up to 4 decimals"
  bad_columns = "--columns takes six distinct names, for x, y, z, rock, grade and density"
  bad_grade = "has to be a number from 0 to 4294967.295, with up to 3 decimals"
  with_tool(() => {
    for cell in ["10,10", "1,1,1,1", "1,1,1,", "0,1,1", "1,-1,1", "1,1,1000.0001", "1,1,1.00001"] {
      expect run_command("{pack_cells} --cutoff 1 --cell {cell}") == misused(bad_cell)
    }

    for names in ["a,b,c,d,e", "a,b,c,d,e,f,g", "a,b,c,d,e,A", "a,b,,d,e,f"] {
      expect run_command("{pack_cells} --cutoff 1 --cell 1,1,1 --columns {names}")
        == misused(bad_columns)
    }

    cases: List<(Str, Text)> = [
      ("--cutoff 1 --columns a,b,c,d,e,f", "--columns needs --cell"),
      ("--cutoff 1 --decimals 3", "--decimals needs --cell"),
      ("--cutoff 0.5", "--cutoff has to be an integer"),
      ("--cutoff 1 --tolerance 4294967296", "--tolerance must be from 0 to 4294967295"),
      ("--cell 1,1,1 --cutoff 1 --decimals 7", "--decimals must be from 0 to 6"),
      ("--cell 1,1,1 --cutoff 0.0005", "--cutoff {bad_grade}"),
      ("--cell 1,1,1 --cutoff -1", "--cutoff {bad_grade}"),
      ("--cell 1,1,1 --cutoff 1 --tolerance 4294967.296", "--tolerance {bad_grade}"),
    ]

    for (options, message) in cases {
      expect run_command("{pack_cells} {options}") == misused(message)
    }
  })
}
