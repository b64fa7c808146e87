// These tests run the real main on a simulated machine.
import server/scenarios {
  CommandResult, check_all_or_nothing, check_concurrent, read_file, read_file_bytes, run_command,
  write_file,
}

const pit: Str = embed "../examples/pit.csv"
pub const pack_pit = "pack pit.csv --out pit.ore --cutoff 100"

pub const block_model: Str = embed "../examples/model.csv"
pub const pack_model = "pack model.csv --out model.ore"
pub const model_options = "--cell 10,10,5 --columns XC,YC,ZC,LITH,AU,SG --cutoff 0.5 --order xyz"

// This is for input of either kind.
const pack_cells = "pack cells.csv --out cells.ore"

pub fn with_tool(scene: fn()) {
  scenarios.run(main, autostart: false, files: [("pit.csv", pit)], scene)
}

pub fn with_packed_pit(scene: fn()) {
  with_tool(() => {
    expect run_command(pack_pit).exit_code == 0
    scene()
  })
}

pub fn with_packed_model(scene: fn()) {
  with_tool(() => {
    write_file("model.csv", block_model)
    expect run_command("{pack_model} {model_options} --quiet") == CommandResult {}
    scene()
  })
}

pub fn printed(lines: Str) -> CommandResult { CommandResult { stdout: "{lines}\n" } }

pub fn refused(message: Str) -> CommandResult {
  CommandResult { exit_code: 1, stderr: "orebox: {message}\n" }
}

fn misused(message: Str) -> CommandResult {
  CommandResult { exit_code: 2, stderr: "orebox: {message} (see --help)\n" }
}

// Expects `pack` to refuse these cells, and to leave an earlier output as it was.
pub fn expect_pack_refuses(cells: Str, options: Str, message: Str) {
  with_tool(() => {
    write_file("cells.csv", cells)
    write_file("cells.ore", "earlier")
    expect run_command("{pack_cells} {options}") == refused(message)
    expect read_file("cells.ore") == "earlier"
  })
}

// The figures in the rows of some tables that have this label.
pub fn figures(tables: Str, label: Str) -> List<Text> {
  var found = List<Text>()
  for line in tables.replace(",", "").lines() {
    rest = line.strip_prefix("{label} ") else continue
    for word in rest.words() { found.push(word) }
  }

  found
}

// By hand, the ore's squares fall by 218 + 50 over 7 cells, and the waste's by 8 + 4 over 22.
test "pack compares the orders, and reports what was flattened" with scenarios {
  with_tool(() => {
    expect run_command(pack_pit) == printed("""
      Grid 4 x 2 x 4, cutoff 100, tolerance 25, order xyz

      order  boxes  bytes  flattened
      xyz        6    148      0.17%  kept
      xzy        7    148      0.17%
      yxz        6    148      0.17%
      yzx        6    148      0.17%
      zxy        7    148      0.17%
      zyx        7    148      0.17%
      even       6    148      0.17%

             cells  metal  variance before  variance after  flattened
      ore        7  1,115          4374.49         4336.20      0.88%
      waste     22    243           768.95          768.41      0.07%
      all       29  1,358          5663.25         5653.59      0.17%
      Largest change to a cell: 12
      """)
  })
}

test "pack tries just the order that it's given" with scenarios {
  with_tool(() => {
    output = run_command("{pack_pit} --order zyx").stdout
    expect Order.all.filter(order => output.contains(order.name)) == [:zyx]
  })
}

test "a quiet pack saves the same file, and prints only its refusals" with scenarios {
  with_packed_pit(() => {
    expect run_command("pack pit.csv --out quiet.ore --cutoff 100 --quiet") == CommandResult {}
    expect read_file_bytes("quiet.ore") == read_file_bytes("pit.ore")

    write_file("pit.csv", "x,y,z,rock,metal\n")
    expect run_command("{pack_pit} --quiet") == refused("there are no cells")
  })
}

test "pack refuses bad cells, and leaves the output alone" with scenarios {
  (rows, message) = each(
    ("", "there are no cells"),
    ("1,2,3,skarn,5\n1,2,3,skarn,5\n", "the cell at x 1, y 2, z 3 is given twice"),
    ("1,2,3,,5\n", "line 2: the rock type is blank"),
    (
      "1,2,-3,skarn,120\n2,2,-4,skarn,130\n16384,9999,-3,skarn,110\n",
      "the grid is nearly all air: its 3 cells span x 1 to 16384, y 2 to 9999 and z -4 to -3 "
        + "(look for a stray cell, and check that x, y and z count cells)",
    ),
  )

  expect_pack_refuses("x,y,z,rock,metal\n{rows}", "--cutoff 100", message)
}

test "pack refuses a bad command line, and won't overwrite its input" with scenarios {
  with_tool(() => {
    expect run_command("pack x -o y --cutoff 1") == refused(`"x": no such file or folder`)
    expect run_command("pack pit.csv -o pit.ore").exit_code == 2
    expect run_command("{pack_pit} --tolerance -1").exit_code == 2
    expect run_command("{pack_pit} --order xxy").exit_code == 2
    expect run_command("pack pit.csv -o ./pit.csv --cutoff 1").exit_code == 2
    expect read_file("pit.csv") == pit
  })
}

test "whatever fails, the packed file is the old one or the new one" with scenarios {
  with_packed_pit(() => check_all_or_nothing("{pack_pit} --tolerance 0 --order xyz"))
}

test "a file that's being packed again reads as the old one or the new one" with scenarios {
  other = each("report pit.ore", "{pack_pit} --order even")
  with_packed_pit(() => check_concurrent(other, "{pack_pit} --tolerance 0 --order xyz"))
}

test "bench totals one bench" with scenarios {
  with_packed_pit(() => {
    expect run_command("bench pit.ore 3") == printed("""
      Bench 3, cutoff 100, tolerance 25

      rock    ore cells  ore metal  waste cells  waste metal  all metal
      basalt          0          0            2           24         24
      skarn           4        445            2          195        640

             cells  metal  variance before  variance after  flattened
      ore        4    445            54.69            0.19     99.66%
      waste      4    219          1830.69         1827.69      0.16%
      all        8    664          1740.75         1712.00      1.65%
      Largest change to a cell: 12
      """)
    expect run_command("bench pit.ore 0") == refused("there's no bench 0: the benches are 1 to 4")
    expect run_command("bench pit.ore 5") == refused("there's no bench 5: the benches are 1 to 4")
    expect run_command("bench pit.csv 3") == refused("this isn't a packed ore model")
  })
}

test "report totals every bench" with scenarios {
  with_packed_pit(() => {
    expect run_command("report pit.ore") == printed("""
      Grid 4 x 2 x 4, cutoff 100, tolerance 25, order xyz

      bench  ore cells  ore metal  waste cells  waste metal  all metal  flattened
      1              0          0            8            0          0      0.00%
      2              0          0            8            0          0      0.00%
      3              4        445            4          219        664      1.65%
      4              3        670            2           24        694      0.08%

             cells  metal  variance before  variance after  flattened
      ore        7  1,115          4374.49         4336.20      0.88%
      waste     22    243           768.95          768.41      0.07%
      all       29  1,358          5663.25         5653.59      0.17%
      Largest change to a cell: 12
      """)
  })
}

test "boxes lists each box with its one total" with scenarios {
  with_packed_pit(() => {
    expect run_command("boxes pit.ore") == printed("""
      x,y,z,x_cells,y_cells,z_cells,rock,metal
      1,1,1,4,2,2,basalt,0
      1,1,3,1,2,2,basalt,48
      2,1,3,1,2,1,skarn,195
      3,1,3,2,2,1,skarn,445
      2,1,4,1,2,1,skarn,370
      3,1,4,1,1,1,skarn,300
      """)
  })
}

test "a tolerance of 0 unpacks to the very same cells" with scenarios {
  cells = each(pit, "x,y,z,rock,metal\n2147483647,-2147483648,2147483647,\"grès, \"\"B\"\"\",9\n")
  with_tool(() => {
    write_file("pit.csv", cells)
    expect run_command("{pack_pit} --tolerance 0").exit_code == 0
    expect run_command("unpack pit.ore") == CommandResult { stdout: cells }
  })
}

test "only a block model's benches have elevations" with scenarios {
  with_packed_pit(() => {
    expect run_command("bench pit.ore 3.0") == misused("Z has to be an integer")
    expect run_command("bench pit.ore 2147483648")
      == misused("Z must be from -2147483648 to 2147483647")
    expect run_command("bench missing.ore top")
      == misused("Z: has to be an integer, or a block model's elevation")
  })
}

test "pack refuses bad options before it looks for its input" with scenarios {
  bad_cell = "--cell takes three sizes, above 0 and at most 1000, with up to 4 decimals"
  bad_columns = "--columns takes six distinct names, for x, y, z, rock, grade and density"
  bad_grade = "has to be a number from 0 to 4294967.295, with up to 3 decimals"
  with_tool(() => {
    for cell in ["10,10", "1,1,1,1", "1,1,1,", "0,1,1", "1,-1,1", "1,1,1000.0001", "1,1,1.00001"] {
      expect run_command("{pack_cells} --cutoff 1 --cell {cell}") == misused(bad_cell)
    }

    for names in ["a,b,c,d,e", "a,b,c,d,e,f,g", "a,b,c,d,e,A", "a,b,,d,e,f"] {
      expect run_command("{pack_cells} --cutoff 1 --cell 1,1,1 --columns {names}")
        == misused(bad_columns)
    }

    cases: List<(Str, Text)> = [
      ("--cutoff 1 --columns a,b,c,d,e,f", "--columns needs --cell"),
      ("--cutoff 1 --decimals 3", "--decimals needs --cell"),
      ("--cutoff 0.5", "--cutoff has to be an integer"),
      ("--cutoff 1 --tolerance 4294967296", "--tolerance must be from 0 to 4294967295"),
      ("--cell 1,1,1 --cutoff 1 --decimals 7", "--decimals must be from 0 to 6"),
      ("--cell 1,1,1 --cutoff 0.0005", "--cutoff {bad_grade}"),
      ("--cell 1,1,1 --cutoff -1", "--cutoff {bad_grade}"),
      ("--cell 1,1,1 --cutoff 1 --tolerance 4294967.296", "--tolerance {bad_grade}"),
    ]

    for (options, message) in cases {
      expect run_command("{pack_cells} {options}") == misused(message)
    }
  })
}
