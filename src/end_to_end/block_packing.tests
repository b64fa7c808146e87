// What `pack` prints for a block model, and which block models it refuses.
import server/scenarios { read_file_bytes, run_command, write_file }
import ../main {
  block_model, expect_pack_refuses, model_options, pack_model, printed, with_packed_model,
  with_tool,
}

test "a block model's orders come between its report's heading and closing table" with scenarios {
  with_packed_model(() => {
    report = run_command("report model.ore").stdout
    parts = report.split_text("\n\n").list()
    size = read_file_bytes("model.ore")?.size else panic("it was just saved")
    orders = "order  boxes  bytes  flattened\nxyz        7    {size}      0.68%  kept"
    expect run_command("{pack_model} {model_options}").stdout
      == "{parts[0]}\n\n{orders}\n\n{parts[2]}Highest grade: 1.301\n"
  })
}

// Its 9999 means "not estimated".
const marked_model = """
  x,y,z,rock,grade,density
  5,5,347.5,skarn,0.2,3.1
  15,5,347.5,skarn,-99,3.1
  5,25,347.5,skarn,9999,3.1
  15,25,347.5,skarn,9998.9,3.1
  5,55,347.5,oxide,0.6,2.2
  """

test "pack ends with the highest grade before flattening, so a positive mark shows" with scenarios {
  with_tool(() => {
    write_file("model.csv", marked_model)
    expect run_command("{pack_model} --cell 10,10,5 --cutoff 0.5 --order xyz") == printed("""
      Grid 2 x 6 x 1, cutoff 0.500, tolerance 0.125, order xyz

      order  boxes  bytes  flattened
      xyz        4    202     <0.01%  kept

                   cells  tonnes     grade       metal  flattened
      ore              3   4,200  7380.335  30,997,405     <0.01%
      waste            1   1,550     0.200         310      0.00%
      estimated        4   5,750  5390.907  30,997,715     <0.01%
      unestimated      1   1,550         -           -          -
      Largest change to a grade: 0.050
      Highest grade: 9999.000
      """)
  })
}

test "a block model with no estimates has no highest grade" with scenarios {
  rows = "5,5,347.5,skarn,-99,3.1\n15,5,347.5,skarn,,3.1\n"
  with_tool(() => {
    write_file("model.csv", "x,y,z,rock,grade,density\n{rows}")
    expect run_command("{pack_model} --cell 10,10,5 --cutoff 0.5 --order xyz") == printed("""
      Grid 2 x 1 x 1, cutoff 0.500, tolerance 0.125, order xyz

      order  boxes  bytes  flattened
      xyz        1    174          -  kept

                   cells  tonnes  grade  metal  flattened
      ore              0       0      -      0          -
      waste            0       0      -      0          -
      estimated        0       0      -      0          -
      unestimated      2   3,100      -      -          -
      Largest change to a grade: 0.000
      Highest grade: -
      """)
  })
}

// With only a few digits, a grade is often merged with others. A digit of -1 is unestimated.
type Digit = Int where -1 <= it <= 3
type FewDigits = List<Digit> where 1 <= it.size <= 6

test "no cell's grade is above the highest that pack prints, and one has it" (
  digits: FewDigits,
  is_rich: Bool,
  lumps_waste: Bool,
) with scenarios {
  grades = digits.filter(digit => digit >= 0)
  stem = if is_rich { "42949672.9" } else { "0.0" }

  // The cells go in pairs, with air around them.
  var cells = "x,y,z,rock,grade,density\n"
  for i, digit in digits {
    grade = if digit < 0 { "-99" } else { "{stem}{digit}" }
    cells.add("{i},{i / 2},{i / 4},skarn,{grade},3\n")
  }

  options = "--cell 1,1,1 --decimals 2 --cutoff 1{if lumps_waste { " --lump-waste" } else { "" }}"
  with_tool(() => {
    write_file("model.csv", cells)
    highest = grades.max().map(digit => "{stem}{digit}") else "-"
    expect run_command("{pack_model} {options}").stdout.lines().last() == "Highest grade: {highest}"
  })
}

test "pack refuses a block model's first bad row, and leaves the output alone" with scenarios {
  (options, rows, message): (Str, Text, Text) = each(
    (
      "--cell 6.25,6.25,2.5 --decimals 4 --cutoff 0.3",
      "3.125,3.125,-1.25,skarn,0.3125,3.1\n-3.125,3.125,-3.75,skarn,0.2,3.1\n"
        + "7.8125,3.125,-1.25,skarn,0.4,3.1\n",
      "line 4: the cell at x 7.8125 is off the grid: "
        + "it isn't a whole number of 6.25 m cells from the first row's 3.125",
    ),
    (
      "--cell 10,10,5 --cutoff 0.5",
      "5,5,2.5,skarn,0.6,3.1\n15,5,2.5,oxide,0.6,2.2\n25,5,2.5,skarn,0.7,3.100\n"
        + "35,5,2.5,skarn,-99,3.05\n45,5,2.5,skarn,0.7001,3.1\n",
      "line 5: the density is 3.05, but the first row of skarn has 3.1",
    ),
  )

  expect_pack_refuses("x,y,z,rock,grade,density\n{rows}", options, message)
}

test "pack refuses a --cell that's too small, and leaves the output alone" with scenarios {
  stacked = """
    x,y,z,rock,grade,density
    5,5,347.5,skarn,1,3
    15,5,347.5,skarn,1,3
    5,5,362.5,skarn,1,3
    5,5,355,skarn,1,3
    """

  (cells, options, spacing) = each(
    (block_model, "--cell 5,5,5 --columns XC,YC,ZC,LITH,AU,SG", "every 10 m along x"),
    (marked_model, "--cell 10,5,5 --quiet", "every 10 m along y"),
    (stacked, "--cell 10,10,2.5", "every 7.5 m along z"),
  )

  message = "--cell looks too small: the cells lie only {spacing}"
  expect_pack_refuses(cells, "--cutoff 0.5 {options}", message)
}

test "a centroid that's given twice is refused, however it's spelled" with scenarios {
  cells = """
    x,y,z,rock,grade,density
    5,5,-2.5,skarn,0.6,3.1
    15,5,-2.5,skarn,0.7,3.1
    15.0,5,-2.50,skarn,-99,3.1
    """

  message = "the cell at x 15, y 5, z -2.5 is given twice"
  expect_pack_refuses(cells, "--cell 10,10,5 --cutoff 0.5", message)
}
