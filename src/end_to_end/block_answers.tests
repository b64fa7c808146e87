// What `bench`, `report`, `boxes` and `unpack` print for a block model.
import server/scenarios { CommandResult, run_command, write_file }
import ../main { pack_model, printed, refused, with_packed_model, with_tool }

test "a block model's bench is found by any elevation in it" with scenarios {
  elevation = each("345", "347.5", "349.9", "349.9999999999999999999999")
  with_packed_model(() => {
    expect run_command("bench model.ore {elevation}") == printed("""
      Bench 345, cutoff 0.500, tolerance 0.125

      rock   ore tonnes  ore grade  ore metal  waste tonnes  unestimated tonnes  all metal
      oxide       1,100      0.500        550             0                   0        550
      skarn       3,100      1.251      3,877         4,650               3,100      5,194

                   cells  tonnes  grade  metal  flattened
      ore              3   4,200  1.054  4,427      1.34%
      waste            3   4,650  0.283  1,318      1.03%
      estimated        6   8,850  0.649  5,744      0.50%
      unestimated      2   3,100      -      -          -
      Largest change to a grade: 0.051
      """)
  })
}

test "an elevation outside a block model is refused, with its benches" with scenarios {
  with_packed_model(() => {
    expect run_command("bench model.ore 350.00").stdout.starts_with("Bench 350, ")
    for elevation in ["355", "344.999999", "0", "-99999999999999999999999"] {
      expect run_command("bench model.ore {elevation}")
        == refused("there's no bench {elevation}: the benches are 345 to 350")
    }
  })
}

test "a block model's report is in tonnes and grade" with scenarios {
  with_packed_model(() => {
    expect run_command("report model.ore") == printed("""
      Grid 4 x 2 x 2, cutoff 0.500, tolerance 0.125, order xyz

      bench  ore tonnes  ore grade  ore metal  waste tonnes  unestimated tonnes  all metal  flattened
      345         4,200      1.054      4,427         4,650               3,100      5,744      0.50%
      350         2,200      0.585      1,287         1,100               3,100      1,836     33.19%

                   cells  tonnes  grade  metal  flattened
      ore              5   6,400  0.893  5,714      1.28%
      waste            4   5,750  0.325  1,866      0.80%
      estimated        9  12,150  0.624  7,580      0.68%
      unestimated      4   6,200      -      -          -
      Largest change to a grade: 0.051
      """)
  })
}

test "a block model's boxes are in meters, tonnes and grade" with scenarios {
  with_packed_model(() => {
    expect run_command("boxes model.ore") == printed("""
      x,y,z,x_size,y_size,z_size,rock,tonnes,grade,metal
      451205,7012410,347.5,10,20,5,skarn,3100,0.425,1317.5
      451220,7012405,347.5,20,10,5,skarn,3100,1.251,3876.55
      451235,7012410,350,10,20,10,skarn,6200,,
      451215,7012415,347.5,10,10,5,oxide,1100,0.500,550
      451225,7012415,347.5,10,10,5,skarn,1550,0.000,0
      451210,7012405,352.5,20,10,5,oxide,2200,0.585,1287
      451225,7012405,352.5,10,10,5,oxide,1100,0.499,548.9
      """)
  })
}

test "the boxes of 2,000 cells of 1 m add up to their 5,000 tonnes" with scenarios {
  rows = List.filled_by(2000, i => "{i % 50},{i / 50},0,skarn,{i},2.5\n").join("")
  options = "--cell 1,1,1 --cutoff 1 --tolerance 0 --order xyz"
  with_tool(() => {
    write_file("model.csv", "x,y,z,rock,grade,density\n{rows}")
    expect run_command("{pack_model} {options}").exit_code == 0
    listing = run_command("boxes model.ore").stdout
    expect listing.count(",skarn,") == 2000 and listing.count(",skarn,2.5,") == 2000
  })
}

test "a box's tonnes and metal are exact at the limits of size and grade" with scenarios {
  (size, decimals, grade, density, tonnes, metal) = each(
    ("0.0001", 6, "0.000001", "0.0001", "0.0000000000000001", "0.0000000000000000000001"),
    ("1000", 0, "4294967295", "30", "30000000000", "128849018850000000000"),
    (
      "999.9999",
      0,
      "4294967295",
      "29.9999",
      "29999891000.0308999969700001",
      "128848550698697559476.4017495256467295",
    ),
    (
      "999.9999",
      6,
      "4294.967295",
      "29.9999",
      "29999891000.0308999969700001",
      "128848550698697.5594764017495256467295",
    ),
  )

  sizes = "{size},{size},{size}"
  options = "--cell {sizes} --decimals {decimals} --cutoff 1"
  with_tool(() => {
    write_file("model.csv", "x,y,z,rock,grade,density\n0,0,0,skarn,{grade},{density}\n")
    expect run_command("{pack_model} {options}").exit_code == 0
    expect run_command("boxes model.ore").stdout.lines()[1..]
      == ["0,0,0,{sizes},skarn,{tonnes},{grade},{metal}"]
  })
}

test "a block model unpacks to centroids, grades and densities" with scenarios {
  with_packed_model(() => {
    expect run_command("unpack model.ore") == printed("""
      x,y,z,rock,grade,density
      451205,7012405,347.5,skarn,0.425,3.1
      451215,7012405,347.5,skarn,1.251,3.1
      451225,7012405,347.5,skarn,1.250,3.1
      451235,7012405,347.5,skarn,,3.1
      451205,7012415,347.5,skarn,0.425,3.1
      451215,7012415,347.5,oxide,0.500,2.2
      451225,7012415,347.5,skarn,0.000,3.1
      451235,7012415,347.5,skarn,,3.1
      451205,7012405,352.5,oxide,0.585,2.2
      451215,7012405,352.5,oxide,0.585,2.2
      451225,7012405,352.5,oxide,0.499,2.2
      451235,7012405,352.5,skarn,,3.1
      451235,7012415,352.5,skarn,,3.1
      """)
  })
}

test "a block model can lie below zero, and have grades with no decimals" with scenarios {
  cells = """
    x,y,z,rock,grade,density
    -3.125,3.125,-3.75,"skarn, B",1200,3.05
    3.125,3.125,-3.75,"skarn, B",1301,3.05
    9.375,3.125,-3.75,oxide,40,2.2
    -3.125,9.375,-3.75,oxide,500,2.2
    -3.125,3.125,-1.25,oxide,-1,2.2
    3.125,3.125,-1.25,oxide,499,2.2
    """

  options = "--cell 6.25,6.25,2.5 --decimals 0 --cutoff 500 --order xyz --quiet"
  with_tool(() => {
    write_file("model.csv", cells)
    expect run_command("{pack_model} {options}") == CommandResult {}
    expect run_command("bench model.ore -2.5001") == printed("""
      Bench -5, cutoff 500, tolerance 125

      rock      ore tonnes  ore grade  ore metal  waste tonnes  unestimated tonnes  all metal
      oxide            215        500    107,422           215                   0    116,016
      skarn, B         596       1251    744,927             0                   0    744,927

                   cells  tonnes  grade    metal  flattened
      ore              3     811   1052  852,349      1.34%
      waste            1     215     40    8,594      0.00%
      estimated        4   1,025    840  860,942      0.48%
      unestimated      0       0      -        -          -
      Largest change to a grade: 51
      """)
    expect run_command("boxes model.ore") == printed("""
      x,y,z,x_size,y_size,z_size,rock,tonnes,grade,metal
      0,3.125,-3.75,12.5,6.25,2.5,"skarn, B",595.703125,1251,744926.7578125
      9.375,3.125,-3.75,6.25,6.25,2.5,oxide,214.84375,40,8593.75
      -3.125,9.375,-3.75,6.25,6.25,2.5,oxide,214.84375,500,107421.875
      -3.125,3.125,-1.25,6.25,6.25,2.5,oxide,214.84375,,
      3.125,3.125,-1.25,6.25,6.25,2.5,oxide,214.84375,499,107207.03125
      """)
  })
}
