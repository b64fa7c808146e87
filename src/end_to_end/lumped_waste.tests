// What --lump-waste does, with and without --cell.
import server/scenarios { CommandResult, run_command, write_file }
import ../grow { Order }
import ../main { pack_model, pack_pit, printed, with_tool }

const lumpy_model = """
  x,y,z,rock,grade,density
  5,5,347.5,skarn,0.02,3.1
  15,5,347.5,skarn,0.499,3.1
  25,5,347.5,skarn,0.5,3.1
  35,5,347.5,skarn,0.501,3.1
  5,15,347.5,skarn,0.3,3.1
  15,15,347.5,skarn,0,3.1
  25,15,347.5,skarn,0.4,3.1
  35,15,347.5,skarn,-99,3.1
  5,5,352.5,oxide,0.1,2.2
  15,5,352.5,oxide,0.45,2.2
  25,5,352.5,skarn,0.2,3.1
  35,5,352.5,skarn,1.2,3.1
  35,15,352.5,skarn,1.2,3.1
  """

fn with_lumped_model(scene: fn()) {
  options = "--cell 10,10,5 --cutoff 0.5 --tolerance 0 --lump-waste --order xyz --quiet"
  with_tool(() => {
    write_file("model.csv", lumpy_model)
    expect run_command("{pack_model} {options}") == CommandResult {}
    scene()
  })
}

test "a block model's waste is lumped, and its ore unpacks exactly" with scenarios {
  with_lumped_model(() => {
    expect run_command("boxes model.ore") == printed("""
      x,y,z,x_size,y_size,z_size,rock,tonnes,grade,metal
      10,10,347.5,20,20,5,skarn,6200,0.205,1269.45
      25,5,347.5,10,10,5,skarn,1550,0.500,775
      35,5,347.5,10,10,5,skarn,1550,0.501,776.55
      25,15,347.5,10,10,5,skarn,1550,0.400,620
      35,15,347.5,10,10,5,skarn,1550,,
      10,5,352.5,20,10,5,oxide,2200,0.275,605
      25,5,352.5,10,10,5,skarn,1550,0.200,310
      35,10,352.5,10,20,5,skarn,3100,1.200,3720
      """)
    expect run_command("unpack model.ore") == printed("""
      x,y,z,rock,grade,density
      5,5,347.5,skarn,0.205,3.1
      15,5,347.5,skarn,0.205,3.1
      25,5,347.5,skarn,0.500,3.1
      35,5,347.5,skarn,0.501,3.1
      5,15,347.5,skarn,0.205,3.1
      15,15,347.5,skarn,0.204,3.1
      25,15,347.5,skarn,0.400,3.1
      35,15,347.5,skarn,,3.1
      5,5,352.5,oxide,0.275,2.2
      15,5,352.5,oxide,0.275,2.2
      25,5,352.5,skarn,0.200,3.1
      35,5,352.5,skarn,1.200,3.1
      35,15,352.5,skarn,1.200,3.1
      """)
  })
}

test "bench and report say that waste is lumped, and count what that flattened" with scenarios {
  with_lumped_model(() => {
    expect run_command("bench model.ore 345") == printed("""
      Bench 345, cutoff 0.500, tolerance 0.000, waste lumped

      rock   ore tonnes  ore grade  ore metal  waste tonnes  unestimated tonnes  all metal
      skarn       3,100      0.501      1,552         7,750               1,550      3,441

                   cells  tonnes  grade  metal  flattened
      ore              2   3,100  0.501  1,552      0.00%
      waste            5   7,750  0.244  1,889     84.92%
      estimated        7  10,850  0.317  3,441     57.94%
      unestimated      1   1,550      -      -          -
      Largest change to a grade: 0.294
      """)
    expect run_command("report model.ore") == printed("""
      Grid 4 x 2 x 2, cutoff 0.500, tolerance 0.000, waste lumped, order xyz

      bench  ore tonnes  ore grade  ore metal  waste tonnes  unestimated tonnes  all metal  flattened
      345         3,100      0.501      1,552         7,750               1,550      3,441     57.94%
      350         3,100      1.200      3,720         3,750                   0      4,635      5.34%

                   cells  tonnes  grade  metal  flattened
      ore              4   6,200  0.850  5,272      0.00%
      waste            8  11,500  0.244  2,804     87.16%
      estimated       12  17,700  0.456  8,076     13.47%
      unestimated      1   1,550      -      -          -
      Largest change to a grade: 0.294
      """)
  })
}

test "waste is lumped without --cell too, and ore keeps the default tolerance" with scenarios {
  cells = """
    x,y,z,rock,metal
    1,1,1,basalt,0
    2,1,1,basalt,99
    3,1,1,basalt,41
    4,1,1,skarn,60
    5,1,1,skarn,100
    6,1,1,skarn,124
    7,1,1,skarn,126
    1,1,2,basalt,0
    2,1,2,basalt,99
    3,1,2,basalt,41
    4,1,2,skarn,60
    5,1,2,skarn,100
    6,1,2,skarn,124
    7,1,2,skarn,126
    """

  with_tool(() => {
    write_file("pit.csv", cells)
    expect run_command("{pack_pit} --lump-waste --order xyz --quiet") == CommandResult {}
    expect run_command("boxes pit.ore") == printed("""
      x,y,z,x_cells,y_cells,z_cells,rock,metal
      1,1,1,3,1,2,basalt,280
      4,1,1,1,1,2,skarn,120
      5,1,1,2,1,2,skarn,448
      7,1,1,1,1,2,skarn,252
      """)
    expect run_command("bench pit.ore 2") == printed("""
      Bench 2, cutoff 100, tolerance 25, waste lumped

      rock    ore cells  ore metal  waste cells  waste metal  all metal
      basalt          0          0            3          140        140
      skarn           3        350            1           60        410

             cells  metal  variance before  variance after  flattened
      ore        3    350           139.56           43.56     68.79%
      waste      4    200          1270.50           33.50     97.36%
      all        7    550          1874.24         1126.24     39.91%
      Largest change to a cell: 52
      """)
  })
}

test "lumped waste keeps its metal on its own bench" with scenarios {
  with_tool(() => {
    write_file("pit.csv", "x,y,z,rock,metal\n1,1,1,a,0\n2,1,1,a,10\n1,1,2,a,30\n2,1,2,a,90\n")
    expect run_command("{pack_pit} --lump-waste --order {each(Order.all).name}").exit_code == 0
    expect run_command("unpack pit.ore")
      == printed("x,y,z,rock,metal\n1,1,1,a,5\n2,1,1,a,5\n1,1,2,a,60\n2,1,2,a,60")
  })
}

test "pack says that waste is lumped, and the file remembers even with no waste" with scenarios {
  cutoff = each(100, 0)
  rules = "cutoff {cutoff}, tolerance 5, waste lumped"
  with_tool(() => {
    packing = "pack pit.csv -o pit.ore --cutoff {cutoff} --tolerance 5 --lump-waste --order yxz"
    expect run_command(packing).stdout.lines()[0] == "Grid 4 x 2 x 4, {rules}, order yxz"
    expect run_command("bench pit.ore 3").stdout.lines()[0] == "Bench 3, {rules}"
  })
}
