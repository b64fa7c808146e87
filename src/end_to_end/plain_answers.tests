// What `bench`, `report`, `boxes` and `unpack` print for cells that were packed without --cell.
import server/scenarios { CommandResult, run_command, write_file }
import ../main { pack_pit, pit, printed, refused, with_packed_pit, with_tool }

test "bench totals one bench" with scenarios {
  with_packed_pit(() => {
    expect run_command("bench pit.ore 3") == printed("""
      Bench 3, cutoff 100, tolerance 25

      rock    ore cells  ore metal  waste cells  waste metal  all metal
      basalt          0          0            2           24         24
      skarn           4        445            2          195        640

             cells  metal  variance before  variance after  flattened
      ore        4    445            54.69            0.19     99.66%
      waste      4    219          1830.69         1827.69      0.16%
      all        8    664          1740.75         1712.00      1.65%
      Largest change to a cell: 12
      """)
    expect run_command("bench pit.ore 0") == refused("there's no bench 0: the benches are 1 to 4")
    expect run_command("bench pit.ore 5") == refused("there's no bench 5: the benches are 1 to 4")
    expect run_command("bench pit.csv 3") == refused("this isn't a packed ore model")
  })
}

test "report totals every bench" with scenarios {
  with_packed_pit(() => {
    expect run_command("report pit.ore") == printed("""
      Grid 4 x 2 x 4, cutoff 100, tolerance 25, order xyz

      bench  ore cells  ore metal  waste cells  waste metal  all metal  flattened
      1              0          0            8            0          0      0.00%
      2              0          0            8            0          0      0.00%
      3              4        445            4          219        664      1.65%
      4              3        670            2           24        694      0.08%

             cells  metal  variance before  variance after  flattened
      ore        7  1,115          4374.49         4336.20      0.88%
      waste     22    243           768.95          768.41      0.07%
      all       29  1,358          5663.25         5653.59      0.17%
      Largest change to a cell: 12
      """)
  })
}

test "boxes lists each box with its one total" with scenarios {
  with_packed_pit(() => {
    expect run_command("boxes pit.ore") == printed("""
      x,y,z,x_cells,y_cells,z_cells,rock,metal
      1,1,1,4,2,2,basalt,0
      1,1,3,1,2,2,basalt,48
      2,1,3,1,2,1,skarn,195
      3,1,3,2,2,1,skarn,445
      2,1,4,1,2,1,skarn,370
      3,1,4,1,1,1,skarn,300
      """)
  })
}

test "a tolerance of 0 unpacks to the very same cells" with scenarios {
  cells = each(pit, "x,y,z,rock,metal\n2147483647,-2147483648,2147483647,\"grès, \"\"B\"\"\",9\n")
  with_tool(() => {
    write_file("pit.csv", cells)
    expect run_command("{pack_pit} --tolerance 0").exit_code == 0
    expect run_command("unpack pit.ore") == CommandResult { stdout: cells }
  })
}

// Its benches run from below zero into a second band, two of them are air, and one of its skarns
// ends with a form feed.
const deep_pit = """
  x,y,z,rock,metal
  1,1,-2,skarn,1000
  1,2,-2,skarn\u{c},1010
  1,3,-2,skarn,1020
  1,4,-2,skarn,1005
  2,1,-2,basalt,10
  2,2,-2,basalt,12
  2,3,-2,basalt,14
  2,4,-2,basalt,30
  3,1,-2,skarn,400
  3,2,-2,skarn,410
  3,3,-2,skarn,395
  3,4,-2,skarn,405
  4,1,-2,skarn,90
  4,2,-2,skarn,95
  4,3,-2,skarn,100
  4,4,-2,skarn,105
  1,1,-1,skarn,1520
  2,1,-1,skarn,1540
  1,2,-1,skarn,1500
  2,2,-1,skarn,1560
  1,1,0,skarn,720
  2,1,0,skarn,740
  1,2,0,skarn,700
  2,2,0,skarn,760
  1,1,1,skarn,320
  2,1,1,skarn,340
  1,2,1,skarn,300
  2,2,1,skarn,360
  1,1,2,skarn,920
  2,1,2,skarn,940
  1,2,2,skarn,900
  2,2,2,skarn,960
  1,1,5,oxide,40
  1,1,6,oxide,40
  """

test "pack keeps a later order if it's smaller, and report lists benches of air" with scenarios {
  with_tool(() => {
    write_file("pit.csv", deep_pit)
    expect run_command(pack_pit) == printed("""
      Grid 4 x 4 x 9, cutoff 100, tolerance 25, order yxz

      order  boxes  bytes  flattened
      xyz       19    252      0.02%
      xzy       19    252      0.02%
      yxz       15    244      0.03%  kept
      yzx       15    244      0.03%
      zxy       19    252      0.02%
      zyx       15    244      0.03%
      even      19    252      0.02%

             cells   metal  variance before  variance after  flattened
      ore       26  19,930        186961.09       186885.94      0.04%
      waste      8     331           996.23          963.48      3.29%
      all       34  20,261        237823.43       237758.26      0.03%
      Largest change to a cell: 14
      """)
    expect run_command("report pit.ore") == printed("""
      Grid 4 x 4 x 9, cutoff 100, tolerance 25, order yxz

      bench  ore cells  ore metal  waste cells  waste metal  all metal  flattened
      -2            10      5,850            6          251      6,101      0.03%
      -1             4      6,120            0            0      6,120     20.00%
      0              4      2,920            0            0      2,920     20.00%
      1              4      1,320            0            0      1,320     20.00%
      2              4      3,720            0            0      3,720     20.00%
      3              0          0            0            0          0          -
      4              0          0            0            0          0          -
      5              0          0            1           40         40      0.00%
      6              0          0            1           40         40      0.00%

             cells   metal  variance before  variance after  flattened
      ore       26  19,930        186961.09       186885.94      0.04%
      waste      8     331           996.23          963.48      3.29%
      all       34  20,261        237823.43       237758.26      0.03%
      Largest change to a cell: 14
      """)
  })
}

test "a missing bench is named by its number, however that was typed" with scenarios {
  with_tool(() => {
    write_file("pit.csv", deep_pit)
    expect run_command(pack_pit).exit_code == 0
    expect run_command("bench pit.ore 007")
      == refused("there's no bench 7: the benches are -2 to 6")
  })
}
