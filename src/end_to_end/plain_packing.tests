// What `pack` prints, refuses and saves without --cell.
import server/scenarios {
  CommandResult, check_all_or_nothing, check_concurrent, read_file_bytes, run_command, write_file,
}
import ../grow { Order }
import ../main { expect_pack_refuses, pack_pit, printed, refused, with_packed_pit, with_tool }

// By hand, the ore's squares fall by 218 + 50 over 7 cells, and the waste's by 8 + 4 over 22.
test "pack compares the orders, and reports what was flattened" with scenarios {
  with_tool(() => {
    expect run_command(pack_pit) == printed("""
      Grid 4 x 2 x 4, cutoff 100, tolerance 25, order xyz

      order  boxes  bytes  flattened
      xyz        6    148      0.17%  kept
      xzy        7    148      0.17%
      yxz        6    148      0.17%
      yzx        6    148      0.17%
      zxy        7    148      0.17%
      zyx        7    148      0.17%
      even       6    148      0.17%

             cells  metal  variance before  variance after  flattened
      ore        7  1,115          4374.49         4336.20      0.88%
      waste     22    243           768.95          768.41      0.07%
      all       29  1,358          5663.25         5653.59      0.17%
      Largest change to a cell: 12
      """)
  })
}

test "pack tries just the order that it's given" with scenarios {
  with_tool(() => {
    output = run_command("{pack_pit} --order zyx").stdout
    expect Order.all.filter(order => output.contains(order.name)) == [:zyx]
  })
}

test "a quiet pack saves the same file, and prints only its refusals" with scenarios {
  with_packed_pit(() => {
    expect run_command("pack pit.csv --out quiet.ore --cutoff 100 --quiet") == CommandResult {}
    expect read_file_bytes("quiet.ore") == read_file_bytes("pit.ore")

    write_file("pit.csv", "x,y,z,rock,metal\n")
    expect run_command("{pack_pit} --quiet") == refused("there are no cells")
  })
}

test "pack refuses bad cells, and leaves the output alone" with scenarios {
  (rows, message) = each(
    ("", "there are no cells"),
    ("1,2,3,skarn,5\n1,2,3,skarn,5\n", "the cell at x 1, y 2, z 3 is given twice"),
    ("1,2,3,,5\n", "line 2: the rock type is blank"),
    (
      "1,2,-3,skarn,120\n2,2,-4,skarn,130\n16384,9999,-3,skarn,110\n",
      "the grid is nearly all air: its 3 cells span x 1 to 16384, y 2 to 9999 and z -4 to -3 "
        + "(look for a stray cell, and check that x, y and z count cells)",
    ),
  )

  expect_pack_refuses("x,y,z,rock,metal\n{rows}", "--cutoff 100", message)
}

test "whatever fails, the packed file is the old one or the new one" with scenarios {
  with_packed_pit(() => check_all_or_nothing("{pack_pit} --tolerance 0 --order xyz"))
}

test "a file that's being packed again reads as the old one or the new one" with scenarios {
  other = each("report pit.ore", "{pack_pit} --order even")
  with_packed_pit(() => check_concurrent(other, "{pack_pit} --tolerance 0 --order xyz"))
}
