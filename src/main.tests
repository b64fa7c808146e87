// These tests run the real main on a simulated machine.
import server/scenarios {
  CommandResult, check_all_or_nothing, check_concurrent, read_file, run_command, write_file,
}

const pit: Str = embed "../examples/pit.csv"
const pack_pit = "pack pit.csv --out pit.ore --cutoff 100"

fn with_tool(scene: fn()) {
  scenarios.run(main, autostart: false, files: [("pit.csv", pit)], scene)
}

fn printed(lines: Str) -> CommandResult { CommandResult { stdout: "{lines}\n" } }

fn refused(message: Str) -> CommandResult {
  CommandResult { exit_code: 1, stderr: "orebox: {message}\n" }
}

// By hand, the ore's squares fall by 218 + 50 over 7 cells, and the waste's by 8 + 4 over 22.
test "pack compares the orders, and reports what was flattened" with scenarios {
  with_tool(() => {
    expect run_command(pack_pit) == printed("""
      Grid 4 x 2 x 4, cutoff 100, tolerance 25

      order  boxes  bytes  flattened
      xyz        6    148      0.17%  kept
      xzy        7    148      0.17%
      yxz        6    148      0.17%
      yzx        6    148      0.17%
      zxy        7    148      0.17%
      zyx        7    148      0.17%
      even       6    148      0.17%

             cells  metal  variance before  variance after  flattened
      ore        7  1,115          4374.49         4336.20      0.88%
      waste     22    243           768.95          768.41      0.07%
      all       29  1,358          5663.25         5653.59      0.17%
      Largest change to a cell: 12
      """)
  })
}

test "pack tries just the order that it's given" with scenarios {
  with_tool(() => {
    output = run_command("{pack_pit} --order zyx").stdout
    expect Order.all.filter(order => output.contains(order.name)) == [:zyx]
  })
}

test "pack refuses bad cells, and leaves the output alone" with scenarios {
  (rows, message) = each(
    ("", "there are no cells"),
    ("1,2,3,skarn,5\n1,2,3,skarn,5\n", "the cell at x 1, y 2, z 3 is given twice"),
    ("1,2,3,,5\n", "line 2: the rock type is blank"),
  )

  with_tool(() => {
    write_file("pit.csv", "x,y,z,rock,metal\n{rows}")
    write_file("pit.ore", "earlier")
    expect run_command(pack_pit) == refused(message)
    expect read_file("pit.ore") == "earlier"
  })
}

test "pack refuses a bad command line, and won't overwrite its input" with scenarios {
  with_tool(() => {
    expect run_command("pack x -o y --cutoff 1") == refused(`"x": no such file or folder`)
    expect run_command("pack pit.csv -o pit.ore").exit_code == 2
    expect run_command("{pack_pit} --tolerance -1").exit_code == 2
    expect run_command("{pack_pit} --order xxy").exit_code == 2
    expect run_command("pack pit.csv -o ./pit.csv --cutoff 1").exit_code == 2
    expect read_file("pit.csv") == pit
  })
}

test "whatever fails, the packed file is the old one or the new one" with scenarios {
  with_tool(() => {
    expect run_command(pack_pit).exit_code == 0
    check_all_or_nothing("{pack_pit} --tolerance 0 --order xyz")
  })
}
