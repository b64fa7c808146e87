// Command lines that are refused.
import server/scenarios { read_file, run_command }
import ../main { misused, pack_cells, pack_pit, pit, refused, with_packed_pit, with_tool }

test "pack refuses a bad command line, and won't overwrite its input" with scenarios {
  with_tool(() => {
    expect run_command("pack x -o y --cutoff 1") == refused(`"x": no such file or folder`)
    expect run_command("pack pit.csv -o pit.ore").exit_code == 2
    expect run_command("{pack_pit} --tolerance -1").exit_code == 2
    expect run_command("{pack_pit} --order xxy").exit_code == 2
    expect run_command("pack pit.csv -o ./pit.csv --cutoff 1").exit_code == 2
    expect read_file("pit.csv") == pit
  })
}

test "pack refuses bad options before it looks for its input" with scenarios {
  bad_cell = "--cell takes three sizes, above 0 and at most 1000, with up to 4 decimals"
  bad_columns = "--columns takes six distinct names, for x, y, z, rock, grade and density"
  bad_grade = "has to be a number from 0 to 4294967.295, with up to 3 decimals"
  with_tool(() => {
    for cell in ["10,10", "1,1,1,1", "1,1,1,", "0,1,1", "1,-1,1", "1,1,1000.0001", "1,1,1.00001"] {
      expect run_command("{pack_cells} --cutoff 1 --cell {cell}") == misused(bad_cell)
    }

    for names in ["a,b,c,d,e", "a,b,c,d,e,f,g", "a,b,c,d,e,A", "a,b,,d,e,f"] {
      expect run_command("{pack_cells} --cutoff 1 --cell 1,1,1 --columns {names}")
        == misused(bad_columns)
    }

    cases: List<(Str, Text)> = [
      ("--cutoff 1 --columns a,b,c,d,e,f", "--columns needs --cell"),
      ("--cutoff 1 --decimals 3", "--decimals needs --cell"),
      ("--decimals 2 --cutoff 1", "--decimals needs --cell"),
      ("--cutoff 0.5", "--cutoff has to be an integer"),
      ("--cutoff 1 --tolerance 4294967296", "--tolerance must be from 0 to 4294967295"),
      ("--cell 1,1,1 --cutoff 1 --decimals 7", "--decimals must be from 0 to 6"),
      ("--cell 1,1,1 --cutoff 0.0005", "--cutoff {bad_grade}"),
      ("--cell 1,1,1 --cutoff -1", "--cutoff {bad_grade}"),
      ("--cell 1,1,1 --cutoff 1 --tolerance 4294967.296", "--tolerance {bad_grade}"),
    ]

    for (options, message) in cases {
      expect run_command("{pack_cells} {options}") == misused(message)
    }
  })
}

test "only a block model's benches have elevations" with scenarios {
  with_packed_pit(() => {
    expect run_command("bench pit.ore 3.0") == misused("Z has to be an integer")
    expect run_command("bench pit.ore 2147483648")
      == misused("Z must be from -2147483648 to 2147483647")
    expect run_command("bench missing.ore top")
      == misused("Z: has to be an integer, or a block model's elevation")
  })
}
