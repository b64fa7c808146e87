// What `pack` makes of quotes, and of unseen characters around a value or a title.
import server/scenarios { CommandResult, read_file_bytes, run_command, write_file }
import ../main {
  block_model, expect_pack_refuses, model_options, pack_model, pack_pit, printed, with_packed_model,
  with_tool,
}

test "pack refuses ditto marks, and leaves the output alone" with scenarios {
  in_notes = """
    x,y,z,rock,metal,note
    1,1,1,skarn,120,checked
    2,1,1,skarn,130,"
    3,1,1,skarn,140,"
    4,1,1,basalt,10,ok

    """
  in_rocks = """
    x,y,z,rock,metal
    1,1,1,basalt,10

    2,1,1,skarn,120
    3,1,1,",130
    4,1,1,",140

    """

  (cells, line) = each((in_notes, 3), (in_rocks.replace("\n", "\r\n"), 5))
  expect_pack_refuses(cells, "--cutoff 100", "line {line}: a quote isn't closed")
}

test "a quoted value can hold commas and doubled quotes" with scenarios {
  with_tool(() => {
    write_file(
      "pit.csv",
      [
        `x,y,z,rock,metal,note`,
        `1,1,1,"skarn, ""B""",120,"6"" core, checked"`,
        `2,1,1,"skarn, ""B""",130,""""`,
        `3,1,1,basalt,10,""`,
      ].join("\n") + "\n",
    )
    expect run_command("{pack_pit} --order xyz") == printed("""
      Grid 3 x 1 x 1, cutoff 100, tolerance 25, order xyz

      order  boxes  bytes  flattened
      xyz        2    130      0.56%  kept

             cells  metal  variance before  variance after  flattened
      ore        2    250            25.00            0.00    100.00%
      waste      1     10             0.00            0.00      0.00%
      all        3    260          2955.56         2938.89      0.56%
      Largest change to a cell: 5
      """)
    expect run_command("unpack pit.ore") == printed(
      [
        `x,y,z,rock,metal`,
        `1,1,1,"skarn, ""B""",125`,
        `2,1,1,"skarn, ""B""",125`,
        `3,1,1,basalt,10`,
      ].join("\n")
    )
  })
}

test "a skarn with unseen padding is the same skarn" with scenarios {
  name = each(" \u{feff}skarn", "skarn\u{a0}")
  with_tool(() => {
    write_file("pit.csv", "x,y,z,rock,metal\n1,1,1,skarn,120\n2,1,1,{name},130\n")
    expect run_command(pack_pit).exit_code == 0
    expect run_command("bench pit.ore 1").stdout.lines()[3..5]
      == ["skarn          2        250            0            0        250", ""]
  })
}

test "padding doesn't hide a second density, or make a rock type by itself" with scenarios {
  (options, cells, message) = each(
    (
      "--cell 10,10,5 --cutoff 0.5",
      "x,y,z,rock,grade,density\n5,5,2.5,skarn,1,3.1\n15,5,2.5, \u{feff}skarn,1,2.2\n",
      "line 3: the density is 2.2, but the first row of skarn has 3.1",
    ),
    (
      "--cutoff 100",
      "x,y,z,rock,metal\n1,1,1,skarn,120\n2,1,1,skarn,130\n3,1,1, \u{feff}\u{a0},140\n",
      "line 4: the rock type is blank",
    ),
  )

  expect_pack_refuses(cells, options, message)
}

test "a padded block model of 1 m cells has two rock types, and exact boxes" with scenarios {
  cells = """
    x,y,z,rock,grade,density
    0.5,0.5,0.5,skarn,0.137,2.5
    1.5,0.5,0.5, \u{feff}skarn,0.009,2.5
    2.5,0.5,0.5,skarn\u{a0},0.6,2.5
    3.5,0.5,0.5,"\u{a0}\u{feff} skarn\u{feff}",0.601,\u{a0}2.5
    0.5,1.5,0.5,skarn,0,2.5
    1.5,1.5,0.5,oxide,-99,2.2125
    2.5,1.5,0.5,oxide,4,2.2125
    3.5,1.5,0.5,skarn,400,2.5
    """

  with_tool(() => {
    write_file("model.csv", cells)
    expect run_command("{pack_model} --cell 1,1,1 --cutoff 0.5 --order xyz --quiet")
      == CommandResult {}
    expect run_command("boxes model.ore") == printed("""
      x,y,z,x_size,y_size,z_size,rock,tonnes,grade,metal
      0.5,0.5,0.5,1,1,1,skarn,2.5,0.137,0.3425
      1.5,0.5,0.5,1,1,1,skarn,2.5,0.009,0.0225
      3,0.5,0.5,2,1,1,skarn,5,0.601,3.0025
      0.5,1.5,0.5,1,1,1,skarn,2.5,0.000,0
      1.5,1.5,0.5,1,1,1,oxide,2.2125,,
      2.5,1.5,0.5,1,1,1,oxide,2.2125,4.000,8.85
      3.5,1.5,0.5,1,1,1,skarn,2.5,400.000,1000
      """)
  })
}

table Pad        | text: Str {
  space          | " "
  tab            | "\t"
  no_break_space | "\u{a0}"
  mark           | "\u{feff}"
}

type Pads = List<Pad> where it.size <= 4
data Padding { before: Pads, after: Pads, is_quoted: Bool }

fn Padding.around(self, value: Str) -> Text {
  padded = @before.map(pad => pad.text).join("") + value + @after.map(pad => pad.text).join("")
  if @is_quoted { "\"{padded}\"" } else { padded }
}

// The first two rows have one rock type, and the last has a blank value.
const bare_cells = "x,y,z,rock,metal,note\n1,1,1,red clay,120,a\n2,1,1,red clay,130,b\n3,1,1,à,9,"
const bare_blocks = "x,y,z,rock,grade,density\n1,1,1,red clay,2,3\n2,1,1,red clay,-9,3\n3,1,1,à,,2"

// Neighboring values and rows get different padding.
fn padded(cells: Str, paddings: [Padding; 5]) -> Text {
  var lines = List<Text>()
  for row, line in cells.lines() {
    values = line.split(',').list()
    lines.push(List.filled_by(6, i => paddings[(row + i) % 5].around(values[i])).join(","))
  }

  lines.join("\n")
}

test "no padding of any value or title changes the packed file" (paddings: [Padding; 5])
    with scenarios {
  (cells, options) = each((bare_cells, ""), (bare_blocks, " --cell 1,1,1"))
  with_tool(() => {
    write_file("bare.csv", cells)
    write_file("padded.csv", padded(cells, paddings))
    for name in ["bare", "padded"] {
      expect run_command("pack {name}.csv -o {name}.ore --cutoff 1 --order xyz --quiet{options}")
        == CommandResult {}
    }

    expect read_file_bytes("padded.ore") == read_file_bytes("bare.ore")
  })
}

test "a padded title can be pasted into --columns" with scenarios {
  with_packed_model(() => {
    write_file("padded.csv", block_model.replace("LITH", "LITH\u{a0}"))
    options = model_options.replace("LITH", "LITH\u{a0}")
    expect run_command("pack padded.csv -o padded.ore {options} --quiet") == CommandResult {}
    expect read_file_bytes("padded.ore") == read_file_bytes("model.ore")
  })
}
