// Helpers that run the real main on a simulated machine. The tests that use them are in
// end_to_end/, with a file for each subject.
import server/scenarios { CommandResult, read_file, run_command, write_file }

pub const pit: Str = embed "../examples/pit.csv"
pub const pack_pit = "pack pit.csv --out pit.ore --cutoff 100"

pub const block_model: Str = embed "../examples/model.csv"
pub const pack_model = "pack model.csv --out model.ore"
pub const model_options = "--cell 10,10,5 --columns XC,YC,ZC,LITH,AU,SG --cutoff 0.5 --order xyz"

// This is for input of either kind.
pub const pack_cells = "pack cells.csv --out cells.ore"

pub fn with_tool(scene: fn()) {
  scenarios.run(main, autostart: false, files: [("pit.csv", pit)], scene)
}

pub fn with_packed_pit(scene: fn()) {
  with_tool(() => {
    expect run_command(pack_pit).exit_code == 0
    scene()
  })
}

pub fn with_packed_model(scene: fn()) {
  with_tool(() => {
    write_file("model.csv", block_model)
    expect run_command("{pack_model} {model_options} --quiet") == CommandResult {}
    scene()
  })
}

pub fn printed(lines: Str) -> CommandResult { CommandResult { stdout: "{lines}\n" } }

pub fn refused(message: Str) -> CommandResult {
  CommandResult { exit_code: 1, stderr: "orebox: {message}\n" }
}

pub fn misused(message: Str) -> CommandResult {
  CommandResult { exit_code: 2, stderr: "orebox: {message} (see --help)\n" }
}

// Expects `pack` to refuse these cells, and to leave an earlier output as it was.
pub fn expect_pack_refuses(cells: Str, options: Str, message: Str) {
  with_tool(() => {
    write_file("cells.csv", cells)
    write_file("cells.ore", "earlier")
    expect run_command("{pack_cells} {options}") == refused(message)
    expect read_file("cells.ore") == "earlier"
  })
}

// The figures in the rows of some tables that have this label.
pub fn figures(tables: Str, label: Str) -> List<Text> {
  var found = List<Text>()
  for line in tables.replace(",", "").lines() {
    rest = line.strip_prefix("{label} ") else continue
    for word in rest.words() { found.push(word) }
  }

  found
}
