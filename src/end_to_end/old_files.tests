// Files that older programs packed still open and answer. They stand for the ones on tablets, so
// don't make them again when the code changes.
import server/scenarios { CommandResult, read_file_bytes, run_command, write_file }
import ../arguments
import ../arranging
import ../block_csv
import ../boxes { Rules }
import ../cell_csv
import ../grid { Grid }
import ../main { figures, printed, with_tool }
import ../merge

// The cells are those that the file was packed from: `make_deposit(12, 10, 10)` in
// test/millions.py.
const version1: [u8] = embed "../../test/golden/version1.ore"
const version1_cells: Str = embed "../../test/golden/version1_cells.csv"
const version1_boxes: Str = embed "../../test/golden/version1_boxes.csv"

// This one is a block model.
const version2: [u8] = embed "../../test/golden/version2.ore"
const version2_cells: Str = embed "../../test/golden/version2_cells.csv"

// These have the cells of those two, with their waste lumped.
const version3_plain: [u8] = embed "../../test/golden/version3_plain.ore"
const version3_surveyed: [u8] = embed "../../test/golden/version3_surveyed.ore"

fn plain_deposit() -> Grid { arranging.arrange(cell_csv.read(version1_cells)) }

fn block_deposit() -> Grid {
  format = arguments.block_format("10,10,5", none, none) else panic("--cell is given")
  block_csv.read(version2_cells, format).arrange()
}

test "a file of each version still passes the audit against its cells" {
  usual = Rules { cutoff: 400, tolerance: 100 }
  lumped = Rules { cutoff: 400, tolerance: 0, lumps_waste: true }
  expect merge.passes_audit(version1, plain_deposit(), usual)
  expect merge.passes_audit(version2, block_deposit(), usual)
  expect merge.passes_audit(version3_plain, plain_deposit(), lumped)
  expect merge.passes_audit(version3_surveyed, block_deposit(), lumped)
}

test "a file of version 1 still lists each box's place, size, rock and metal" with scenarios {
  with_tool(() => {
    write_file("old.ore", version1)
    expect run_command("boxes old.ore") == CommandResult { stdout: version1_boxes }
    expect run_command("report old.ore").stdout.lines()[0]
      == "Grid 12 x 10 x 10, cutoff 400, tolerance 100, order yxz"
  })
}

test "pack still writes versions 1 and 2 byte for byte" with scenarios {
  (cells, options, expected) = each(
    (version1_cells, "--cutoff 400 --order yxz", version1),
    (version2_cells, "--cutoff 0.4 --cell 10,10,5", version2),
  )

  with_tool(() => {
    write_file("in", cells)
    expect run_command("pack in -o out {options} --quiet") == CommandResult {}
    expect read_file_bytes("out") == copy expected
  })
}

// This was packed at a cutoff of 100, before its grid and its rock type of two lines were refused.
const sparse: [u8] = embed "../../test/golden/sparse.ore"

test "a file that couldn't be packed today still answers" with scenarios {
  with_tool(() => {
    write_file("old.ore", sparse)
    expect run_command("boxes old.ore") == printed("""
      x,y,z,x_cells,y_cells,z_cells,rock,metal
      1,1,1,1,1,1,"red
      clay",120
      257,256,256,1,1,1,basalt,10
      """)
    expect figures(run_command("bench old.ore 256").stdout, "basalt") == ["0", "0", "1", "10", "10"]
  })
}

// This was packed from a skarn of 120 and a padded one of 130, when those were two rock types.
const split_skarn: [u8] = embed "../../test/golden/split_skarn.ore"

test "a file that's already packed keeps its padded names" with scenarios {
  with_tool(() => {
    write_file("old.ore", split_skarn)
    expect run_command("unpack old.ore")
      == printed("x,y,z,rock,metal\n1,1,1,skarn,120\n2,1,1,skarn\u{a0},130")
  })
}
