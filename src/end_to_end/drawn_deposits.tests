// Packs drawn deposits, and compares every answer with a plain count of their cells.
import server/scenarios { run_command, write_file }
import ../boxes { Rules }
import ../main { figures, with_tool }
import ../samples { Sample }

data Line { x: Int, y: Int, z: Int, rock: Text, metal: Int }

fn parse_lines(text: Str) -> List<Line> {
  text.lines()[1..].map(line => {
    words = line.split(',').list()
    [x, y, z, metal] = words.filter_map(word => word.to_int()) else panic("a row has four numbers")
    Line { x, y, z, rock: words[3], metal }
  })
}

fn metal_on(lines: [Line], z: Int) -> Int {
  lines.filter(line => line.z == z).sum(line => line.metal)
}

fn options_for(rules: Rules) -> Text {
  flag = if rules.lumps_waste { " --lump-waste" } else { "" }
  "--cutoff {rules.cutoff} --tolerance {rules.tolerance}{flag}"
}

test "packing and unpacking keeps every rule" (sample: Sample) with scenarios {
  (text, rules) = (sample.csv(), sample.rules())
  before = parse_lines(text)
  with_tool(() => {
    write_file("in", text)
    packing = run_command("pack in -o out {options_for(rules)}")
    expect packing.exit_code == if before.is_empty() { 1 } else { 0 }
    if before.is_empty() { return }

    after = parse_lines(run_command("unpack out").stdout)
    expect after.map(line => Line { ..line, metal: 0 })
      == before.map(line => Line { ..line, metal: 0 })
    for i, line in before {
      expect (line.metal >= rules.cutoff) == (after[i].metal >= rules.cutoff)
      if rules.lumps_waste and line.metal < rules.cutoff { continue }
      expect (line.metal - after[i].metal).abs() <= rules.tolerance
    }

    for z in Set.of(before.map(line => line.z)) { expect metal_on(after, z) == metal_on(before, z) }
  })
}

// A cell as it was given, and the metal that `unpack` printed for it.
data Change { given: Line, after: Int }

fn totals_row(cells: [Change], cutoff: Int) -> List<Text> {
  metals = cells.map(cell => cell.given.metal)
  (ore, waste) = (metals.filter(metal => metal >= cutoff), metals.filter(metal => metal < cutoff))
  [ore.size, ore.sum(), waste.size, waste.sum(), metals.sum()].map(total => "{total}")
}

// The variance times the cube of the number of values, which is a whole number.
fn scaled_variance(values: [Int]) -> i128 {
  total = values.sum()
  var squares = i128(0)
  for value in values {
    distance = i128(value * values.size - total)
    squares += distance * distance
  }

  squares
}

// Figures are rounded to hundredths, and are good to 15 digits.
fn is_rounded(shown: Str, value: F64) -> Bool {
  shown.to_float() is some(number) and (number - value).abs() <= 0.005 + value * 1e-15
}

fn expect_variation(tables: Str, cells: [Change], cutoff: Int) {
  largest = cells.map(cell => (cell.after - cell.given.metal).abs()).max() else 0
  expect figures(tables, "Largest change to a cell:") == ["{largest}"]
  for label in ["ore", "waste", "all"] {
    group = cells.filter(cell => label == "all" or (cell.given.metal >= cutoff) == (label == "ore"))
    row = figures(tables, label)
    expect row[..2] == ["{group.size}", "{group.sum(cell => cell.given.metal)}"]
    if group.is_empty() {
      expect row[2..] == ["-", "-", "-"]
      continue
    }

    before = scaled_variance(group.map(cell => cell.given.metal))
    after = scaled_variance(group.map(cell => cell.after))
    scale = F64(group.size.pow(3))
    expect is_rounded(row[2], F64(before) / scale) and is_rounded(row[3], F64(after) / scale)
    if before == after {
      expect row[4] == "0.00%"
    } else if 10_000 * (before - after) < before {
      expect row[4] == "<0.01%"
    } else {
      expect is_rounded(row[4].trim_suffix("%"), F64(100 * (before - after)) / F64(before))
    }
  }
}

fn expect_true_figures(sample: Sample) {
  (text, rules) = (sample.csv(), sample.rules())
  before = parse_lines(text)
  if before.is_empty() { return }  // Another test expects this to be refused.

  with_tool(() => {
    write_file("in", text)
    packing = run_command("pack in -o out {options_for(rules)}")
    after = parse_lines(run_command("unpack out").stdout)
    cells = List.filled_by(before.size, i => Change { given: before[i], after: after[i].metal })
    whole = run_command("report out").stdout
    expect_variation(packing.stdout, cells, rules.cutoff)
    expect_variation(whole, cells, rules.cutoff)

    for z in before[0].z..=before[before.size - 1].z {
      (on_bench, tables) =
        (cells.filter(cell => cell.given.z == z), run_command("bench out {z}").stdout)
      expect figures(whole, "{z}")[..5] == totals_row(on_bench, rules.cutoff)
      expect figures(whole, "{z}")[5] == figures(tables, "all")[4]
      expect_variation(tables, on_bench, rules.cutoff)
      for rock in ["basalt", "oxide", "skarn"] {
        of_rock = on_bench.filter(cell => cell.given.rock == rock)
        expect figures(tables, rock)
          == if of_rock.is_empty() { [] } else { totals_row(of_rock, rules.cutoff) }
      }
    }
  })
}

test "pack, report and bench print what the cells give" (sample: Sample) with scenarios {
  expect_true_figures(sample)
}

test "the figures hold when the richest cells lie beside barren ones" with scenarios {
  expect_true_figures(Sample {
    width: 4,
    depth: 1,
    height: 12,
    seed: 700_001,
    change_percent: 4,
    cutoff: 0,
    tolerance: 0,
    lumps_waste: each(false, true),
    is_rich: true,
  })
}
