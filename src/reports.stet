// The tables that people read.
import unicode { Align }
import ./boxes { Rules }
import ./grid { Shape }
import ./merge { Trial }
import ./packed { Model }
import ./totals { Tally, Totals }

pub fn of_packing(trials: [Trial], kept: Trial) -> Text {
  var rows: List<List<Text>> = [["order", "boxes", "bytes", "flattened"]]
  for trial in trials {
    var row: List<Text> = [
      trial.model.order.name,
      trial.box_count.with_commas(),
      trial.file.size.with_commas(),
      percent_flattened(trial.totals.estimated()),
    ]

    if trial.model.order == kept.model.order { row.push("kept") }
    rows.push(row)
  }

  [heading(kept.model), format_rows(rows), variation(kept.totals)].join("\n")
}

// `rocks` has the bench's totals for each of the model's rock types.
pub fn of_bench(model: Model, z: Int, rocks: [Totals], whole: Totals) -> Text {
  var rows: List<List<Text>> = [amount_titles("rock")]
  for i, rock in rocks {
    if rock.estimated().cells > 0 { rows.push(amounts(model.rock_names[i], rock)) }
  }

  ["Bench {z}, {describe(model.rules)}\n", format_rows(rows), variation(whole)].join("\n")
}

// `benches` has the totals for each bench, from the lowest up.
pub fn of_deposit(model: Model, benches: [Totals]) -> Text {
  var rows: List<List<Text>> = [amount_titles("bench") + ["flattened"]]
  for level, bench in benches {
    rows.push(amounts("{level + model.origin.z}", bench) + [percent_flattened(bench.estimated())])
  }

  [heading(model), format_rows(rows), variation(totals.combined(benches))].join("\n")
}

fn heading(model: Model) -> Text {
  Shape { width, depth, height } = model.shape
  "Grid {width} x {depth} x {height}, {describe(model.rules)}, order {model.order.name}\n"
}

fn describe(rules: Rules) -> Text {
  "cutoff {Int(rules.cutoff).with_commas()}, tolerance {Int(rules.tolerance).with_commas()}"
}

fn amount_titles(label: Str) -> List<Text> {
  [label, "ore cells", "ore metal", "waste cells", "waste metal", "all metal"]
}

fn amounts(label: Str, sums: Totals) -> List<Text> {
  var row: List<Text> = [label]
  for tally in [sums.ore, sums.waste] {
    row.extend([tally.cells.with_commas(), tally.metal.with_commas()])
  }

  row + [sums.estimated().metal.with_commas()]
}

fn variation(sums: Totals) -> Text {
  rows: List<List<Text>> = [
    ["", "cells", "metal", "variance before", "variance after", "flattened"],
    variation_row("ore", sums.ore),
    variation_row("waste", sums.waste),
    variation_row("all", sums.estimated()),
  ]

  "{format_rows(rows)}Largest change to a cell: {Int(sums.largest_change).with_commas()}\n"
}

fn variation_row(label: Str, tally: Tally) -> List<Text> {
  variance = tally.variance()
  [
    label,
    tally.cells.with_commas(),
    tally.metal.with_commas(),
    variance.map(known => known.original().to_fixed(2)) else "-",
    variance.map(known => known.kept.to_fixed(2)) else "-",
    percent_flattened(tally),
  ]
}

// It only says 0.00% if no variance at all was lost.
fn percent_flattened(tally: Tally) -> Text {
  percent = tally.variance()?.percent_lost() else return "-"
  if 0.0 < percent < 0.01 { "<0.01%" } else { "{percent.to_fixed(2)}%" }
}

test percent_flattened {
  Tally {} => "-"
  Tally { cells: 2, metal: 2000, squares: 4_000_000 } => "0.00%"
  Tally { cells: 2, metal: 2000, squares: 4_000_000, lost_squares: 2 } => "<0.01%"
  Tally { cells: 2, metal: 4, squares: 8, lost_squares: 2 } => "100.00%"
}

// The first row has the titles, and the first column has labels. The rest are numbers.
fn format_rows(rows: [List<Text>]) -> Text {
  alignments = List.filled_by(rows[0].size, i => if i == 0 { Align.left } else { Align.right })
  unicode.format_table(rows, alignments)
}
