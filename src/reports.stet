// The tables that people read.
import unicode { Align }
import ./merge { Trial }
import ./packed { Model }
import ./totals { Tally, Totals }

pub fn of_packing(trials: [Trial], kept: Trial) -> Text {
  var rows: List<List<Text>> = [["order", "boxes", "bytes", "flattened"]]
  for trial in trials {
    var row: List<Text> = [
      trial.model.order.name,
      trial.box_count.with_commas(),
      trial.file.size.with_commas(),
      percent_flattened(trial.totals.all()),
    ]

    if trial.model.order == kept.model.order { row.push("kept") }
    rows.push(row)
  }

  [heading(kept.model), format_rows(rows), variation(kept.totals)].join("\n")
}

fn heading(model: Model) -> Text {
  (shape, rules) = (model.shape, model.rules)
  "Grid {shape.width} x {shape.depth} x {shape.height}, "
    + "cutoff {Int(rules.cutoff).with_commas()}, tolerance {Int(rules.tolerance).with_commas()}\n"
}

fn variation(sums: Totals) -> Text {
  rows: List<List<Text>> = [
    ["", "cells", "metal", "variance before", "variance after", "flattened"],
    variation_row("ore", sums.ore),
    variation_row("waste", sums.waste),
    variation_row("all", sums.all()),
  ]

  "{format_rows(rows)}Largest change to a cell: {Int(sums.largest_change).with_commas()}\n"
}

fn variation_row(label: Str, tally: Tally) -> List<Text> {
  variance = tally.variance()
  [
    label,
    tally.cells.with_commas(),
    tally.metal.with_commas(),
    variance.map(known => known.original().to_fixed(2)) else "-",
    variance.map(known => known.kept.to_fixed(2)) else "-",
    percent_flattened(tally),
  ]
}

// It only says 0.00% if nothing at all was lost.
fn percent_flattened(tally: Tally) -> Text {
  percent = tally.variance()?.percent_lost() else return "-"
  if 0.0 < percent < 0.01 { "<0.01%" } else { "{percent.to_fixed(2)}%" }
}

test percent_flattened {
  Tally {} => "-"
  Tally { cells: 2, metal: 2000, squares: 4_000_000 } => "0.00%"
  Tally { cells: 2, metal: 2000, squares: 4_000_000, lost_squares: 2 } => "<0.01%"
  Tally { cells: 2, metal: 4, squares: 8, lost_squares: 2 } => "100.00%"
}

// The first row has the titles, and the first column has labels. The rest are numbers.
fn format_rows(rows: [List<Text>]) -> Text {
  alignments = List.filled_by(rows[0].size, i => if i == 0 { Align.left } else { Align.right })
  unicode.format_table(rows, alignments)
}
