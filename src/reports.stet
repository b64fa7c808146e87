// The tables that people read.
import unicode { Align }
import ./boxes { Rules }
import ./grid { Grid, Grade, Shape }
import ./merge { Trial }
import ./numerals
import ./packed { Model }
import ./survey { Survey }
import ./totals { Tally, Totals }

pub fn of_packing(deposit: Grid, trials: [Trial], kept: Trial) -> Text {
  var rows: List<List<Text>> = [["order", "boxes", "bytes", "flattened"]]
  for trial in trials {
    var row: List<Text> = [
      trial.model.order.name,
      trial.box_count.with_commas(),
      trial.file.size.with_commas(),
      percent_flattened(trial.totals.estimated()),
    ]

    if trial.model.order == kept.model.order { row.push("kept") }
    rows.push(row)
  }

  ending = closing_table(kept.model, kept.totals) + highest_grade_line(deposit)
  [heading(kept.model), format_rows(rows), ending].join("\n")
}

// This is where a positive mark for "not estimated", such as 9999, shows.
fn highest_grade_line(deposit: Grid) -> Text {
  survey = deposit.survey else return ""
  highest = deposit.highest_grade().map(units => numerals.fixed(units, survey.decimals)) else "-"
  "Highest grade: {highest}\n"
}

// `rocks` has the bench's totals for each of the model's rock types.
pub fn of_bench(model: Model, z: Int, rocks: [Totals], whole: Totals) -> Text {
  var rows: List<List<Text>> = [amount_titles(model, "rock")]
  for i, rock in rocks {
    if rock.estimated().cells + rock.unestimated.cells > 0 {
      rows.push(amounts(model, model.rock_names[i], rock))
    }
  }

  title = "Bench {model.bench_name(z)}, {describe_rules(model)}\n"
  [title, format_rows(rows), closing_table(model, whole)].join("\n")
}

// `benches` has the totals for each bench, from the lowest up.
pub fn of_deposit(model: Model, benches: [Totals]) -> Text {
  var rows: List<List<Text>> = [amount_titles(model, "bench") + ["flattened"]]
  for level, bench in benches {
    name = model.bench_name(level + model.origin.z)
    rows.push(amounts(model, name, bench) + [percent_flattened(bench.estimated())])
  }

  [heading(model), format_rows(rows), closing_table(model, totals.combined(benches))].join("\n")
}

fn heading(model: Model) -> Text {
  Shape { width, depth, height } = model.shape
  "Grid {width} x {depth} x {height}, {describe_rules(model)}, order {model.order.name}\n"
}

fn describe_rules(model: Model) -> Text {
  Rules { cutoff, tolerance, lumps_waste } = model.rules
  lumping = if lumps_waste { ", waste lumped" } else { "" }
  "cutoff {per_cell(model, cutoff)}, tolerance {per_cell(model, tolerance)}{lumping}"
}

// A block model's grade, or else a cell's metal.
fn per_cell(model: Model, units: Grade) -> Text {
  survey = model.survey else return Int(units).with_commas()
  numerals.fixed(units, survey.decimals)
}

fn amount_titles(model: Model, label: Str) -> List<Text> {
  if model.survey is none {
    return [label, "ore cells", "ore metal", "waste cells", "waste metal", "all metal"]
  }

  [label, "ore tonnes", "ore grade", "ore metal", "waste tonnes", "unestimated tonnes", "all metal"]
}

fn amounts(model: Model, label: Str, sums: Totals) -> List<Text> {
  survey = model.survey else return counted_amounts(label, sums)
  [
    label,
    tonnes(survey, sums.ore),
    grade(survey, sums.ore),
    metal(survey, sums.ore),
    tonnes(survey, sums.waste),
    tonnes(survey, sums.unestimated),
    metal(survey, sums.estimated()),
  ]
}

fn counted_amounts(label: Str, sums: Totals) -> List<Text> {
  var row: List<Text> = [label]
  for tally in [sums.ore, sums.waste] {
    row.extend([tally.cells.with_commas(), tally.grade_sum.with_commas()])
  }

  row + [sums.estimated().grade_sum.with_commas()]
}

fn closing_table(model: Model, sums: Totals) -> Text {
  survey = model.survey else return variation(sums)
  unestimated = sums.unestimated
  rows: List<List<Text>> = [
    ["", "cells", "tonnes", "grade", "metal", "flattened"],
    weighed_row(survey, "ore", sums.ore),
    weighed_row(survey, "waste", sums.waste),
    weighed_row(survey, "estimated", sums.estimated()),
    ["unestimated", unestimated.cells.with_commas(), tonnes(survey, unestimated), "-", "-", "-"],
  ]

  "{format_rows(rows)}Largest change to a grade: {per_cell(model, sums.largest_change)}\n"
}

fn weighed_row(survey: Survey, label: Str, tally: Tally) -> List<Text> {
  [
    label,
    tally.cells.with_commas(),
    tonnes(survey, tally),
    grade(survey, tally),
    metal(survey, tally),
    percent_flattened(tally),
  ]
}

fn tonnes(survey: Survey, tally: Tally) -> Text { survey.tonnes(tally.weight).text().with_commas() }

fn metal(survey: Survey, tally: Tally) -> Text { survey.metal(tally.weight).text().with_commas() }

fn grade(survey: Survey, tally: Tally) -> Text {
  tally.weight.grade().map(units => numerals.fixed(units, survey.decimals)) else "-"
}

fn variation(sums: Totals) -> Text {
  rows: List<List<Text>> = [
    ["", "cells", "metal", "variance before", "variance after", "flattened"],
    variation_row("ore", sums.ore),
    variation_row("waste", sums.waste),
    variation_row("all", sums.estimated()),
  ]

  "{format_rows(rows)}Largest change to a cell: {Int(sums.largest_change).with_commas()}\n"
}

fn variation_row(label: Str, tally: Tally) -> List<Text> {
  variance = tally.variance()
  [
    label,
    tally.cells.with_commas(),
    tally.grade_sum.with_commas(),
    variance.map(both => both.original().to_fixed(2)) else "-",
    variance.map(both => both.kept.to_fixed(2)) else "-",
    percent_flattened(tally),
  ]
}

// It only says 0.00% if no variance at all was lost.
fn percent_flattened(tally: Tally) -> Text {
  percent = tally.variance()?.percent_lost() else return "-"
  if 0.0 < percent < 0.01 { "<0.01%" } else { "{percent.to_fixed(2)}%" }
}

test percent_flattened {
  Tally {} => "-"
  Tally { cells: 2, grade_sum: 2000, squares: 4_000_000 } => "0.00%"
  Tally { cells: 2, grade_sum: 2000, squares: 4_000_000, lost_squares: 2 } => "<0.01%"
  Tally { cells: 2, grade_sum: 4, squares: 8, lost_squares: 2 } => "100.00%"
}

// The first row has the titles, and the first column has labels. The rest are numbers.
fn format_rows(rows: [List<Text>]) -> Text {
  alignments = List.filled_by(rows[0].size, i => if i == 0 { Align.left } else { Align.right })
  unicode.format_table(rows, alignments)
}
