// Puts together what `pack`, `bench` and `report` print.
import ./block_tables
import ./boxes { Rules }
import ./grid { Grid, Shape }
import ./merge { Trial }
import ./packed { Model }
import ./plain_tables
import ./tables { Row, Style, format_rows, percent_flattened }
import ./totals { Totals }

pub fn of_packing(deposit: Grid, trials: [Trial], kept: Trial) -> Text {
  var rows: List<Row> = [["order", "boxes", "bytes", "flattened"]]
  for trial in trials {
    var row: Row = [
      trial.model.order.name,
      trial.box_count.with_commas(),
      trial.file.size.with_commas(),
      percent_flattened(trial.totals.estimated()),
    ]

    if trial.model.order == kept.model.order { row.push("kept") }
    rows.push(row)
  }

  style = style_of(kept.model)
  ending = style.closing_table(kept.totals) + style.end_of_packing(deposit)
  [heading(kept.model, style), format_rows(rows), ending].join("\n")
}

// `rocks` has the bench's totals for each of the model's rock types.
pub fn of_bench(model: Model, z: Int, rocks: [Totals], whole: Totals) -> Text {
  style = style_of(model)
  var rows: List<Row> = [style.part_titles("rock")]
  for i, rock in rocks {
    if rock.estimated().cells + rock.unestimated.cells > 0 {
      rows.push(style.part_row(model.rock_names[i], rock))
    }
  }

  title = "Bench {model.bench_name(z)}, {describe_rules(model.rules, style)}\n"
  [title, format_rows(rows), style.closing_table(whole)].join("\n")
}

// `benches` has the totals for each bench, from the lowest up.
pub fn of_deposit(model: Model, benches: [Totals]) -> Text {
  style = style_of(model)
  var rows: List<Row> = [style.part_titles("bench") + ["flattened"]]
  for level, bench in benches {
    name = model.bench_name(level + model.origin.z)
    rows.push(style.part_row(name, bench) + [percent_flattened(bench.estimated())])
  }

  closing = style.closing_table(totals.combined(benches))
  [heading(model, style), format_rows(rows), closing].join("\n")
}

fn style_of(model: Model) -> Style {
  match model.survey {
    none => plain_tables.style()
    some(survey) => block_tables.style(survey)
  }
}

fn heading(model: Model, style: Style) -> Text {
  Shape { width, depth, height } = model.shape
  rules = describe_rules(model.rules, style)
  "Grid {width} x {depth} x {height}, {rules}, order {model.order.name}\n"
}

fn describe_rules(rules: Rules, style: Style) -> Text {
  lumping = if rules.lumps_waste { ", waste lumped" } else { "" }
  "cutoff {style.grade(rules.cutoff)}, tolerance {style.grade(rules.tolerance)}{lumping}"
}
