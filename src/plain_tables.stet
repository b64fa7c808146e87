// The tables for a plain deposit, in cells and metal. Here a sum of grades is the metal itself.
import ./grid { Grade, Grid }
import ./tables { Part, Row, Style, format_rows, percent_flattened }
import ./totals { Tally, Totals }

pub fn style() -> Style { Style { grade, parts_table, closing_table, end_of_packing } }

fn grade(units: Grade) -> Text { Int(units).with_commas() }

fn parts_table(title: Str, parts: [Part]) -> List<Row> {
  var rows: List<Row> = [
    [title, "ore cells", "ore metal", "waste cells", "waste metal", "all metal"],
  ]
  for Part { label, sums } in parts {
    rows.push([
      label,
      sums.ore.cells.with_commas(),
      sums.ore.grade_sum.with_commas(),
      sums.waste.cells.with_commas(),
      sums.waste.grade_sum.with_commas(),
      sums.estimated().grade_sum.with_commas(),
    ])
  }

  rows
}

fn closing_table(sums: Totals) -> Text {
  rows: List<Row> = [
    ["", "cells", "metal", "variance before", "variance after", "flattened"],
    closing_row("ore", sums.ore),
    closing_row("waste", sums.waste),
    closing_row("all", sums.estimated()),
  ]

  "{format_rows(rows)}Largest change to a cell: {grade(sums.largest_change)}\n"
}

fn closing_row(label: Str, tally: Tally) -> Row {
  variance = tally.variance()
  [
    label,
    tally.cells.with_commas(),
    tally.grade_sum.with_commas(),
    variance?.original().to_fixed(2) else "-",
    variance?.kept.to_fixed(2) else "-",
    percent_flattened(tally),
  ]
}

fn end_of_packing(_deposit: Grid) -> Text { "" }
