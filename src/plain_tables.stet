// The tables for a plain deposit, in cells and metal. Here a sum of grades is the metal itself.
import ./grid { Grade, Grid }
import ./tables { Row, Style, format_rows, percent_flattened }
import ./totals { Tally, Totals }

pub fn style() -> Style {
  Style { grade, part_titles, part_row, closing_table, end_of_packing }
}

fn grade(units: Grade) -> Text { Int(units).with_commas() }

fn part_titles(label: Str) -> Row {
  [label, "ore cells", "ore metal", "waste cells", "waste metal", "all metal"]
}

fn part_row(label: Str, sums: Totals) -> Row {
  var row: Row = [label]
  for tally in [sums.ore, sums.waste] {
    row.extend([tally.cells.with_commas(), tally.grade_sum.with_commas()])
  }

  row + [sums.estimated().grade_sum.with_commas()]
}

fn closing_table(sums: Totals) -> Text {
  rows: List<Row> = [
    ["", "cells", "metal", "variance before", "variance after", "flattened"],
    closing_row("ore", sums.ore),
    closing_row("waste", sums.waste),
    closing_row("all", sums.estimated()),
  ]

  "{format_rows(rows)}Largest change to a cell: {grade(sums.largest_change)}\n"
}

fn closing_row(label: Str, tally: Tally) -> Row {
  variance = tally.variance()
  [
    label,
    tally.cells.with_commas(),
    tally.grade_sum.with_commas(),
    variance?.original().to_fixed(2) else "-",
    variance?.kept.to_fixed(2) else "-",
    percent_flattened(tally),
  ]
}

fn end_of_packing(_deposit: Grid) -> Text { "" }
