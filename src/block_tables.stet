// The tables for a block model, in tonnes, grade and metal.
import ./grid { Grade, Grid }
import ./numerals
import ./survey { Survey }
import ./tables { Row, Style, format_rows, percent_flattened }
import ./totals { Tally, Totals }

pub fn style(survey: Survey) -> Style {
  Style {
    grade: grade(survey, _),
    part_titles,
    part_row: part_row(survey, _, _),
    closing_table: closing_table(survey, _),
    end_of_packing: end_of_packing(survey, _),
  }
}

fn grade(survey: Survey, units: Grade) -> Text { numerals.fixed(units, survey.decimals) }

fn part_titles(label: Str) -> Row {
  [label, "ore tonnes", "ore grade", "ore metal", "waste tonnes", "unestimated tonnes", "all metal"]
}

fn part_row(survey: Survey, label: Str, sums: Totals) -> Row {
  [
    label,
    tonnes(survey, sums.ore),
    weighted_grade(survey, sums.ore),
    metal(survey, sums.ore),
    tonnes(survey, sums.waste),
    tonnes(survey, sums.unestimated),
    metal(survey, sums.estimated()),
  ]
}

fn closing_table(survey: Survey, sums: Totals) -> Text {
  unestimated = sums.unestimated
  rows: List<Row> = [
    ["", "cells", "tonnes", "grade", "metal", "flattened"],
    closing_row(survey, "ore", sums.ore),
    closing_row(survey, "waste", sums.waste),
    closing_row(survey, "estimated", sums.estimated()),
    ["unestimated", unestimated.cells.with_commas(), tonnes(survey, unestimated), "-", "-", "-"],
  ]

  "{format_rows(rows)}Largest change to a grade: {grade(survey, sums.largest_change)}\n"
}

fn closing_row(survey: Survey, label: Str, tally: Tally) -> Row {
  [
    label,
    tally.cells.with_commas(),
    tonnes(survey, tally),
    weighted_grade(survey, tally),
    metal(survey, tally),
    percent_flattened(tally),
  ]
}

// This is where a positive mark for "not estimated", such as 9999, shows.
fn end_of_packing(survey: Survey, deposit: Grid) -> Text {
  highest = deposit.highest_grade().map(units => grade(survey, units)) else "-"
  "Highest grade: {highest}\n"
}

fn tonnes(survey: Survey, tally: Tally) -> Text { survey.tonnes(tally.weight).text().with_commas() }

fn metal(survey: Survey, tally: Tally) -> Text { survey.metal(tally.weight).text().with_commas() }

fn weighted_grade(survey: Survey, tally: Tally) -> Text {
  tally.weight.grade().map(units => numerals.fixed(units, survey.decimals)) else "-"
}
