// What the tables of a plain deposit and of a block model have in common.
import unicode { Align }
import ./grid { Grade, Grid }
import ./totals { Tally, Totals }

// All that differs between them. plain_tables.stet and block_tables.stet each fill in one.
// A part is a bench or a rock type, and its table's first column is the label that's passed in.
pub data Style {
  grade: fn(Grade) -> Text,
  part_titles: fn(Str) -> Row,
  part_row: fn(Str, Totals) -> Row,
  closing_table: fn(Totals) -> Text,
  end_of_packing: fn(Grid) -> Text,  // Only `pack` prints this, after the closing table.
}

pub type Row = List<Text>

// It only says 0.00% if no variance at all was lost.
pub fn percent_flattened(tally: Tally) -> Text {
  percent = tally.variance()?.percent_lost() else return "-"
  if 0.0 < percent < 0.01 { "<0.01%" } else { "{percent.to_fixed(2)}%" }
}

test percent_flattened {
  Tally {} => "-"
  Tally { cells: 2, grade_sum: 2000, squares: 4_000_000 } => "0.00%"
  Tally { cells: 2, grade_sum: 2000, squares: 4_000_000, lost_squares: 2 } => "<0.01%"
  Tally { cells: 2, grade_sum: 4, squares: 8, lost_squares: 2 } => "100.00%"
}

// The first row has the titles, and the first column has labels. The rest are numbers.
pub fn format_rows(rows: [Row]) -> Text {
  alignments = List.filled_by(rows[0].size, i => if i == 0 { Align.left } else { Align.right })
  unicode.format_table(rows, alignments)
}
