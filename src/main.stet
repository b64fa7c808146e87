// The orebox command. This module has the command line, and the others take and return values.
import cli
import io
import system
import ./batches
import ./boxes { Rules }
import ./cell_csv
import ./grid { Grid, Metal }
import ./grow { Order }
import ./merge
import ./reports

// Merges the cells of an ore model into boxes, keeping each bench's metal exact and ore apart from
// waste.
type Command =
  | pack(cells: cli.File, PackOptions)  // merge a CSV file of x, y, z, rock and metal

data PackOptions {
  out: cli.File,      // the packed file to write
  cutoff: Metal,      // the least metal in a cell of ore
  tolerance: Metal?,  // how far a box's cells may differ (default: a quarter of the cutoff)
  order: Order?,      // try only this growth order
}

Command is cli.Cli
PackOptions is cli.Cli { out as "-o --out", order as "--order" }

// Nothing is saved unless those very bytes have passed the audit.
claim before io.save(_, saved, _) { merge.passes_audit(file: saved) returned true }

fn pack(cells: Path, options: PackOptions) {
  if io.is_same_file(cells, options.out.path()) { fail cli.invalid("orebox", "--out is the input") }

  deposit = read_deposit(cells)
  rules = Rules { cutoff: options.cutoff, tolerance: options.tolerance else (options.cutoff / 4) }
  orders = Order.all.filter(order => options.order is none or options.order == order)
  trials = merge.compare(deposit, rules, orders)
  kept = merge.smallest(trials)
  if not merge.passes_audit(kept.file, deposit, rules) {
    panic("the packed boxes don't match the cells, so nothing was saved")
  }

  io.save(options.out.path(), kept.file)
  print(reports.of_packing(trials, kept))
}

fn read_deposit(cells: Path) -> Grid {
  rows = cell_csv.read(io.read(cells))  // The text is freed here, before the grid is made.
  batches.arrange(rows)
}

fn print(text: Str) { io.with_stdout(add => add(text)) }

fn run(command: Command) {
  match command {
    :pack(cells, options) => pack(cells.path(), options)
  }
}

fn main() -> u8 {
  run(cli.read<Command>("orebox")) catch e {
    return match e {
      cli.Error(usage) => cli.report(usage)
      else => io.report(1, "orebox: {e}")
    }
  }

  0
}
