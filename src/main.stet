// The orebox command: its arguments, its subcommands and its exit codes.
import cli
import io
import system
import ./arguments { BenchName }
import ./arranging
import ./block_csv { Format }
import ./boxes { Rules }
import ./cell_csv
import ./export
import ./grid { Grid, Grade, band_height }
import ./grow { Order }
import ./merge
import ./packed { Model }
import ./packed_file { PackedFile }
import ./reports
import ./totals { Totals }

// Merges the cells of an ore model into boxes, keeping each bench's metal exact and ore apart from
// waste.
type Command =
  // merge a CSV file of x, y, z, rock and metal, or a block model
  | pack(cells: cli.File, PackOptions)
  | bench(packed: cli.File, z: BenchName)  // total the bench that has this number or elevation
  | report(packed: cli.File)  // total every bench, and show the variation flattened
  | boxes(packed: cli.File)  // print the boxes as CSV
  | unpack(packed: cli.File)  // print the cells as CSV, with each box's metal shared evenly

data PackOptions {
  out: cli.File,     // the packed file to write
  cutoff: Text,      // the least metal in a cell of ore, or with --cell the least grade
  tolerance: Text?,  // how far a box's cells may differ (default: a quarter of the cutoff)
  lump_waste: Bool,  // apply the tolerance only to ore, and merge waste whatever its grade
  order: Order?,     // try only this growth order
  cell: Text?,       // read a block model whose cells have this size in meters
  columns: Text?,    // a block model's own names for x,y,z,rock,grade,density
  decimals: Text?,   // the decimals in a block model's grades, from 0 to 6 (default: 3)
  quiet: Bool,       // don't print the heading and the tables
}

Command is cli.Cli

PackOptions is cli.Cli {
  out as "-o --out"
  cutoff as "--cutoff N"
  tolerance as "--tolerance N"
  order as "--order"
  cell as "--cell X,Y,Z"
  columns as "--columns NAMES"
  decimals as "--decimals N"
}

// What the options say, once their numbers have been read.
data Request { format: Format?, cutoff: Grade, tolerance: Grade?, lumps_waste: Bool }

fn read_request(options: PackOptions) -> Request {
  claim if succeeds { result.lumps_waste == options.lump_waste }

  format = arguments.block_format(options.cell, options.columns, options.decimals)
  cutoff = arguments.grade("--cutoff", options.cutoff, format)
  tolerance = options.tolerance.map(text => arguments.grade("--tolerance", text, format))
  Request { format, cutoff, tolerance, lumps_waste: options.lump_waste }
}

// Nothing is saved unless those very bytes have passed the audit.
claim before io.save(_, saved, _) { merge.passes_audit(file: saved) returned true }
claim never uses files except [files.read, pack]

fn pack(cells: Path, options: PackOptions) {
  // What's saved keeps the rules for the cells that were read, with the cutoff, the tolerance and
  // the lumping that were asked for. Reading the options and the cells is only tested.
  claim before io.save(_, saved, _) {
    any read_request(given) returned asked {
      identical(given, options) and any read_deposit(path, format) returned read {
        identical(path, cells)
          and format == asked.format
          and merge.is_faithful_file(saved, read, rules_asked_for(asked))
      }
    }
  }

  // It succeeds only by saving to --out, and only once it has seen that this isn't the input.
  claim if succeeds { io.save returned _ }
  claim before io.save(path, _, _) {
    identical(path, options.out.path()) and io.is_same_file(cells, path) returned false
  }

  claim never uses files except [files.read, io.save]
  claim if options.quiet { print never called }

  request = read_request(options)
  out = options.out.path()
  if io.is_same_file(cells, out) { fail arguments.invalid("--out is the input") }
  if would_mix_with_tables(out) {
    fail arguments.invalid("--out is standard output, which is for the tables")
  }

  deposit = read_deposit(cells, request.format)
  tolerance = request.tolerance else (request.cutoff / 4)
  rules = Rules { cutoff: request.cutoff, tolerance, lumps_waste: request.lumps_waste }
  orders = Order.all.filter(order => options.order is none or options.order == order)
  trials = merge.compare(deposit, rules, orders)
  kept = merge.smallest(trials)
  if not merge.passes_audit(kept.file, deposit, rules) {
    panic("the packed boxes don't match the cells, so nothing was saved")
  }

  io.save(out, kept.file)
  if not options.quiet { print(reports.of_packing(deposit, trials, kept)) }
}

// A terminal or /dev/null keeps no file, so there's nothing for the tables to spoil.
fn would_mix_with_tables(out: Path) -> Bool {
  io.is_same_file(out, "/dev/stdout") and io.stat(out)?.kind != :char_device
}

spec fn rules_asked_for(request: Request) -> Rules {
  tolerance = request.tolerance else (request.cutoff / 4)
  Rules { cutoff: request.cutoff, tolerance, lumps_waste: request.lumps_waste }
}

// The text is freed as soon as it has been read, before the grid is made.
fn read_deposit(cells: Path, format: Format?) -> Grid {
  if format is some(block_format) {
    blocks = block_csv.read(io.read(cells), block_format)
    return blocks.arrange()
  }

  rows = cell_csv.read(io.read(cells))
  arranging.arrange(rows)
}

type NoSuchBench { z: Text, lowest: Text, highest: Text }

NoSuchBench is Shown {
  fn text(self) -> LogLine {
    "there's no bench {@z}: the benches are {@lowest} to {@highest}"
  }
}

fn no_such_bench(model: Model, asked: BenchName) -> NoSuchBench {
  // A bench's number is shown as it was read, so 007 is 7. An elevation is repeated as it was
  // typed, since reading it drops its finest decimals, and it may be too large to read at all.
  z: Text = if model.survey is none and asked.to_int() is some(number) { "{number}" } else { asked }
  NoSuchBench {
    z,
    lowest: model.bench_name(model.origin.z),
    highest: model.bench_name(model.top_bench()),
  }
}

fn bench(file: PackedFile, asked: BenchName) {
  // The totals that it shows are for the bench that was asked for, at the file's own cutoff.
  claim before reports.of_bench(_, shown_z, _, _) {
    arguments.bench_number(asked, file.model().survey) returns number and number == shown_z
  }

  claim before reports.of_bench(_, shown_z, shown_rocks, shown_whole) {
    any PackedFile.band(_, number) returned read {
      (model, at) = (file.model(), shown_z - file.model().origin.z - number * band_height)
      0 <= at < band_height
        and shown_rocks
          == totals.by_rock(read.boxes, at, model.rules, model.last_rock(), model.survey)
        and totals.by_bench(read.boxes, model.rules, read.benches, model.survey).get(at)
          == shown_whole
    }
  }

  model = file.model()
  z = arguments.bench_number(asked, model.survey) else fail no_such_bench(model, asked)
  if z < model.origin.z or z > model.top_bench() { fail no_such_bench(model, asked) }

  level = z - model.origin.z
  (band, z_in_band) = (file.band(level / band_height), level % band_height)
  rocks = totals.by_rock(band.boxes, z_in_band, model.rules, model.last_rock(), model.survey)
  whole = band.bench_totals(model)[z_in_band]
  print(reports.of_bench(model, z, rocks, whole))
}

fn report(file: PackedFile) {
  model = file.model()
  var benches = List<Totals>()
  for number in 0..model.shape.band_count() {
    benches.append(file.band(number).bench_totals(model))
  }

  print(reports.of_deposit(model, benches))
}

fn print_boxes(file: PackedFile) { io.with_stdout(add => export.write_boxes(file, add)) }

fn print_cells(file: PackedFile) { io.with_stdout(add => export.write_cells(file, add)) }

fn print(text: Str) { io.with_stdout(add => add(text)) }

fn run(command: Command) {
  match command {
    :pack(cells, options) => pack(cells.path(), options)
    :bench(packed, z) => bench(PackedFile.open(packed.path()), z)
    :report(packed) => report(PackedFile.open(packed.path()))
    :boxes(packed) => print_boxes(PackedFile.open(packed.path()))
    :unpack(packed) => print_cells(PackedFile.open(packed.path()))
  }
}

fn main() -> u8 {
  run(cli.read<Command>("orebox")) catch e {
    return match e {
      cli.Error(usage) => cli.report(usage)
      else => io.report(1, "orebox: {e}")
    }
  }

  0
}
