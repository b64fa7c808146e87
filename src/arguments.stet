// Reads the arguments whose meaning depends on whether the deposit is a block model.
import cli
import ./block_csv { Field, Format }
import ./csv_rows
import ./grid { Grade }
import ./numerals { Numeral, Places }
import ./survey { CellSize, Survey, fine_places, is_in_cell }

const default_decimals = 3

pub fn invalid(message: LogLine) -> cli.Error { cli.invalid("orebox", message) }

// Returns none if the input isn't a block model.
pub fn block_format(cell: Text?, columns: Text?, decimals: Text?) -> Format? {
  sizes = cell else {
    if columns is not none { fail invalid("--columns needs --cell") }
    if decimals is not none { fail invalid("--decimals needs --cell") }
    return none
  }

  var format = Format {
    cell_sizes: parse_cell_sizes(sizes) else fail invalid(
      "--cell takes three sizes, above 0 and at most 1000, with up to 4 decimals"
    ),
    column_names: Field.all.map(field => "{field.name}"),
    decimals: default_decimals,
  }

  if columns is some(names) {
    format.column_names = parse_names(names)
      else fail invalid("--columns takes six distinct names, for x, y, z, rock, grade and density")
  }

  if decimals is some(count) {
    format.decimals = parse_places(count) else fail invalid("--decimals must be from 0 to 6")
  }

  format
}

fn parse_cell_sizes(text: Str) -> [CellSize; 3]? {
  [x, y, z] = text.split(',').map(size => parse_cell_size(size.trim())) else return none
  [try x, try y, try z]
}

fn parse_cell_size(text: Str) -> CellSize? {
  CellSize.of(try numerals.parse(text, survey.input_places))
}

fn parse_names(text: Str) -> List<Text>? {
  names = text.split(',').map(name => "{csv_rows.unpadded(name)}")
  if names.size != Field.all.size or names.any(name => name.is_empty()) { return none }
  if Set.of(names.map(name => name.lower_ascii())).size < names.size { return none }
  names
}

fn parse_places(text: Str) -> Places? { Places.of(try numerals.parse(text, 0)) }

// Reads a cutoff or a tolerance, which only a block model may give with decimals.
pub fn grade(option: LogLine, text: Str, format: Format?) -> Grade {
  decimals = format?.decimals else return Grade(integer(option, text, 0, Grade.max_value()))
  if numerals.parse(text, decimals) is some(units) and Grade.of(units) is some(grade) {
    return grade
  }

  fail invalid("{option} has to be {block_csv.grade_range(decimals)}")
}

// Which of the two it has to be isn't known until the packed file is open.
pub type BenchName = Text
  where Numeral.read(it) is not none, "has to be an integer, or a block model's elevation"

// The result may be outside the grid. It's none if the elevation is beyond any grid.
pub fn bench_number(name: BenchName, survey: Survey?) -> Int? {
  claim if succeeds and survey is none { result == name.to_int() }
  claim if succeeds and survey?.axes is some(axes) and result is some(z) {
    parse_elevation(name) is some(elevation) and is_in_cell(axes.z, z, elevation)
  }

  axes = survey?.axes else return integer("Z", name, i32.min_value(), i32.max_value())
  axes.z.cell_holding(try parse_elevation(name))
}

// Every floor is a whole number of fine units, so rounding down can't cross one.
fn parse_elevation(text: Str) -> Int? { (try Numeral.read(text)).units_rounded_down(fine_places) }

fn integer(name: LogLine, text: Str, least: Int, most: Int) -> Int {
  number = text.to_int() else fail invalid("{name} has to be an integer")
  if number < least or number > most { fail invalid("{name} must be from {least} to {most}") }
  number
}
