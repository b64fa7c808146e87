// Reads the arguments whose meaning depends on whether the deposit is a block model.
import cli
import ./block_csv { Field, Format }
import ./grid { Metal }
import ./numerals { Places }
import ./survey { CellSize }

const default_decimals = 3

pub fn invalid(message: LogLine) -> cli.Error { cli.invalid("orebox", message) }

// Returns none if the input isn't a block model.
pub fn block_format(cell: Text?, columns: Text?, decimals: Text?) -> Format? {
  sizes = cell else {
    if columns is not none { fail invalid("--columns needs --cell") }
    if decimals is not none { fail invalid("--decimals needs --cell") }
    return none
  }

  var format = Format {
    cell_sizes: parse_cell_sizes(sizes) else fail invalid(
      "--cell takes three sizes, above 0 and at most 1000, with up to 4 decimals"
    ),
    column_names: Field.all.map(field => "{field.name}"),
    decimals: default_decimals,
  }

  if columns is some(names) {
    format.column_names = parse_names(names)
      else fail invalid("--columns takes six distinct names, for x, y, z, rock, grade and density")
  }

  if decimals is some(count) {
    format.decimals = parse_places(count) else fail invalid("--decimals must be from 0 to 6")
  }

  format
}

fn parse_cell_sizes(text: Str) -> [CellSize; 3]? {
  [x, y, z] = text.split(',').map(size => parse_cell_size(size.trim())) else return none
  [try x, try y, try z]
}

fn parse_cell_size(text: Str) -> CellSize? { CellSize.of(try numerals.parse(text, survey.places)) }

fn parse_names(text: Str) -> List<Text>? {
  names = text.split(',').map(name => "{name.trim()}")
  if names.size != Field.all.size or names.any(name => name.is_empty()) { return none }
  if Set.of(names.map(name => name.lower_ascii())).size < names.size { return none }
  names
}

fn parse_places(text: Str) -> Places? { Places.of(try numerals.parse(text, 0)) }

// Reads a cutoff or a tolerance, which is a grade for a block model, and otherwise metal.
pub fn amount(option: LogLine, text: Str, format: Format?) -> Metal {
  decimals = format?.decimals else return Metal(integer(option, text, 0, Metal.max_value()))
  if numerals.parse(text, decimals) is some(units) and Metal.of(units) is some(grade) {
    return grade
  }

  fail invalid("{option} has to be {block_csv.grade_range(decimals)}")
}

fn integer(name: LogLine, text: Str, least: Int, most: Int) -> Int {
  number = text.to_int() else fail invalid("{name} has to be an integer")
  if number < least or number > most { fail invalid("{name} must be from {least} to {most}") }
  number
}
