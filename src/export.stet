// Writes a packed file's boxes or cells as CSV, in the geologist's own coordinates.
import csv
import io
import ./boxes { CellBox }
import ./grid { Cell, Rock, air }
import ./numerals { Places }
import ./packed_file { PackedFile }
import ./survey { Survey, Weight, fine_places, input_places }
import ./unpacking { unpack }

pub fn write_boxes(file: PackedFile, add: fn([u8]) fails io.Error) {
  model = file.model()
  var rows = RowFormatter(model.rock_names)
  add(match model.survey {
    none => "x,y,z,x_cells,y_cells,z_cells,rock,metal\n"
    some(_) => "x,y,z,x_size,y_size,z_size,rock,tonnes,grade,metal\n"
  })

  for number in 0..model.shape.band_count() {
    for box in file.band(number).boxes {
      if box.rock == air { continue }
      (x, y, z) = model.locate(number, box.x, box.y, box.z)
      if model.survey is some(survey) {
        add(rows.format_surveyed_box(survey, x, y, z, box))
      } else {
        add(rows.format([x, y, z, box.width, box.depth, box.height], box.rock, box.grade_sum()))
      }
    }
  }
}

// The result has the columns that `pack` reads.
pub fn write_cells(file: PackedFile, add: fn([u8]) fails io.Error) {
  model = file.model()
  var rows = RowFormatter(model.rock_names)
  add(if model.survey is none { "x,y,z,rock,metal\n" } else { "x,y,z,rock,grade,density\n" })
  for number in 0..model.shape.band_count() {
    shape = model.shape.band_shape(number)
    for i, cell in unpack(file.band(number).boxes, shape) {
      if cell.rock == air { continue }
      row = i / shape.width
      (x, y, z) = model.locate(number, i % shape.width, row % shape.depth, row / shape.depth)
      if model.survey is some(survey) {
        add(rows.format_surveyed_cell(survey, x, y, z, cell))
      } else {
        add(rows.format([x, y, z], cell.rock, cell.grade))
      }
    }
  }
}

// There are millions of rows, so each name is quoted just once, and one buffer is reused.
type RowFormatter { quoted_names: List<Text>, line: List<u8> = [] }

fn RowFormatter.new(rock_names: [Text]) -> RowFormatter {
  RowFormatter { quoted_names: rock_names.map(name => quoted(name)) }
}

fn quoted(name: Text) -> Text {
  var row = ""
  csv.add_exact_row(edit row, [name], ',', :lf)
  row.trim_suffix("\n")
}

fn RowFormatter.format(edit self, numbers: [Int], rock: Rock, metal: Int) -> edit [u8] {
  @line.clear()
  for number in numbers {
    @line.extend_number(number, 10)
    @line.push(',')
  }

  @line.extend(@quoted_names[rock - 1])
  @line.push(',')
  @line.extend_number(metal, 10)
  @line.push('\n')
  @line[..]
}

// x, y and z number the box's first cell.
fn RowFormatter.format_surveyed_box(
  edit self,
  survey: Survey,
  x: Int,
  y: Int,
  z: Int,
  box: CellBox,
) -> edit [u8] {
  runs = [
    (survey.axes.x, x, box.width),
    (survey.axes.y, y, box.depth),
    (survey.axes.z, z, box.height),
  ]
  weight = Weight(survey.densities[box.rock - 1], box.area() * box.height, box.grade_sum())

  @line.clear()
  for (axis, first, count) in runs { @add_length(axis.middle(first, count), fine_places) }
  for (axis, _, count) in runs { @add_length(axis.cell_size * count, input_places) }
  @line.extend(@quoted_names[box.rock - 1])
  @line.push(',')
  numerals.write_amount(edit @line, survey.exact_tonnes(weight))
  @line.push(',')
  if box.is_estimated {
    numerals.write_fixed(edit @line, weight.grade() else panic("a box has cells"), survey.decimals)
    @line.push(',')
    numerals.write_amount(edit @line, survey.exact_metal(weight))
  } else {
    @line.push(',')
  }

  @line.push('\n')
  @line[..]
}

fn RowFormatter.format_surveyed_cell(
  edit self,
  survey: Survey,
  x: Int,
  y: Int,
  z: Int,
  cell: Cell,
) -> edit [u8] {
  @line.clear()
  @add_length(survey.axes.x.middle(x), fine_places)
  @add_length(survey.axes.y.middle(y), fine_places)
  @add_length(survey.axes.z.middle(z), fine_places)
  @line.extend(@quoted_names[cell.rock - 1])
  @line.push(',')
  if cell.is_estimated {
    numerals.write_fixed(edit @line, cell.grade, survey.decimals)
  }

  @line.push(',')
  numerals.write_short(edit @line, survey.densities[cell.rock - 1], input_places)
  @line.push('\n')
  @line[..]
}

fn RowFormatter.add_length(edit self, units: Int, places: Places) {
  numerals.write_short(edit @line, units, places)
  @line.push(',')
}
