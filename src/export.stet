// Writes a packed file's boxes or cells as CSV, in the geologist's own coordinates.
import csv
import io
import ./boxes { CellBox }
import ./grid { Cell, Rock, air }
import ./numerals { MixedNumber, Places }
import ./packed_file { PackedFile }
import ./survey { Survey, Weight, fine_places, input_places }
import ./unpacking { unpack }

pub fn write_boxes(file: PackedFile, add: fn([u8]) fails io.Error) {
  match file.model().survey {
    none => write_plain_boxes(file, add)
    some(survey) => write_block_boxes(file, survey, add)
  }
}

fn write_plain_boxes(file: PackedFile, add: fn([u8]) fails io.Error) {
  var row = RowBuffer(file.model().rock_names)
  add("x,y,z,x_cells,y_cells,z_cells,rock,metal\n")
  for_each_box(file, (x, y, z, box) => {
    for number in [x, y, z, box.width, box.depth, box.height] { row.add_integer(number) }
    row.add_rock(box.rock)
    row.add_integer(box.grade_sum())
    row.finish(add)
  })
}

fn write_block_boxes(file: PackedFile, survey: Survey, add: fn([u8]) fails io.Error) {
  var row = RowBuffer(file.model().rock_names)
  add("x,y,z,x_size,y_size,z_size,rock,tonnes,grade,metal\n")
  for_each_box(file, (x, y, z, box) => {
    axes = survey.axes
    runs = [(axes.x, x, box.width), (axes.y, y, box.depth), (axes.z, z, box.height)]
    for (axis, first, count) in runs { row.add_short(axis.middle(first, count), fine_places) }
    for (axis, _, count) in runs { row.add_short(axis.cell_size * count, input_places) }
    row.add_rock(box.rock)

    weight = Weight(survey.densities[box.rock - 1], box.area() * box.height, box.grade_sum())
    row.add_mixed(survey.exact_tonnes(weight))
    if box.is_estimated {
      row.add_fixed(weight.grade() else panic("a box has cells"), survey.decimals)
      row.add_mixed(survey.exact_metal(weight))
    } else {
      row.add_blank()
      row.add_blank()
    }

    row.finish(add)
  })
}

// The result has the columns that `pack` reads.
pub fn write_cells(file: PackedFile, add: fn([u8]) fails io.Error) {
  match file.model().survey {
    none => write_plain_cells(file, add)
    some(survey) => write_block_cells(file, survey, add)
  }
}

fn write_plain_cells(file: PackedFile, add: fn([u8]) fails io.Error) {
  var row = RowBuffer(file.model().rock_names)
  add("x,y,z,rock,metal\n")
  for_each_cell(file, (x, y, z, cell) => {
    for number in [x, y, z] { row.add_integer(number) }
    row.add_rock(cell.rock)
    row.add_integer(cell.grade)
    row.finish(add)
  })
}

fn write_block_cells(file: PackedFile, survey: Survey, add: fn([u8]) fails io.Error) {
  var row = RowBuffer(file.model().rock_names)
  add("x,y,z,rock,grade,density\n")
  for_each_cell(file, (x, y, z, cell) => {
    row.add_short(survey.axes.x.middle(x), fine_places)
    row.add_short(survey.axes.y.middle(y), fine_places)
    row.add_short(survey.axes.z.middle(z), fine_places)
    row.add_rock(cell.rock)
    if cell.is_estimated { row.add_fixed(cell.grade, survey.decimals) } else { row.add_blank() }
    row.add_short(survey.densities[cell.rock - 1], input_places)
    row.finish(add)
  })
}

// Visits each box that isn't air, with the x, y and z of its first cell.
inline fn for_each_box(file: PackedFile, visit: fn(Int, Int, Int, CellBox) fails io.Error) {
  model = file.model()
  for number in 0..model.shape.band_count() {
    for box in file.band(number).boxes {
      if box.rock == air { continue }
      (x, y, z) = model.locate(number, box.x, box.y, box.z)
      visit(x, y, z, box)
    }
  }
}

// Visits each unpacked cell that isn't air, with its x, y and z.
inline fn for_each_cell(file: PackedFile, visit: fn(Int, Int, Int, Cell) fails io.Error) {
  model = file.model()
  for number in 0..model.shape.band_count() {
    shape = model.shape.band_shape(number)
    for i, cell in unpack(file.band(number).boxes, shape) {
      if cell.rock == air { continue }
      row = i / shape.width
      (x, y, z) = model.locate(number, i % shape.width, row % shape.depth, row / shape.depth)
      visit(x, y, z, cell)
    }
  }
}

// There are millions of rows, so each name is quoted just once, one buffer is reused, and the
// helpers are inlined. Each value in `line` is followed by a comma.
type RowBuffer { quoted_names: List<Text>, line: List<u8> = [] }

fn RowBuffer.new(rock_names: [Text]) -> RowBuffer {
  RowBuffer { quoted_names: rock_names.map(name => quoted(name)) }
}

fn quoted(name: Text) -> Text {
  var row = ""
  csv.add_exact_row(edit row, [name], ',', :lf)
  row.trim_suffix("\n")
}

inline fn RowBuffer.add_blank(edit self) { @line.push(',') }

inline fn RowBuffer.add_rock(edit self, rock: Rock) {
  @line.extend(@quoted_names[rock - 1])
  @line.push(',')
}

inline fn RowBuffer.add_integer(edit self, number: Int) {
  @line.extend_number(number, 10)
  @line.push(',')
}

inline fn RowBuffer.add_fixed(edit self, units: Int, places: Places) {
  numerals.write_fixed(edit @line, units, places)
  @line.push(',')
}

inline fn RowBuffer.add_short(edit self, units: Int, places: Places) {
  numerals.write_short(edit @line, units, places)
  @line.push(',')
}

inline fn RowBuffer.add_mixed(edit self, number: MixedNumber) {
  numerals.write_mixed(edit @line, number)
  @line.push(',')
}

// Ends the row in place of its last comma, hands it to `add`, and starts the next.
inline fn RowBuffer.finish(edit self, add: fn([u8]) fails io.Error) {
  @line[@line.size - 1] = '\n'
  add(@line)
  @line.clear()
}
