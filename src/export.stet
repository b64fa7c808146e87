// Writes a packed file's boxes or cells as CSV, in the geologist's own coordinates.
import csv
import io
import ./grid { Rock, air }
import ./packed_file { PackedFile }
import ./unpacking { unpack }

pub fn write_boxes(file: PackedFile, add: fn([u8]) fails io.Error) {
  model = file.model()
  var rows = RowFormatter(model.rock_names)
  add("x,y,z,x_cells,y_cells,z_cells,rock,metal\n")
  for number in 0..model.shape.band_count() {
    for box in file.band(number).boxes {
      if box.rock == air { continue }
      (x, y, z) = model.locate(number, box.x, box.y, box.z)
      add(rows.format([x, y, z, box.width, box.depth, box.height], box.rock, box.metal()))
    }
  }
}

// The result has the columns that `pack` reads.
pub fn write_cells(file: PackedFile, add: fn([u8]) fails io.Error) {
  model = file.model()
  var rows = RowFormatter(model.rock_names)
  add("x,y,z,rock,metal\n")
  for number in 0..model.shape.band_count() {
    shape = model.shape.band_shape(number)
    for i, cell in unpack(file.band(number).boxes, shape) {
      if cell.rock == air { continue }
      row = i / shape.width
      (x, y, z) = model.locate(number, i % shape.width, row % shape.depth, row / shape.depth)
      add(rows.format([x, y, z], cell.rock, cell.metal))
    }
  }
}

// There are millions of rows, so each name is quoted just once, and one buffer is reused.
type RowFormatter { quoted_names: List<Text>, line: List<u8> = [] }

fn RowFormatter.new(rock_names: [Text]) -> RowFormatter {
  RowFormatter { quoted_names: rock_names.map(name => quoted(name)) }
}

fn quoted(name: Text) -> Text {
  var row = ""
  csv.add_exact_row(edit row, [name], ',', :lf)
  row.trim_suffix("\n")
}

fn RowFormatter.format(edit self, numbers: [Int], rock: Rock, metal: Int) -> edit [u8] {
  @line.clear()
  for number in numbers {
    @line.extend_number(number, 10)
    @line.push(',')
  }

  @line.extend(@quoted_names[rock - 1])
  @line.push(',')
  @line.extend_number(metal, 10)
  @line.push('\n')
  @line[..]
}
