// Compresses the boxes of one band.
//
// No position is stored, since each box starts at the first place in scan order that's still free.
// What's stored for a box is its rock type, grade, width, depth, height and spare units. The rock
// type and the grade are guessed from the boxes beside and below its low corner. A block model
// also stores whether each box is estimated, and no grade for one that isn't.
import leb128
import ./boxes { CellBox }
import ./grid { Grade, Offset, Rock, Shape, Span, air }
import ./range_coder { Chance, Decoder, Encoder, Malformed, NumberModel }

// The kinds of box that a deposit can have.
pub data Kinds { last_rock: Rock, allows_unestimated: Bool }

// `found` has to cover the band, in the order that `grow.cover` gives.
pub fn encode(found: [CellBox], shape: Shape, kinds: Kinds) -> List<u8> {
  var encoder = Encoder(), models = Models(), surface = Surface(shape)
  for box in found {
    near = surface.neighbors(box.x, box.y)
    put_rock(edit encoder, edit models, near, kinds.last_rock, box.rock)
    if kinds.allows_unestimated and box.rock != air {
      encoder.put_bit(edit models.is_estimated[near.estimated_count()], box.is_estimated)
    }

    has_grade = box.rock != air and box.is_estimated
    if has_grade {
      guess = near.guess_grade(box.rock)
      encoder.put_number(edit models.like(guess).miss, Int(leb128.zigzag(box.grade() - guess)))
    }

    edit alike = models.like(Grade(box.grade()))
    encoder.put_number(edit alike.width, box.width - 1)
    encoder.put_number(edit alike.depth, box.depth - 1)
    encoder.put_number(edit alike.height, box.height - 1)
    if has_grade and box.area() > 1 {
      encoder.put_bit(edit alike.has_spare_units, box.spare_units() > 0)
      if box.spare_units() > 0 { encoder.put_choice(box.area() - 1, box.spare_units() - 1) }
    }

    if not surface.place(box) { panic("the boxes overlap or are out of order") }
  }

  encoder.finish()
}

// Returns boxes that cover the band exactly, or fails.
pub fn decode(input: [u8], shape: Shape, kinds: Kinds) -> List<CellBox> {
  var decoder = Decoder(input), models = Models(), surface = Surface(shape)
  var found = List<CellBox>()
  for z in 0..shape.height {
    for y in 0..shape.depth {
      for x in 0..shape.width {
        if surface.column(x, y).covered > z { continue }
        unplaced = read_box(edit decoder, edit models, surface.neighbors(x, y), shape, kinds)
        box = CellBox { ..unplaced, x, y, z }
        if not box.fits(shape) or not surface.place(box) { fail Malformed {} }
        found.push(box)
      }
    }
  }

  decoder.finish()
  found
}

fn read_box(
  edit decoder: Decoder,
  edit models: Models,
  near: Neighbors,
  shape: Shape,
  kinds: Kinds,
) -> CellBox {
  rock = read_rock(edit decoder, edit models, near, kinds.last_rock)
  var is_estimated = true, grade: Grade = 0
  if kinds.allows_unestimated and rock != air {
    is_estimated = decoder.bit(edit models.is_estimated[near.estimated_count()])
  }

  has_grade = rock != air and is_estimated
  if has_grade {
    guess = near.guess_grade(rock)
    miss = leb128.from_zigzag(u64(decoder.number(edit models.like(guess).miss)))
    grade = Grade.of(miss + guess) else fail Malformed {}
  }

  edit alike = models.like(grade)
  width = read_span(edit decoder, edit alike.width, shape.width)
  depth = read_span(edit decoder, edit alike.depth, shape.depth)
  height = read_span(edit decoder, edit alike.height, shape.height)
  area = width * depth
  var grade_sum_per_bench = area * grade
  if has_grade and area > 1 and decoder.bit(edit alike.has_spare_units) {
    if grade == Grade.max_value() { fail Malformed {} }  // No cell could hold a spare unit.
    grade_sum_per_bench += 1 + decoder.choice(area - 1)
  }

  CellBox { x: 0, y: 0, z: 0, width, depth, height, rock, is_estimated, grade_sum_per_bench }
}

fn read_span(edit decoder: Decoder, edit model: NumberModel, most: Span) -> Span {
  span = 1 + decoder.number(edit model)
  if span > most { fail Malformed {} }
  span
}

// Says whether it's each neighbor's rock type in turn, and gives its number if it's none of them.
fn put_rock(
  edit encoder: Encoder,
  edit models: Models,
  near: Neighbors,
  last_rock: Rock,
  rock: Rock,
) {
  for i, column in near.columns {
    if near.is_repeat(i) { continue }
    encoder.put_bit(edit models.is_same_rock[near.agreement()][i], rock == column.rock)
    if rock == column.rock { return }
  }

  encoder.put_choice(Int(last_rock) + 1, rock)
}

fn read_rock(edit decoder: Decoder, edit models: Models, near: Neighbors, last_rock: Rock) -> Rock {
  for i, column in near.columns {
    if near.is_repeat(i) { continue }
    if decoder.bit(edit models.is_same_rock[near.agreement()][i]) { return column.rock }
  }

  Rock(decoder.choice(Int(last_rock) + 1))
}

// What the coder has learned so far. Rich rock is noisier than poor rock and has smaller boxes, so
// grades of each bit width are learned separately.
type Models {
  is_same_rock: [[Chance; 3]; 4],
  is_estimated: [Chance; 4],
  by_grade: List<GradeModels>,
} where by_grade.size == 33

type GradeModels {
  miss: NumberModel = NumberModel(),
  width: NumberModel = NumberModel(),
  depth: NumberModel = NumberModel(),
  height: NumberModel = NumberModel(),
  has_spare_units: Chance = Chance(),
}

fn Models.new() -> Models {
  Models {
    is_same_rock: [[Chance(); 3]; 4],
    is_estimated: [Chance(); 4],
    by_grade: List.filled(33, GradeModels {}),
  }
}

fn Models.like(self, grade: Grade) -> edit GradeModels { @by_grade[u64(grade).bit_width()] }

// The boxes so far, as seen from above. Each column of the band has the number of its cells that
// are covered, and the rock type and grade of its top box.
type Surface { shape: Shape, columns: List<Column> } where columns.size == shape.area()
type Column { covered: u8 = 0, is_estimated: Bool = true, rock: Rock = air, grade: Grade = 0 }

fn Surface.new(shape: Shape) -> Surface {
  Surface { shape, columns: List.filled(shape.area(), Column {}) }
}

fn Surface.column(self, x: Offset, y: Offset) -> Column { @columns[@shape.index(x, y, 0)] }

// Returns false unless all of the box rests on the surface.
fn Surface.place(edit self, box: CellBox) -> Bool {
  top = Column {
    covered: u8(box.z + box.height),
    is_estimated: box.is_estimated,
    rock: box.rock,
    grade: Grade(box.grade()),
  }

  for y in box.y..box.y + box.depth {
    start = @shape.index(box.x, y, 0)
    for edit column in @columns[start..start + box.width] {
      if column.covered != box.z { return false }
      column = top
    }
  }

  true
}

// The boxes before a place along x, along y and along z. At an edge, the one below stands in.
type Neighbors { columns: [Column; 3] }

fn Surface.neighbors(self, x: Offset, y: Offset) -> Neighbors {
  Neighbors { columns: [@column(max(x - 1, 0), y), @column(x, max(y - 1, 0)), @column(x, y)] }
}

fn Neighbors.is_repeat(self, i: Int) -> Bool {
  @columns[..i].any(earlier => earlier.rock == @columns[i].rock)
}

// Which of the other two have the first one's rock type.
fn Neighbors.agreement(self) -> Int {
  Int(@columns[1].rock == @columns[0].rock) + 2 * Int(@columns[2].rock == @columns[0].rock)
}

fn Neighbors.estimated_count(self) -> Int { @columns.count(column => column.is_estimated) }

fn Column.has_grade_for(self, rock: Rock) -> Bool { @rock == rock and @is_estimated }

// The mean grade of those that have a grade for this rock type, or 0 if none does.
fn Neighbors.guess_grade(self, rock: Rock) -> Grade {
  count = @columns.count(column => column.has_grade_for(rock))
  total = @columns.sum(column => if column.has_grade_for(rock) { Int(column.grade) } else { 0 })
  if count == 0 { 0 } else { Grade(total / count) }
}
