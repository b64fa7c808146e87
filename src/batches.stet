// Collects cells that come in any order. arranging.stet makes a grid of them.
import ./bad_deposit { BadDeposit }
import ./grid { Cell, Direction, Position, Rock }

// Some of a deposit's cells. Each batch numbers the rock types for itself, so that batches can be
// filled side by side.
pub type Batch {
  pub readonly rows: List<Row> = [],
  pub readonly rock_numbers: Map<Text, Rock> = Map(),
  pub readonly bounds: Bounds = Bounds {},
}

pub data Row { position: Position, cell: Cell }

pub fn Row.along(self, direction: Direction) -> i32 {
  // spacing.stet's claims use this too, so it mustn't skip an axis unnoticed.
  claim result == [@position.x, @position.y, @position.z][Int(direction)]

  match direction {
    :x => @position.x
    :y => @position.y
    :z => @position.z
  }
}

pub fn Batch.new() -> Batch { Batch {} }

pub fn Batch.rock_number(edit self, name: Str) -> Rock {
  if @rock_numbers.get(name) is some(earlier) { return earlier }
  number = Rock.of(@rock_numbers.size + 1) else fail BadDeposit { fault: :too_many_rock_types }
  @rock_numbers[name] = number
  number
}

// The cell's rock has to come from this batch's `rock_number`.
pub fn Batch.add(edit self, position: Position, cell: Cell) {
  @rows.push(Row { position, cell })
  @bounds.widen(Bounds { low: position, high: position })
}

// The lowest and highest coordinates so far, which start inside out.
pub data Bounds {
  low: Position = Position { x: i32.max_value(), y: i32.max_value(), z: i32.max_value() },
  high: Position = Position { x: i32.min_value(), y: i32.min_value(), z: i32.min_value() },
}

pub fn Bounds.widen(edit self, other: Bounds) {
  Bounds { low, high } = other
  @low = Position { x: min(@low.x, low.x), y: min(@low.y, low.y), z: min(@low.z, low.z) }
  @high = Position { x: max(@high.x, high.x), y: max(@high.y, high.y), z: max(@high.z, high.z) }
}
