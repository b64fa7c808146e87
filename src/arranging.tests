import random
import ./bad_deposit { Fault }
import ./samples { Sample }

fn batch_at(places: [(i32, i32, i32)]) -> Batch {
  var batch = Batch()
  for (x, y, z) in places {
    batch.add(Position { x, y, z }, Cell { rock: batch.rock_number("skarn"), grade: 5 })
  }

  batch
}

fn fault_of(batches: [Batch]) -> Fault? {
  _ = arrange(batches) catch bad { return bad.fault }
  none
}

test "cells in any order and any batches make the same grid" (sample: Sample) {
  // The corners fix the grid's bounds, so they can't be air.
  var deposit = sample.grid()
  deposit.cells[0].rock = 1
  deposit.cells[deposit.cells.size - 1].rock = 1

  var rng = random.new(sample.seed), indexes = List.filled_by(deposit.cells.size, i => i)
  rng.shuffle(edit indexes)
  var batches = List.filled(4, Batch())
  for name in reverse deposit.rock_names { _ = batches[3].rock_number(name) }
  for i in indexes.filter(i => deposit.cells[i].rock != air) {
    position = Position {
      x: deposit.origin.x + i32(i % sample.width),
      y: deposit.origin.y + i32(i / sample.width % sample.depth),
      z: deposit.origin.z + i32(i / sample.width / sample.depth),
    }

    edit batch = batches[rng.below(3)]
    rock = batch.rock_number(deposit.rock_names[deposit.cells[i].rock - 1])
    batch.add(position, Cell { ..deposit.cells[i], rock })
  }

  expect arrange(batches) == deposit
}

test "a cell that's given twice is refused, and so is a deposit with none" {
  expect fault_of([batch_at([(1, 2, 3), (0, 0, 0)]), batch_at([(1, 2, 3)])])
    == :repeated(Position { x: 1, y: 2, z: 3 })
  expect fault_of([Batch()]) == :no_cells
}

test "a grid that's too large is refused before it's made" {
  expect fault_of([batch_at([(0, 0, 0), (1023, 1023, 1024)])]) == :too_large(1024, 1024, 1025)
  expect fault_of([batch_at([(0, 0, 0), (0, max_span, 0)])]) == :too_large(1, 1_048_577, 1)
  expect fault_of([batch_at([(i32.min_value(), 0, 0), (i32.max_value(), 0, 0)])])
    == :too_large(4_294_967_296, 1, 1)
}

test "a stray cell is refused along any axis, and in any batch" {
  (x, y, z): (i32, i32, i32) = each((-99_999, 0, 0), (0, 99_999, 0), (0, 0, 99_999))
  (deposit, stray) = (batch_at([(0, 0, 0), (15, 15, 15)]), batch_at([(x, y, z)]))
  expect fault_of(each([deposit, stray], [stray, deposit])) == :nearly_all_air(
    3,
    Position { x: min(x, 0), y: 0, z: 0 },
    Position { x: 15, y: max(y, 15), z: max(z, 15) },
  )
}

fn is_allowed(width: i32, depth: i32, height: i32, cell_count: Int) -> Bool {
  low = Position { x: 1, y: 1, z: 1 }
  bounds = Bounds { low, high: Position { x: width, y: depth, z: height } }
  _ = shape_within(bounds, cell_count, none) catch BadDeposit {
    fault: :nearly_all_air(_, _, _),
    ..,
  } {
    return false
  }

  true
}

test is_allowed {
  256, 256, 256, 2            => true   // 16,777,216 places
  97, 257, 673, 2             => false  // one more
  1000, 20_000, 1, 20_000     => true   // 1,000 places for each cell
  3, 7, 952_381, 20_000       => false  // one more
  1024, 1024, 1024, 1_073_742 => true
  1024, 1024, 1024, 1_073_741 => false
}

test "there can be 65,535 rock types, and no more" {
  var batch = Batch()
  for x in 0..65_535 {
    batch.add(Position { x: i32(x), y: 0, z: 0 }, Cell { rock: batch.rock_number("{x}") })
  }

  expect arrange([batch]).rock_names.size == 65_535
  expect fault_of([batch, batch_at([(0, 1, 0)])]) == :too_many_rock_types
  expect batch.rock_number("skarn") fails BadDeposit { fault: :too_many_rock_types, .. }
}
