import random
import ./samples { Sample }

fn batch_at(places: [(i32, i32, i32)]) -> Batch {
  var batch = Batch()
  for (x, y, z) in places {
    batch.add(Position { x, y, z }, batch.rock_number("skarn"), 5)
  }

  batch
}

test "cells in any order and any batches make the same grid" (sample: Sample) {
  // The corners fix the grid's bounds, so they can't be air.
  var deposit = sample.grid()
  deposit.cells[0].rock = 1
  deposit.cells[deposit.cells.size - 1].rock = 1

  var rng = random.new(sample.seed), indexes = List.filled_by(deposit.cells.size, i => i)
  rng.shuffle(edit indexes)
  var batches = List.filled(4, Batch())
  for name in reverse deposit.rock_names { _ = batches[3].rock_number(name) }
  for i in indexes.filter(i => deposit.cells[i].rock != air) {
    position = Position {
      x: deposit.origin.x + i32(i % sample.width),
      y: deposit.origin.y + i32(i / sample.width % sample.depth),
      z: deposit.origin.z + i32(i / sample.width / sample.depth),
    }

    edit batch = batches[rng.below(3)]
    rock = batch.rock_number(deposit.rock_names[deposit.cells[i].rock - 1])
    batch.add(position, rock, deposit.cells[i].metal)
  }

  expect arrange(batches) == deposit
}

test "a cell that's given twice is refused, and so is a deposit with none" {
  expect arrange([batch_at([(1, 2, 3), (0, 0, 0)]), batch_at([(1, 2, 3)])]) fails :repeated(
    Position { x: 1, y: 2, z: 3 }
  )
  expect arrange([Batch()]) fails :no_cells
}

test "a grid that's too large is refused before it's made" {
  expect arrange([batch_at([(0, 0, 0), (1023, 1023, 1024)])]) fails :too_large(1024, 1024, 1025)
  expect arrange([batch_at([(0, 0, 0), (0, max_span, 0)])]) fails :too_large(1, 1_048_577, 1)
  expect arrange([batch_at([(i32.min_value(), 0, 0), (i32.max_value(), 0, 0)])]) fails :too_large(
    4_294_967_296,
    1,
    1,
  )
}

test "there can be 65,535 rock types, and no more" {
  var batch = Batch()
  for x in 0..65_535 {
    batch.add(Position { x: i32(x), y: 0, z: 0 }, batch.rock_number("{x}"), 0)
  }

  expect arrange([batch]).rock_names.size == 65_535
  expect arrange([batch, batch_at([(0, 1, 0)])]) fails :too_many_rock_types
  expect batch.rock_number("skarn") fails :too_many_rock_types
}
