import random
import ./grow { Order }
import ./samples { Sample }

fn plain(last_rock: Rock) -> Kinds { Kinds { last_rock, allows_unestimated: false } }

const surveyed = Kinds { last_rock: 3, allows_unestimated: true }

test "decoding undoes encoding" (sample: Sample, order: Order) {
  (deposit, kinds) = each((sample.grid(), plain(3)), (sample.partly_estimated(), surveyed))
  band = deposit.band(0)
  found = grow.cover(band, sample.rules(), order)
  expect decode(encode(found, band.shape, kinds), band.shape, kinds) == found
}

test "the largest swings in grade and the last rock type read back" {
  shape = Shape { width: 6, depth: 1, height: 1 }
  most = Int(Grade.max_value())
  rock = Rock.max_value()
  found: List<CellBox> = [
    CellBox { x: 0, y: 0, z: 0, rock, grade_sum_per_bench: most },
    CellBox { x: 1, y: 0, z: 0, rock, grade_sum_per_bench: 0 },
    CellBox { x: 2, y: 0, z: 0, width: 4, rock, grade_sum_per_bench: 4 * most - 1 },
  ]
  expect decode(encode(found, shape, plain(rock)), shape, plain(rock)) == found
}

test "a box that would stick out of the band is refused" {
  found: List<CellBox> = [
    CellBox { x: 0, y: 0, z: 0, rock: air, grade_sum_per_bench: 0 },
    CellBox { x: 1, y: 0, z: 0, width: 2, rock: air, grade_sum_per_bench: 0 },
  ]
  encoded = encode(found, Shape { width: 3, depth: 1, height: 1 }, plain(1))
  expect decode(encoded, Shape { width: 2, depth: 1, height: 1 }, plain(1)) fails Malformed {}
}

test "a box can't be placed over another" {
  var surface = Surface(Shape { width: 2, depth: 2, height: 1 })
  expect surface.place(CellBox { x: 1, y: 0, z: 0, depth: 2, rock: 1, grade_sum_per_bench: 0 })
  expect not surface.place(CellBox { x: 0, y: 1, z: 0, width: 2, rock: 1, grade_sum_per_bench: 0 })
}

test "a changed byte is refused, or still gives boxes that fill the band" (sample: Sample) {
  (deposit, kinds) = each((sample.grid(), plain(3)), (sample.partly_estimated(), surveyed))
  band = deposit.band(0)
  var input = encode(grow.cover(band, sample.rules(), :even), band.shape, kinds)
  var rng = random.new(sample.seed)
  input[rng.below(input.size)] = u8(rng.below(256))
  is_sound = {
    found = decode(input, band.shape, kinds)
    found.sum(box => box.area() * box.height) == band.shape.volume()
      and found.all(box => box.fits(band.shape) and box.rock <= 3)
  } catch Malformed(_) {
    true
  }

  expect is_sound
}
