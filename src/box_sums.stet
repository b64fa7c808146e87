// Lemmas about adding up an amount for each x and y, over a box or over a whole bench.
import ./boxes { CellBox, holds, lies_in }
import ./faithful { has_each_cell_once }
import ./grid { Shape }

pub spec fn over_box(box: CellBox, amount: fn(Int, Int) -> Int) -> Int {
  range_list(box.y, box.y + box.depth)
    .sum(y => range_list(box.x, box.x + box.width).sum(x => amount(x, y)))
}

pub spec fn over_bench(shape: Shape, amount: fn(Int, Int) -> Int) -> Int {
  range_list(0, shape.depth).sum(y => range_list(0, shape.width).sum(x => amount(x, y)))
}

// If each place of a bench is in exactly one box, the bench can be added up box by box.
pub proof fn cover_adds_up(found: [CellBox], shape: Shape, z: Int, amount: fn(Int, Int) -> Int) {
  require every box in found { lies_in(box, shape) }
  require has_each_cell_once(shape, found, z)
  claim found.sum(box => if box.z <= z < box.z + box.height { over_box(box, amount) } else { 0 })
    == over_bench(shape, amount)

  boxes_add_up_by_place(found, shape, z, amount)
}

// Adding up box by box counts each place of the bench once for every box that holds it.
proof fn boxes_add_up_by_place(
  found: [CellBox],
  shape: Shape,
  z: Int,
  amount: fn(Int, Int) -> Int,
) {
  require every box in found { lies_in(box, shape) }
  claim found.sum(box => if box.z <= z < box.z + box.height { over_box(box, amount) } else { 0 })
    == over_bench(shape, (x, y) => found.count(box => holds(box, x, y, z)) * amount(x, y))

  if found.last() is some(last) {
    spec earlier = found[..found.size - 1]
    boxes_add_up_by_place(earlier, shape, z, amount)
    box_adds_up_by_place(last, shape, z, amount)
    bench_sums_add(
      shape,
      (x, y) => earlier.count(box => holds(box, x, y, z)) * amount(x, y),
      (x, y) => if holds(last, x, y, z) { amount(x, y) } else { 0 },
      (x, y) => found.count(box => holds(box, x, y, z)) * amount(x, y),
    )
  }
}

proof fn box_adds_up_by_place(box: CellBox, shape: Shape, z: Int, amount: fn(Int, Int) -> Int) {
  require lies_in(box, shape)
  claim over_bench(shape, (x, y) => if holds(box, x, y, z) { amount(x, y) } else { 0 })
    == if box.z <= z < box.z + box.height { over_box(box, amount) } else { 0 }

  spec columns = range_list(0, shape.width)
  spec box_columns = range_list(box.x, box.x + box.width)
  prove every y in 0..shape.depth {
    columns.sum(x => if holds(box, x, y, z) { amount(x, y) } else { 0 })
      == if holds(box, box.x, y, z) { box_columns.sum(x => amount(x, y)) } else { 0 }
  } by {
    sum_of_window(shape.width, box.x, box.x + box.width, x => amount(x, y))
  }

  if box.z <= z < box.z + box.height {
    sum_same(
      range_list(0, shape.depth),
      y => columns.sum(x => if holds(box, x, y, z) { amount(x, y) } else { 0 }),
      y => if box.y <= y < box.y + box.depth { box_columns.sum(x => amount(x, y)) } else { 0 },
    )
    sum_of_window(shape.depth, box.y, box.y + box.depth, y => box_columns.sum(x => amount(x, y)))
  }
}

proof fn sum_of_window(size: Int, start: Int, end: Int, amount: fn(Int) -> Int) {
  require 0 <= start <= end
  claim range_list(0, size).sum(i => if start <= i < end { amount(i) } else { 0 })
    == range_list(start, min(end, size)).sum(amount)

  if size > 0 { sum_of_window(size - 1, start, end, amount) }
}

proof fn bench_sums_add(
  shape: Shape,
  first: fn(Int, Int) -> Int,
  second: fn(Int, Int) -> Int,
  both: fn(Int, Int) -> Int,
) {
  require every y in 0..shape.depth {
    every x in 0..shape.width { both(x, y) == first(x, y) + second(x, y) }
  }

  claim over_bench(shape, both) == over_bench(shape, first) + over_bench(shape, second)

  spec columns = range_list(0, shape.width)
  prove every y in 0..shape.depth {
    columns.sum(x => both(x, y)) == columns.sum(x => first(x, y)) + columns.sum(x => second(x, y))
  }
}

pub proof fn box_sum_scales(
  box: CellBox,
  factor: Int,
  amount: fn(Int, Int) -> Int,
  scaled: fn(Int, Int) -> Int,
) {
  require every y in box.y..box.y + box.depth {
    every x in box.x..box.x + box.width { scaled(x, y) == factor * amount(x, y) }
  }

  claim over_box(box, scaled) == factor * over_box(box, amount)

  spec columns = range_list(box.x, box.x + box.width)
  prove every y in box.y..box.y + box.depth {
    columns.sum(x => scaled(x, y)) == factor * columns.sum(x => amount(x, y))
  } by {
    sum_scales(box.x, box.x + box.width, factor, x => amount(x, y), x => scaled(x, y))
  }

  sum_scales(
    box.y,
    box.y + box.depth,
    factor,
    y => columns.sum(x => amount(x, y)),
    y => columns.sum(x => scaled(x, y)),
  )
}

proof fn sum_scales(
  start: Int,
  end: Int,
  factor: Int,
  amount: fn(Int) -> Int,
  scaled: fn(Int) -> Int,
) {
  require every i in start..end { scaled(i) == factor * amount(i) }
  claim range_list(start, end).sum(scaled) == factor * range_list(start, end).sum(amount)
  decreases max(end - start, 0)

  if end > start { sum_scales(start, end - 1, factor, amount, scaled) }
}

// The sum when a box's first `count` cells, in scan order, have one amount and the rest another.
pub proof fn two_amounts_add_up(
  box: CellBox,
  count: Int,
  first: Int,
  rest: Int,
  amount: fn(Int, Int) -> Int,
) {
  require 0 <= count <= box.width * box.depth
  require every y in box.y..box.y + box.depth {
    every x in box.x..box.x + box.width {
      amount(x, y) == if (y - box.y) * box.width + x - box.x < count { first } else { rest }
    }
  }

  claim over_box(box, amount) == count * first + (box.width * box.depth - count) * rest

  prove every y in box.y..box.y + box.depth {
    spec before = (y - box.y) * box.width
    every n in 0..box.width + 1 {
      range_list(box.x, box.x + n).sum(x => amount(x, y))
        == up_to(before + n, count, first, rest) - up_to(before, count, first, rest)
    }
  }

  prove every n in 0..box.depth + 1 {
    range_list(box.y, box.y + n)
        .sum(y => range_list(box.x, box.x + box.width).sum(x => amount(x, y)))
      == up_to(n * box.width, count, first, rest)
  }
}

// That sum for just the first `cells` cells.
spec fn up_to(cells: Int, count: Int, first: Int, rest: Int) -> Int {
  if cells <= count { cells * first } else { count * first + (cells - count) * rest }
}
