// Refuses a --cell that looks too small, which is rule 10 in NOTES.md. Cells of 10 m are all on a
// grid of 5 m too, where they'd weigh half as much, with air between.
import ./bad_deposit { BadDeposit }
import ./batches { Batch }
import ./grid { Direction }
import ./survey { CellSize }

pub fn check_cell_size(batches: [Batch], direction: Direction, size: CellSize) fails BadDeposit {
  claim if succeeds {
    every step: Int { not is_spaced_out(batches, direction, step) }
  }

  claim if fails BadDeposit { fault: :cell_too_small(named, _), .. } {
    named == direction and any step: Int { is_spaced_out(batches, direction, step) }
  }

  start =
    batches.first_where(batch => not batch.rows.is_empty())?.rows[0].along(direction) else return
  largest = common_step(batches, direction, start)
  if largest > 1 {
    prove every_distance(batches, direction, distance => distance % largest == 0) by {
      shares_step(batches, direction, start, largest)
    }

    fail BadDeposit { fault: :cell_too_small(direction, largest * size) }
  }
}

// The largest number that divides each cell's distance from `start`, or 0 if they're all there.
fn common_step(batches: [Batch], direction: Direction, start: i32) -> Int {
  claim result >= 0
  claim (result == 0) == every batch in batches {
    every row in batch.rows { row.along(direction) == start }
  }

  claim every d: Int {
    if d > 0 {
      is_on_steps(batches, direction, start, d) == (result % d == 0)
    }
  }

  var step = 0
  for b, batch in batches {
    for r, row in batch.rows {
      invariant every d: Int {
        if d > 0 {
          (is_on_steps(batches[..b], direction, start, d)
              and every done in batch.rows[..r] { (done.along(direction) - start) % d == 0 })
            == (step % d == 0)
        }
      }

      proof divisors_of_gcd(step, row.along(direction) - start)
      step = step.gcd(Int(row.along(direction)) - start)
      if step == 1 { return 1 }
    }
  }

  step
}

// The cells lie in more than one place, and all their distances are multiples of this step.
pub spec fn is_spaced_out(batches: [Batch], direction: Direction, step: Int) -> Bool {
  step >= 2
    and not every_distance(batches, direction, distance => distance == 0)
    and every_distance(batches, direction, distance => distance % step == 0)
}

spec fn every_distance(batches: [Batch], direction: Direction, holds: fn(Int) -> Bool) -> Bool {
  every one in batches {
    every from in one.rows {
      every other in batches {
        every to in other.rows { holds(to.along(direction) - from.along(direction)) }
      }
    }
  }
}

spec fn is_on_steps(batches: [Batch], direction: Direction, start: Int, step: Int) -> Bool {
  every batch in batches {
    every row in batch.rows { (row.along(direction) - start) % step == 0 }
  }
}

proof fn shares_step(batches: [Batch], direction: Direction, start: Int, step: Int) {
  require step > 0, is_on_steps(batches, direction, start, step)
  claim every_distance(batches, direction, distance => distance % step == 0)
}

proof fn divisors_of_gcd(a: Int, b: Int) {
  require a > Int.min_value(), b > Int.min_value()
  claim every d: Int {
    if d > 0 { (a.gcd(b) % d == 0) == (a % d == 0 and b % d == 0) }
  }
}
