import ./grid { Cell, Shape, max_places }
import ./grow { Order }
import ./samples { Sample }

// A cell, and the grade that it gets when its box's units are dealt out like cards.
data Dealt { rock: Rock, before: Int, after: Int }

fn deal(band: Band, found: [CellBox], z: Int) -> List<Dealt> {
  var dealt = List<Dealt>()
  for box in found.filter(box => box.rock != air and box.z <= z < box.z + box.height) {
    var units_left = box.grade_sum_per_bench, cells_left = box.width * box.depth
    for y in box.y..box.y + box.depth {
      for x in box.x..box.x + box.width {
        cell = band.cell(x, y, z)
        if not cell.is_estimated { continue }
        after = units_left.ceil_div(cells_left)
        dealt.push(Dealt { rock: cell.rock, before: cell.grade, after })
        units_left -= after
        cells_left -= 1
      }
    }
  }

  dealt
}

fn plain_tally(cells: [Dealt], survey: Survey?) -> Tally {
  var tally = Tally { cells: cells.size, grade_sum: cells.sum(cell => cell.before) }
  for cell in cells {
    tally.squares += i128(cell.after) * cell.after
    tally.lost_squares += i128(cell.before) * cell.before - i128(cell.after) * cell.after
    if survey?.densities is some(densities) {
      tally.weight.density_sum += densities[cell.rock - 1]
      tally.weight.weighted_grade_sum += densities[cell.rock - 1] * cell.before
    }
  }

  tally
}

test "a bench's totals match a count of its cells" (sample: Sample, order: Order) {
  (deposit, rules) = (each(sample.grid(), sample.partly_estimated()), sample.rules())
  (band, survey) = (deposit.band(0), deposit.survey)
  found = grow.cover(band, rules, order)
  for z, totals in by_bench(found, rules, measure(band, found, rules), survey) {
    cells = deal(band, found, z)
    unestimated = band.bench(z)
      .filter(cell => not cell.is_estimated)
      .map(cell => Dealt { rock: cell.rock, before: 0, after: 0 })
    expect totals.unestimated == plain_tally(unestimated, survey)
    expect totals.ore == plain_tally(cells.filter(cell => cell.before >= rules.cutoff), survey)
    expect totals.waste == plain_tally(cells.filter(cell => cell.before < rules.cutoff), survey)
    expect totals.largest_change
      == (cells.map(cell => (cell.after - cell.before).abs()).max() else 0)

    for i, rock in by_rock(found, z, rules, 3, survey) {
      expected = plain_tally(cells.filter(cell => cell.rock == i + 1), survey)
      expect rock.estimated() == Tally { ..expected, lost_squares: 0 }
      ore = plain_tally(
        cells.filter(cell => cell.rock == i + 1 and cell.before >= rules.cutoff),
        survey,
      )
      expect rock.ore == Tally { ..ore, lost_squares: 0 }
      expect rock.unestimated == plain_tally(unestimated.filter(cell => cell.rock == i + 1), survey)
    }
  }
}

test "variance, worked by hand" {
  // The cells 1, 3, 11 and 13 have a variance of 26, and unpack to 2, 2, 12 and 12, which have 25.
  grades: List<u32> = [1, 3, 11, 13]
  cells = grades.map(grade => Cell { rock: 1, grade })
  band = Band { shape: Shape { width: 4, depth: 1, height: 1 }, cells }
  rules = Rules { cutoff: 0, tolerance: 2 }
  found = grow.cover(band, rules, :xyz)
  totals = by_bench(found, rules, measure(band, found, rules), none)[0]
  expect totals.ore.variance() == Variance { kept: 25.0, lost: 1.0 }
  expect combined([totals, Totals {}, totals]).estimated().variance() == totals.ore.variance()
  expect totals.waste.variance() is none
}

test "cells that were all equal lose nothing" {
  expect Variance { kept: 0.0, lost: 0.0 }.percent_lost() == 0.0
  expect Variance { kept: 3.0, lost: 1.0 }.percent_lost() == 25.0
}

test "a tiny variance is exact in the largest and richest deposit" {
  most = Int(Grade.max_value())
  half = CellBox {
    x: 0,
    y: 0,
    z: 0,
    width: 1 << 15,
    depth: 1 << 14,
    rock: 1,
    grade_sum_per_bench: 0,
  }

  found =
    [most, most - 2].map(grade => CellBox { ..half, grade_sum_per_bench: grade * half.area() })
  tally = by_bench(found, Rules { cutoff: 0, tolerance: 0 }, [Flattening {}], none)[0].estimated()
  expect tally.cells == max_places and tally.grade_sum == (most - 1) * max_places
  expect tally.variance() == Variance { kept: 1.0, lost: 0.0 }
}
