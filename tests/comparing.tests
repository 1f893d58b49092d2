// Comparing a stand-in with its data. merging.tests has the comparisons of merged stand-ins.

import coreset { Comparison, Mismatch, Points, compare, cost, summarize }
import random
import ../src/samples { is_close, plain_cost, scattered }
import ./helpers { all_of, counting }

// The same points of one dimension, with a half added to the one at this position.
fn nudged(data: Points, at: Int) -> Points {
  var coordinates = copy data.coordinates
  coordinates[at] += 0.5
  Points(1, coordinates)
}

// Costs and errors

test "a comparison has both costs" {
  var rng = random.new(5)
  data = scattered(200, 2, edit rng)
  stand_in = summarize(data, 2, 20, edit rng)
  centers: List<List<F64>> = [[1.0, 2.0], [-9.0, 4.0]]
  comparison = compare(stand_in, data, centers)
  expect is_close(comparison.full_cost, plain_cost(data, centers))
  expect is_close(comparison.stand_in_cost, plain_cost(stand_in.points, centers))
}

test "a stand-in can be compared for more centers than its cluster count" {
  var rng = random.new(20)
  data = Points(1, [0.0, 1.0, 2.0, 10.0])
  comparison = compare(summarize(data, 1, 4, edit rng), data, [[0.0], [3.0], [9.0]])
  expect comparison == Comparison { full_cost: 3.0, stand_in_cost: 3.0 }
  expect comparison.relative_error() == 0.0
}

test "the stand-in of no points is compared with no points" {
  expect compare(all_of([]), Points(1), [[0.0]])
    == Comparison { full_cost: 0.0, stand_in_cost: 0.0 }
}

test "the error is a fraction of the full cost, either way" {
  expect Comparison { full_cost: 8.0, stand_in_cost: each(6.0, 10.0) }.relative_error() == 0.25
  expect Comparison { full_cost: 0.0, stand_in_cost: 0.0 }.relative_error() == 0.0
  expect Comparison { full_cost: 1e-300, stand_in_cost: 2e-300 }.relative_error() == 1.0
  expect Comparison { full_cost: each(0.0, -0.0), stand_in_cost: 1.0 }.relative_error()
    == F64.infinity()
}

test "chunks' costs that overflow as they're added up aren't called a perfect match" {
  comparison = Comparison { full_cost: 1e308 + 0.9e308, stand_in_cost: 1.7e308 + 1.7e308 }
  expect comparison.relative_error() fails :bad_cost
}

test "a poor stand-in isn't called perfect because its costs are too small for a float" {
  var rng = random.new(12)
  (unit, weight) = each((1e-16, 1e-300), (1e-170, 1e300))
  data = Points.weighted(1, [0.0, unit], [weight, weight])

  // Whichever point is kept, it costs nothing or twice what the data does.
  expect compare(summarize(data, 1, 1, edit rng), data, [[0.0]]) fails :underflow
}

// The wrong data

test "a stand-in isn't compared with data of another shape" {
  var rng = random.new(6)
  stand_in = summarize(Points(1, [1.0, 2.0, 3.0]), 1, 2, edit rng)
  expect compare(stand_in, Points(1, [1.0, 2.0]), [[0.0]]) fails :wrong_data(Mismatch {
    expected: 3,
    found: 2,
  })

  expect compare(stand_in, Points(2, List.filled(6, 0.0)), [[0.0, 0.0]]) fails :wrong_dimensions(_)
}

test "a stand-in isn't compared with another chunk of the same size" {
  expect compare(all_of([0.0, 1.0, 2.0]), Points(1, [0.0, 1.0, 20.0]), [[0.0]]) fails :wrong_point(
    2
  )
}

test "the right data in another order is refused, though it has a cost" {
  reversed = Points(1, [2.0, 1.0, 0.0])
  expect compare(all_of([0.0, 1.0, 2.0]), reversed, [[0.0]]) fails :wrong_point(0)
  expect cost(reversed, [[0.0]]) == 5.0
}

test "points are the same if they're equal as numbers, with no tolerance" {
  stand_in = all_of([0.0, 1.0, 2.0])
  comparison = compare(stand_in, Points(1, [-0.0, 1.0, 2.0]), [[0.0]])
  expect comparison == Comparison { full_cost: 5.0, stand_in_cost: 5.0 }
  expect comparison.relative_error() == 0.0
  expect compare(stand_in, Points(1, [0.0, 1.0, 2.0000000000000004]), [[0.0]]) fails :wrong_point(2)
}

test "the data's weights needn't be the ones that the stand-in was drawn with" {
  data = Points.weighted(1, [0.0, 1.0, 2.0], [1.0, 1.0, 5.0])
  expect compare(all_of([0.0, 1.0, 2.0]), data, [[0.0]])
    == Comparison { full_cost: 21.0, stand_in_cost: 5.0 }
}

test "the first point that differs is named, whichever axis it differs on" {
  stand_in = all_of([0.0, 0.0, 1.0, 1.0, 2.0, 2.0], dimensions: 2)
  data = Points(2, [0.0, 0.0, 1.0, 5.0, 9.0, 2.0])
  expect compare(stand_in, data, [[0.0, 0.0]]) fails :wrong_point(1)
}

test "only kept points are checked, and they're named by their position in the data" (seed: u32) {
  var rng = random.new(seed)
  data = counting(100)
  stand_in = summarize(data, 1, 10, edit rng)
  expect compare(stand_in, data, [[0.0]]).full_cost == 328_350.0
  for at in 0..100 {
    if stand_in.positions.has(at) {
      expect compare(stand_in, nudged(data, at), [[0.0]]) fails :wrong_point(at)
    } else {
      expect compare(stand_in, nudged(data, at), [[0.0]]).full_cost == 328_350.25 + F64(at)
    }
  }
}

test "in a large stand-in, the first point that differs is named, at either edge of a block" {
  size = 10_000
  first = each(0, 4095, 4096, 8191, 8192, size - 1)
  last = each(first, size - 1)
  data = Points(1, List.filled_by(size, at => if first <= at <= last { 1.0 } else { 0.0 }))
  expect compare(all_of(List.filled(size, 0.0)), data, [[0.0]]) fails :wrong_point(first)
}

// The order of the refusals

test "the data's size, its dimensions and bad centers are refused before a wrong point" {
  stand_in = all_of([0.0, 1.0, 2.0])
  expect compare(stand_in, Points(1, [5.0, 6.0]), [[0.0]]) fails :wrong_data(Mismatch {
    expected: 3,
    found: 2,
  })

  other = Points(1, [0.0, 1.0, 20.0])
  one_for_two = Mismatch { expected: 1, found: 2 }
  expect compare(stand_in, other, []) fails :no_centers
  expect compare(stand_in, other, [[0.0], [F64.nan()]]) fails :bad_center(1)
  expect compare(stand_in, other, [[0.0, 0.0]]) fails :wrong_dimensions(one_for_two)

  // The centers are held to the data's dimensions before the data is held to the stand-in's.
  wide = Points(2, List.filled(6, each(7.0, 1e200, 1e-200)))
  expect compare(stand_in, wide, []) fails :no_centers
  expect compare(stand_in, wide, [[0.0]]) fails :wrong_dimensions(Mismatch {
    expected: 2,
    found: 1,
  })

  expect compare(stand_in, wide, [[0.0, 0.0]]) fails :wrong_dimensions(one_for_two)
}

test "a wrong point is refused before an overflow or an underflow" {
  stand_in = all_of([0.0, 1.0, 2.0])
  expect compare(stand_in, Points(1, [0.0, 1.0, 1e200]), [[0.0]]) fails :wrong_point(2)
  expect compare(stand_in, Points(1, [0.0, 1e-200, 0.0]), [[0.0]]) fails :wrong_point(1)
}
