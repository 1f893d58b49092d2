import random
import ./problem { Mismatch }
import ./samples {
  grid_places, is_close, on_grid, plain_cost, plain_label, random_places, rescale, scattered,
}

test "rounds are kept up to the limit, or until one doesn't lower the cost" {
  points = Points(1, [0.0, 2.0, 10.0, 12.0])
  centers: List<List<F64>> = [[0.0], [2.0]]
  expect improve(points, centers, 0) == Improved { centers, cost: 164.0, rounds: 0 }
  expect improve(points, centers, 1) == Improved { centers: [[0.0], [8.0]], cost: 24.0, rounds: 1 }
  expect improve(points, centers, each(2, 3, 10, Int.max_value()))
    == Improved { centers: [[1.0], [11.0]], cost: 4.0, rounds: 2 }
}

test "weights count, and a center with no points stays in its place" {
  expect improve(Points.weighted(1, [0.0, 4.0], [1.0, 3.0]), [[100.0], [0.0]], 10)
    == Improved { centers: [[100.0], [3.0]], cost: 12.0, rounds: 1 }
}

test "points in one place have exactly that mean" {
  expect improve(Points(1, [0.1, 0.1, 0.1]), [[0.1]], 10)
    == Improved { centers: [[0.1]], cost: 0.0, rounds: 0 }
  expect improve(Points(1, List.filled(each(3, 2 * cost_block_size + 3), 0.1)), [[5.0]], 10)
    == Improved { centers: [[0.1]], cost: 0.0, rounds: 1 }
}

test "no points leave the centers as they are" {
  expect improve(Points(1), [[1.0], [2.0]], each(0, 10))
    == Improved { centers: [[1.0], [2.0]], cost: 0.0, rounds: 0 }
}

fn plain_round(points: Points, centers: [List<F64>]) -> List<List<F64>> {
  labels = List.filled_by(points.size(), at => plain_label(points.point(at), centers))
  List.filled_by(centers.size, index => {
    var total = 0.0, sums = List.filled(points.dimensions, 0.0)
    for at, weight in points.weights {
      if labels[at] != index { continue }
      total += weight
      for axis, x in points.point(at) { sums[axis] += weight * x }
    }

    if total == 0.0 { copy centers[index] } else { sums.map(sum => sum / total) }
  })
}

fn expect_near(found: [List<F64>], expected: [List<F64>]) {
  expect found.size == expected.size
  for index, center in expected {
    for axis, x in center { expect (found[index][axis] - x).abs() < 1e-11 }
  }
}

test "a round agrees with the plain version at the edges of blocks" {
  var rng = random.new(1)
  dimensions = each(1, 9)
  points = scattered(each(1, cost_block_size, 2 * cost_block_size + 1), dimensions, edit rng)
  centers = random_places(each(1, 9), dimensions, edit rng)
  expect_near(improve(points, centers, 1).centers, plain_round(points, centers))
}

test "a point that's as near to two centers moves the first" (seed: u32) {
  var rng = random.new(seed)
  points = on_grid(rng.below(30), edit rng)
  centers = grid_places(rng.between(1, 6), edit rng)
  expect_near(improve(points, centers, 1).centers, plain_round(points, centers))
}

test "many rounds agree with the plain version, and the cost is exactly the measured one" (
  seed: u32,
) {
  var rng = random.new(seed)
  points = scattered(rng.between(1, 60), 2, edit rng)
  centers = random_places(rng.between(1, 6), 2, edit rng)
  rounds = rng.below(12)
  var expected = copy centers, kept = 0
  while kept < rounds {
    moved = plain_round(points, expected)
    if plain_cost(points, moved) >= plain_cost(points, expected) { break }
    (expected, kept) = (moved, kept + 1)
  }

  found = improve(points, centers, rounds)
  expect_near(found.centers, expected)
  expect found.rounds == kept
  expect found.cost == costs.total(points, found.centers)
  expect found.cost <= costs.total(points, centers)
}

test "the units change nothing, however large or small the weights are" (seed: u32) {
  var rng = random.new(seed)
  points = on_grid(20, edit rng)
  centers = random_places(2, 2, edit rng)
  found = improve(points, centers, 5)
  (length, weight) = each((400, -1074), (-1, 1006), (-400, 700), (500, -1000))
  scaled =
    improve(rescale(points, length, weight), centers.map(c => c.map(x => x.ldexp(length))), 5)
  expect scaled.centers == found.centers.map(center => center.map(x => x.ldexp(length)))
  expect is_close(scaled.cost, found.cost.ldexp(2 * length + weight))
}

test "a mean keeps its digits beside a remote center, a remote light point or a heavier center" {
  expect improve(Points(1, [0.0, 1.0]), [[1e17]], 1).centers == [[0.5]]
  expect improve(Points.weighted(1, [1e17, 0.0, 1.0], [1e-40, 1.0, 1.0]), [[3.0]], 1).centers
    == [[0.5]]
  expect improve(Points(2, [1e308, 0.0, 1e308, 1.0]), [[1e308, 7.0]], 1).centers == [[1e308, 0.5]]

  uneven = Points.weighted(1, [0.0, 0.25, 10.0, 12.0], [5e-324, 5e-324, 1e300, 1e300])
  expect improve(uneven, [[1.0], [10.0]], 1).centers == [[0.125], [11.0]]
}

test "a gain that's lost in huge rows' cost is discarded, unless they have centers of their own" {
  points = Points(1, [0.0, 100.0, 1e12, 2e12])
  shared: List<List<F64>> = [[30.0], [60.0], [1.5e12]]
  expect improve(points, shared, 10) == Improved { centers: shared, cost: 5e23, rounds: 0 }
  expect improve(points, [[30.0], [60.0], [1e12], [2e12]], 10)
    == Improved { centers: [[0.0], [100.0], [1e12], [2e12]], cost: 0.0, rounds: 1 }
}

test "what the cost refuses is refused for the same reason, and then a negative number of rounds" {
  points = Points(1, [0.0, 1.0])
  rounds = each(-1, 0, 10)
  expect improve(points, [], rounds) fails :no_centers
  expect improve(points, [[F64.nan()]], rounds) fails :bad_center(0)
  expect improve(points, [[0.0, 0.0]], rounds) fails :wrong_dimensions(Mismatch {
    expected: 1,
    found: 2,
  })

  expect improve(points, [[1e200]], rounds) fails :overflow
  expect improve(Points(1, [1e-200]), [[0.0]], rounds) fails :underflow
  expect improve(each(points, Points(1)), [[0.0]], -1) fails :negative_rounds
}

test "a round whose weight or cost a float can't hold is refused" {
  expect improve(Points.weighted(1, [0.0, 1.0], [1e308, 1e308]), [[0.0]], 1) fails :overflow
  expect improve(Points(1, [0.0, 1e-200]), [[1.0]], 1) fails :underflow

  // The mean is just off the heavy point, where the cost is too small for that weight.
  uneven = Points.weighted(1, [1e-80, 0.0], [1e-80, 1e68])
  expect costs.total(uneven, [[1e-228]]) fails :underflow
  expect improve(uneven, [[1.0]], 1) fails :underflow

  // The mean is cheaper, but the light point's squared distance to it overflows.
  expect improve(Points.weighted(1, [-1e154, 1e154], [1e-9, 1.0]), [[0.0]], 1) fails :overflow

  // Each block's weight fits, and their total doesn't.
  size = 2 * cost_block_size
  heavy = Points.weighted(1, List.filled(size, 0.0), List.filled(size, 1e308 / cost_block_size))
  expect improve(heavy, [[0.5]], 1) fails :overflow
}

test "a round that's no use isn't a reason to refuse" {
  expect improve(Points.weighted(1, [0.0, 0.0], [1e308, 1e308]), [[0.0]], 5).rounds == 0
  expect improve(Points(1, [0.0, 1e-200]), [[0.0], [1e-200]], 5).rounds == 0

  // The mean is just off the heavy point, where the same cost couldn't be trusted.
  expect improve(Points.weighted(1, [0.0, 1e-5], [1e300, 1.0]), [[0.0]], 5).rounds == 0
}
