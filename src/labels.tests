import math
import random
import ./problem { Mismatch }
import ./samples {
  grid_places, is_close, on_grid, plain_cost, plain_label, random_places, scattered,
}

test "each point gets its nearest center, and the lowest index wins a tie" {
  points = Points.weighted(1, [0.0, 1.0, 5.0, 9.0, 10.0], [1.0, 1.0, 2.0, 1.0, 3.0])
  expect label(points, [[0.0], [10.0], [100.0]]) == Labeling {
    labels: [0, 0, 0, 1, 1],
    counts: [3, 2, 0],
    weights: [4.0, 4.0, 0.0],
    costs: [51.0, 1.0, 0.0],
  }

  expect label(points, [[10.0], [0.0], [0.0]]) == Labeling {
    labels: [1, 1, 0, 0, 0],
    counts: [3, 2, 0],
    weights: [6.0, 2.0, 0.0],
    costs: [51.0, 1.0, 0.0],
  }
}

test "no points give no labels, and zeros for each center" {
  expect label(Points(1), [[1.0], [2.0]])
    == Labeling { labels: [], counts: [0, 0], weights: [0.0, 0.0], costs: [0.0, 0.0] }
}

fn expect_plain_labeling(points: Points, centers: [List<F64>]) {
  found = label(points, centers)
  expect found.labels == List.filled_by(points.size(), at => plain_label(points.point(at), centers))
  expect [found.counts.size, found.weights.size, found.costs.size].all(size => size == centers.size)
  for index, center in centers {
    var own = Points(points.dimensions)
    for at, weight in points.weights {
      if found.labels[at] == index { own.add(points.point(at), weight) }
    }

    expect found.counts[index] == own.size()
    expect is_close(found.weights[index], math.sum(own.weights))
    expect is_close(found.costs[index], plain_cost(own, [center]))
  }

  expect label_unchecked(points, centers).1 == costs.total(points, centers)
}

test "it agrees with the plain version at the edges of blocks and batches" {
  var rng = random.new(1)
  dimensions = each(1, 19)
  points = scattered(each(1, 16, 17, cost_block_size, cost_block_size + 17), dimensions, edit rng)
  expect_plain_labeling(points, random_places(each(1, 19), dimensions, edit rng))
}

test "it agrees with the plain version where ties are common" (seed: u32) {
  var rng = random.new(seed)
  centers = grid_places(rng.between(1, 20), edit rng)
  expect_plain_labeling(on_grid(rng.below(40), edit rng), centers)
}

test "what the cost refuses is refused for the same reason" {
  points = Points(1, [0.0, 1.0])
  expect label(points, []) fails :no_centers
  expect label(points, [[0.0], [F64.nan()]]) fails :bad_center(1)
  expect label(points, [[0.0, 0.0]]) fails :wrong_dimensions(Mismatch { expected: 1, found: 2 })
  expect label(points, [[1e200]]) fails :overflow
  expect label(Points(1), []) fails :no_centers

  // The total weight overflows too, but the cost's reason comes first.
  expect label(Points.weighted(1, [0.0, 1e-200], [1e308, 1e308]), [[0.0]]) fails :underflow
}

test "a center's total weight mustn't overflow, but the data's may, and so may an unused distance" {
  expect label(Points.weighted(1, [0.0, 0.0], [1e308, 1e308]), [[0.0]]) fails :overflow
  apart = Points.weighted(1, [-1e308, 1e308], [1e308, 1e308])
  expect label(apart, [[1e308], [-1e308]]).labels == [1, 0]
}

test "a center's cost isn't given if it's too small to trust, though the total is fine" {
  centers: List<List<F64>> = [[0.0], [4.0]]
  (x, weight) = each((1e-200, 1.0), (1e-170, 1e300))
  points = Points.weighted(1, [x, 5.0], [weight, 1.0])
  expect costs.total(points, centers) == 1.0
  expect label(points, centers) fails :underflow
  expect label(Points(1, [-0.0, 5.0]), centers).costs == [0.0, 1.0]
  expect label(Points(1, [1e-200, 1.0, 5.0]), centers).costs == [1.0, 1.0]
}
