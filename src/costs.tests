import random
import ./problem { Mismatch }
import ./samples { is_close, plain_cost, random_places, rescale, scattered }

test "each point costs its weight times its squared distance to the nearest center" {
  points = Points.weighted(2, [3.0, 4.0, 10.0, 1.0, 10.0, 0.0], [2.0, 5.0, 9.0])
  expect total(points, [[0.0, 0.0], [10.0, 0.0]]) == 2.0 * 25.0 + 5.0 * 1.0
  expect total(Points(2), [[0.0, 0.0]]) == 0.0
}

test "it agrees with the plain version at the edges of blocks and batches" {
  var rng = random.new(1)
  dimensions = each(1, 5, 19)
  points = scattered(each(1, cost_block_size, cost_block_size + 1), dimensions, edit rng)
  centers = random_places(each(1, lanes, lanes + 1, 2 * lanes + 3), dimensions, edit rng)
  expect is_close(total(points, centers), plain_cost(points, centers))
}

test "bad centers are refused" {
  points = Points(2, [0.0, 0.0])
  expect total(points, []) fails :no_centers
  expect total(points, [[1.0]]) fails :wrong_dimensions(Mismatch { expected: 2, found: 1 })
  expect total(points, [[0.0, 0.0], [0.0, each(F64.nan(), F64.infinity())]]) fails :bad_center(1)
}

test "a cost that overflows is refused, but a distance that isn't used may overflow" {
  points = Points(1, [1.0])
  expect total(points, [[1e200]]) fails :overflow
  expect total(points, [[1e200], [3.0]]) == 4.0
  expect total(Points.weighted(1, [1.0], [F64.max_value()]), [[0.0]]) == F64.max_value()
}

test "an underflow is only refused if it could change the cost" {
  expect total(Points(1, [1e-200]), [[0.0]]) fails :underflow
  expect total(Points(1, [1e-200, 1e-150]), [[0.0]]) == 1e-150 * 1e-150
  expect total(Points.weighted(1, [0.0, 1.0], [1e308, 1e-300]), [[0.0]]) == 1e-300
  expect total(Points.weighted(1, [-0.0, 1e-200], [1e300, 5e-324]), [[1e-200], [0.0]]) == 0.0
}

// The cost in ordinary units is the reference, since the plain version underflows as easily.
test "in any units, a cost is right, or it's refused and is near the smallest floats" (seed: u32) {
  var rng = random.new(seed)
  points = scattered(rng.between(1, 20), 2, edit rng)
  centers = random_places(rng.between(1, 3), 2, edit rng)
  cost = plain_cost(points, centers)
  for _ in 0..50 {
    length_exponent = rng.between(-700, 0)
    weight_exponent = rng.between(-990, 990)
    exponent = 2 * length_exponent + weight_exponent
    moved = centers.map(center => center.map(x => x.ldexp(length_exponent)))
    found = total(rescale(points, length_exponent, weight_exponent), moved) catch :underflow {
      expect cost.ldexp(min(exponent, 2 * length_exponent)) < 1e-300
      continue
    }

    expect is_close(found.ldexp(-exponent), cost)
  }
}
