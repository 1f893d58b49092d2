// Data and plain versions that the tests share.

import random
import ./points { Points }

// Adds points that are normally distributed around a center.
pub fn add_blob(edit points: Points, center: [F64], count: Int, edit rng: random.Rng) {
  for _ in 0..count { points.add(center.map(x => x + rng.normal())) }
}

// Adds a point of one dimension for each coordinate and weight, which may be any floats at all. A
// weight loses its sign, and a row that `Points` still refuses is left out.
pub fn add_any_rows(edit points: Points, rows: [(F64, F64)]) {
  for (x, weight) in rows {
    points.add([x], weight.abs()) catch _ { continue }
  }
}

pub fn random_places(count: Size, dimensions: Size, edit rng: random.Rng) -> List<List<F64>> {
  List.filled_by(count, _ => List.filled_by(dimensions, _ => 40.0 * rng.float() - 20.0))
}

// Returns points that are spread evenly through a box, with uneven weights.
pub fn scattered(count: Size, dimensions: Size, edit rng: random.Rng) -> Points {
  var points = Points(dimensions)
  for place in random_places(count, dimensions, edit rng) { points.add(place, rng.normal().exp()) }
  points
}

// Returns places on a 5 by 5 grid, so that they repeat and distances tie.
pub fn grid_places(count: Size, edit rng: random.Rng) -> List<List<F64>> {
  List.filled_by(count, _ => [F64(rng.below(5)), F64(rng.below(5))])
}

// Returns points on that grid, with small whole weights.
pub fn on_grid(count: Size, edit rng: random.Rng) -> Points {
  var points = Points(2)
  for place in grid_places(count, edit rng) { points.add(place, F64(rng.between(1, 3))) }
  points
}

// Returns the same points in other units. The factors are powers of two, so nothing is rounded.
pub fn rescale(points: Points, length_exponent: Int, weight_exponent: Int) -> Points {
  Points.weighted(
    points.dimensions,
    points.coordinates.map(x => x.ldexp(length_exponent)),
    points.weights.map(weight => weight.ldexp(weight_exponent)),
  )
}

pub fn plain_distance(a: [F64], b: [F64]) -> F64 {
  var sum = 0.0
  for axis, x in a { sum += (x - b[axis]).powi(2) }
  sum
}

pub fn plain_nearest(point: [F64], centers: [List<F64>]) -> F64 {
  centers.map(center => plain_distance(point, center)).min() else panic("there are no centers")
}

pub fn plain_label(point: [F64], centers: [List<F64>]) -> Int {
  least = plain_nearest(point, centers)
  centers.find_where(center => plain_distance(point, center) == least) else panic("one is nearest")
}

pub fn plain_cost(points: Points, centers: [List<F64>]) -> F64 {
  var sum = 0.0
  for at, weight in points.weights { sum += weight * plain_nearest(points.point(at), centers) }
  sum
}

// Whether two numbers differ by no more than this fraction of the second.
pub fn is_close(found: F64, expected: F64, fraction: F64 = 1e-12) -> Bool {
  (found - expected).abs() <= fraction * expected.abs()
}
