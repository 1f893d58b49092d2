// Weighted points, which are checked once as they come in.

import ./problem { Mismatch, Problem }

// The coordinates are in one flat list, a point after a point, so millions of points need only two
// allocations.
pub type Points {
  pub readonly dimensions: Int,
  pub readonly coordinates: List<F64>,
  pub readonly weights: List<F64>,
} where dimensions >= 1
  claim @coordinates.size == @weights.size * @dimensions
  claim every x in @coordinates { x.is_finite() }
  claim every weight in @weights { weight > 0.0 and weight.is_finite() }

// Returns points that each weigh 1. With two dimensions, `coordinates` is [x0, y0, x1, y1, …].
pub fn Points.new(dimensions: Int, take coordinates: List<F64> = []) -> Points fails Problem {
  claim never panics
  claim succeeds == are_whole_points(dimensions, old coordinates)
  claim if succeeds {
    result.dimensions == dimensions
      and identical(result.coordinates, old coordinates)
      and result.weights.all(weight => weight == 1.0)
  }

  count = count_points(dimensions, coordinates)
  Points { dimensions, coordinates, weights: List.filled(count, 1.0) }
}

// Like `new`, with a weight for each point. A weight of 3 counts as three points in that place.
pub fn Points.weighted(
  dimensions: Int,
  take coordinates: List<F64>,
  take weights: List<F64>,
) -> Points fails Problem {
  claim never panics
  claim succeeds
    == (are_whole_points(dimensions, old coordinates)
      and (old coordinates).size == (old weights).size * dimensions
      and (old weights).all(weight => weight > 0.0 and weight.is_finite()))
  claim if succeeds {
    result.dimensions == dimensions
      and identical(result.coordinates, old coordinates)
      and identical(result.weights, old weights)
  }

  count = count_points(dimensions, coordinates)
  if weights.size != count {
    fail :wrong_weight_count(Mismatch { expected: count, found: weights.size })
  }

  if weights.find_where(weight => not is_weight(weight)) is some(at) { fail :bad_weight(at) }
  Points { dimensions, coordinates, weights }
}

// Adds a point at the end. A point that's refused changes nothing.
pub fn Points.add(edit self, point: [F64], weight: F64 = 1.0) fails Problem {
  claim never panics
  claim succeeds
    == (point.size == old @dimensions
      and point.all(x => x.is_finite())
      and weight > 0.0
      and weight.is_finite())
  claim if succeeds {
    identical(@coordinates, old @coordinates + point)
      and identical(@weights, old @weights + [weight])
  } else {
    identical(self, old self)
  }

  @check_dimensions(point.size)
  if point.any(x => not x.is_finite()) { fail :bad_point(@size()) }
  if not is_weight(weight) { fail :bad_weight(@size()) }
  @coordinates.extend(point)
  @weights.push(weight)
}

pub fn Points.size(self) -> Size {
  claim result * @dimensions == @coordinates.size

  @weights.size
}

// Returns the coordinates of the point at this position.
pub fn Points.point(self, at: Int) -> [F64] {
  require 0 <= at < @weights.size
  claim never panics
  claim identical(result, @coordinates[at * @dimensions..(at + 1) * @dimensions])

  @coordinates.chunk(at, @dimensions)
}

// Returns the points at these positions, with new weights.
internal fn Points.subset(self, positions: [Int], take weights: List<F64>) -> Points {
  require weights.size == positions.size
  proved require every at in positions { 0 <= at < @size() }
  proved require every weight in weights { weight > 0.0 and weight.is_finite() }
  claim result.dimensions == @dimensions and identical(result.weights, old weights)
  claim every i, at in positions { identical(result.point(i), @point(at)) }

  var coordinates = List<F64>()
  for done, at in positions {
    invariant coordinates.size == done * @dimensions
    invariant every i in 0..done {
      identical(coordinates.chunk(i, @dimensions), @point(positions[i]))
    }

    coordinates.extend(@point(at))
  }

  Points { dimensions: @dimensions, coordinates, weights }
}

// Adds all of another's points at the end.
internal fn Points.extend(edit self, other: Points) fails Problem {
  claim succeeds == (other.dimensions == old @dimensions)
  claim @dimensions == old @dimensions
  claim if succeeds {
    identical(@coordinates, old @coordinates + other.coordinates)
      and identical(@weights, old @weights + other.weights)
  }

  claim if succeeds {
    (every at in 0..(old self).size() { identical(@point(at), (old self).point(at)) })
      and every at in 0..other.size() { identical(@point((old self).size() + at), other.point(at)) }
  }

  @check_dimensions(other.dimensions)
  @coordinates.extend(other.coordinates)
  @weights.extend(other.weights)
}

// Returns the same points in units where their costs don't round to 0, or none if neither their
// coordinates nor their weights are tiny.
internal fn Points.magnified(self) -> Points? {
  claim if result is some(points) { points.size() == @size() }

  if not are_tiny(@coordinates) and not are_tiny(@weights) { return none }
  Points { dimensions: @dimensions, coordinates: magnify(@coordinates), weights: magnify(@weights) }
}

internal fn Points.check_dimensions(self, found: Int) fails Problem {
  if found != @dimensions {
    fail :wrong_dimensions(Mismatch { expected: @dimensions, found })
  }
}

fn count_points(dimensions: Int, coordinates: [F64]) -> Size fails Problem {
  if dimensions < 1 { fail :no_dimensions }
  if coordinates.size % dimensions != 0 { fail :partial_point }
  if coordinates.find_where(x => not x.is_finite()) is some(at) { fail :bad_point(at / dimensions) }
  coordinates.size / dimensions
}

fn are_tiny(numbers: [F64]) -> Bool {
  numbers.all(x => x.abs() < 1e-30) and numbers.any(x => x != 0.0)
}

// The factor is a power of two, so nothing is rounded. Tiny numbers stay far below 1, so a cost
// that was finite stays finite.
fn magnify(take numbers: List<F64>) -> List<F64> {
  while are_tiny(numbers) { numbers = numbers.map(x => x * F64(1 << 50)) }
  numbers
}

fn is_weight(weight: F64) -> Bool { weight > 0.0 and weight.is_finite() }

spec fn are_whole_points(dimensions: Int, coordinates: [F64]) -> Bool {
  dimensions >= 1 and coordinates.size % dimensions == 0 and coordinates.all(x => x.is_finite())
}
