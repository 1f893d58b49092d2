// The k-means cost of points, for given centers.

import math
import parallel
import ./points { Points }
import ./problem { Problem }

// Sums are made a block at a time. The size is fixed, so they don't depend on the number of cores.
pub const block_size = 4096

// How many centers a point is measured against at once.
const lanes = 8

// One coordinate of each center in a batch.
type Row = [F64; lanes]

// Returns the sum of each point's weight times its squared distance to the nearest center.
pub fn total(points: Points, centers: [List<F64>]) -> F64 fails Problem {
  claim never panics
  claim if are_centers_for(centers, points) {
    succeeds or fails :overflow or fails :underflow
  } else {
    fails
  }

  claim if succeeds { result.is_finite() }
  claim if succeeds and result == 0.0 { are_on_centers(points, centers) }

  check_centers(centers, points)
  sum = unchecked_total(points, centers)
  check_sum(sum, points, centers)
  sum
}

// The same sum, which may have overflowed or underflowed.
pub fn unchecked_total(points: Points, centers: [List<F64>]) -> F64 {
  proved require are_centers_for(centers, points)

  rows = in_batches(centers, points.dimensions)
  sums = parallel.filled_by(points.size().ceil_div(block_size), block => {
    start = block * block_size
    range_cost(points, start, min(start + block_size, points.size()), rows)
  })

  math.sum(sums)
}

// Fails unless this sum of the points' costs can be trusted.
pub fn check_sum(sum: F64, points: Points, centers: [List<F64>]) fails Problem {
  if not sum.is_finite() { fail :overflow }
  if has_underflowed(sum, points, centers) { fail :underflow }
}

pub fn check_centers(centers: [List<F64>], points: Points) fails Problem {
  claim if are_centers_for(centers, points) {
    succeeds
  } else {
    fails :no_centers or fails :wrong_dimensions(_) or fails :bad_center(_)
  }

  if centers.is_empty() { fail :no_centers }
  for at, center in centers {
    points.check_dimensions(center.size)
    if center.any(x => not x.is_finite()) { fail :bad_center(at) }
  }
}

fn has_underflowed(sum: F64, points: Points, centers: [List<F64>]) -> Bool {
  claim if sum == 0.0 { result or are_on_centers(points, centers) }
  claim if result { not are_on_centers(points, centers) }

  for at, weight in points.weights {
    if is_too_small(sum, weight) and not centers.any(center => points.point(at) == center) {
      return true
    }
  }

  false
}

// Below the smallest normal float, a squared distance or a point's cost loses digits. That's
// harmless unless the whole sum is as small as that, or as that times the point's weight.
pub fn is_too_small(sum: F64, weight: F64) -> Bool {
  sum < F64.smallest_normal() or sum < F64.smallest_normal() * weight
}

// Returns a row for each dimension of each batch. The last center is repeated to fill its batch,
// which changes no point's nearest distance.
fn in_batches(centers: [List<F64>], dimensions: Int) -> List<Row> {
  proved require every center in centers { center.size == dimensions }

  var rows = List<Row>()
  for batch in centers.chunks(lanes) {
    for axis in 0..dimensions {
      var row = [0.0; lanes]
      for lane in 0..lanes { row[lane] = batch[min(lane, batch.size - 1)][axis] }
      rows.push(row)
    }
  }

  rows
}

simd fn range_cost(points: Points, start: Int, end: Int, rows: [Row]) -> F64 {
  proved require 0 <= start and end <= points.size()

  var sum = 0.0
  for at in start..end {
    point = points.point(at)
    var nearest = [F64.infinity(); lanes]
    for batch in rows.chunks(points.dimensions) {
      var distances = [0.0; lanes]
      for axis, row in batch {
        x = point[axis]
        for lane in 0..lanes { distances[lane] += (x - row[lane]) * (x - row[lane]) }
      }

      for lane in 0..lanes {
        nearest[lane] = if distances[lane] < nearest[lane] {
          distances[lane]
        } else {
          nearest[lane]
        }
      }
    }

    var least = nearest[0]
    for lane in 1..lanes {
      least = if nearest[lane] < least { nearest[lane] } else { least }
    }

    sum += points.weights[at] * least
  }

  sum
}

pub spec fn are_centers_for(centers: [List<F64>], points: Points) -> Bool {
  centers.size >= 1 and every center in centers {
    center.size == points.dimensions and center.all(x => x.is_finite())
  }
}

pub spec fn are_on_centers(points: Points, centers: [List<F64>]) -> Bool {
  every at in 0..points.size() {
    any center in centers { points.point(at) == center }
  }
}
