// The k-means cost of points, for given centers.

import parallel
import ./blocks { cost_block_size, sum_of_blocks }
import ./distances {
  are_centers_for, block_cost, cost_between, distance_at, distance_on_axes, label_at, total_cost,
}
import ./points { Points }
import ./problem { Problem }

// How many centers a point is measured against at once.
const lanes = 8

// One coordinate of each center in a batch.
type Row = [F64; lanes]

// Returns the sum of each point's weight times its squared distance to the nearest center.
pub fn total(points: Points, centers: [List<F64>]) -> F64 fails Problem {
  claim never panics
  claim if are_centers_for(centers, points) {
    succeeds or fails :overflow or fails :underflow
  } else {
    fails
  }

  claim if succeeds { result.is_finite() }
  claim if succeeds and result == 0.0 { are_on_centers(points, centers) }
  claim if succeeds { is_cost_of(result, points, centers) }
  claim if are_centers_for(centers, points)
      and is_cost_of(total_cost(points, centers), points, centers) {
    succeeds
  }

  check_centers(centers, points)
  sum = unchecked_total(points, centers)
  check_sum(sum, points, centers)
  sum
}

// The same sum, which may have overflowed or underflowed.
pub fn unchecked_total(points: Points, centers: [List<F64>]) -> F64 {
  proved require are_centers_for(centers, points)
  claim identical(result, total_cost(points, centers))

  rows = in_batches(centers, points.dimensions)
  sums = parallel.filled_by(points.size().ceil_div(cost_block_size), block => {
    start = block * cost_block_size
    range_cost(points, start, min(start + cost_block_size, points.size()), rows, centers)
  })

  add_blocks(sums, points, centers)
}

// Adds up the blocks' costs. Every total is made here, so that they all agree to the last bit.
// The points and the centers are only for the claims.
pub fn add_blocks(sums: [F64], _points: Points, _centers: [List<F64>]) -> F64 {
  proved require are_centers_for(_centers, _points)
    and sums.size == _points.size().ceil_div(cost_block_size)
  proved require every block, sum in sums { identical(sum, block_cost(_points, block, _centers)) }
  claim identical(result, total_cost(_points, _centers))

  sum_of_blocks(sums)
}

// Fails unless this sum of the points' costs can be trusted.
pub fn check_sum(sum: F64, points: Points, centers: [List<F64>]) fails Problem {
  if not sum.is_finite() { fail :overflow }
  if has_underflowed(sum, points, centers) { fail :underflow }
}

pub fn check_centers(centers: [List<F64>], points: Points) fails Problem {
  claim if are_centers_for(centers, points) {
    succeeds
  } else {
    fails :no_centers or fails :wrong_dimensions(_) or fails :bad_center(_)
  }

  if centers.is_empty() { fail :no_centers }
  for at, center in centers {
    points.check_dimensions(center.size)
    if center.any(x => not x.is_finite()) { fail :bad_center(at) }
  }
}

fn has_underflowed(sum: F64, points: Points, centers: [List<F64>]) -> Bool {
  claim if sum == 0.0 { result or are_on_centers(points, centers) }
  claim if result { not are_on_centers(points, centers) }

  for at, weight in points.weights {
    if is_too_small(sum, weight) and not centers.any(center => points.point(at) == center) {
      return true
    }
  }

  false
}

// Below the smallest normal float, a squared distance or a point's cost loses digits. That's
// harmless unless the whole sum is as small as that, or as that times the point's weight.
pub fn is_too_small(sum: F64, weight: F64) -> Bool {
  sum < F64.smallest_normal() or sum < F64.smallest_normal() * weight
}

// Returns a row for each dimension of each batch. The last center is repeated to fill its batch,
// which changes no point's nearest distance.
fn in_batches(centers: [List<F64>], dimensions: Int) -> List<Row> {
  proved require dimensions >= 1 and every center in centers { center.size == dimensions }
  claim are_batches(result, centers, dimensions, centers.size.ceil_div(lanes))

  var rows = List<Row>()
  for batch in 0..centers.size.ceil_div(lanes) {
    invariant are_batches(rows, centers, dimensions, batch)

    batch_rows = List.filled_by(dimensions, axis => {
      var row = [0.0; lanes]
      for lane in 0..lanes {
        // This repeats `center_in_lane` on purpose. Code can't call a spec function, and making
        // that one ordinary would stop a user's release (callers/README.md).
        row[lane] = centers[min(batch * lanes + lane, centers.size - 1)][axis]
      }

      row
    })

    rows.extend(batch_rows)
  }

  rows
}

// The centers are only for the claims. The code reads them from the rows.
simd fn range_cost(
  points: Points,
  start: Int,
  end: Int,
  rows: [Row],
  _centers: [List<F64>],
) -> F64 {
  proved require 0 <= start <= end <= points.size() and are_centers_for(_centers, points)
  proved require are_batches(rows, _centers, points.dimensions, _centers.size.ceil_div(lanes))
  claim identical(result, cost_between(points, start, end, _centers))

  spec batches = rows.chunks(points.dimensions).remaining()
  prove batches.size == _centers.size.ceil_div(lanes)
  prove every i, batch in batches { identical(batch, rows.chunk(i, points.dimensions)) }
  var sum = 0.0
  for at in start..end {
    point = points.point(at)
    spec label = label_at(points, at, _centers)
    spec goal = distance_at(points, at, _centers)
    var nearest = [F64.infinity(); lanes]
    for number, batch in rows.chunks(points.dimensions) {
      // The batches that are left are those of the centers from this batch on.
      invariant number + _rest.remaining().size == _centers.size.ceil_div(lanes)

      // Our own proof can do without this one. It's kept for users' releases (callers/README.md).
      invariant every i, later in _rest.remaining() { is_batch(later, _centers, number + i) }

      // No lane ever gets under the nearest center's distance, and that center's lane reaches it.
      invariant every lane in 0..lanes { nearest[lane] > goal or identical(nearest[lane], goal) }
      invariant if label / lanes < number { identical(nearest[label % lanes], goal) }

      prove is_batch(batch, _centers, number)
      var distances = [0.0; lanes]
      for axis, row in batch {
        invariant every lane in 0..lanes {
          identical(
            distances[lane],
            distance_on_axes(point, center_in_lane(_centers, number, lane), axis),
          )
        }

        x = point[axis]
        for lane in 0..lanes { distances[lane] += (x - row[lane]) * (x - row[lane]) }
      }

      prove every lane in 0..lanes { distances[lane] > goal or identical(distances[lane], goal) }
      for lane in 0..lanes {
        nearest[lane] = if distances[lane] < nearest[lane] {
          distances[lane]
        } else {
          nearest[lane]
        }
      }
    }

    var least = nearest[0]
    for lane in 1..lanes {
      least = if nearest[lane] < least { nearest[lane] } else { least }
    }

    prove identical(least, goal)
    sum += points.weights[at] * least
  }

  sum
}

// Whether the rows are those of the first `count` batches of centers.
//
// It slices the rows, and doesn't call `chunk`, since giving its lists to ordinary code would stop
// a user's release (callers/README.md).
spec fn are_batches(rows: [Row], centers: [List<F64>], dimensions: Int, count: Int) -> Bool {
  require dimensions >= 1, 0 <= count <= centers.size.ceil_div(lanes)

  rows.size == count * dimensions and every batch in 0..count {
    is_batch(rows[batch * dimensions..(batch + 1) * dimensions], centers, batch)
  }
}

spec fn is_batch(rows: [Row], centers: [List<F64>], batch: Int) -> Bool {
  require 0 <= batch < centers.size.ceil_div(lanes)

  every lane in 0..lanes {
    center = center_in_lane(centers, batch, lane)
    center.size == rows.size and every axis, row in rows { identical(row[lane], center[axis]) }
  }
}

// This has to stay a spec function, since `is_batch` gives it a proof's list (callers/README.md).
spec fn center_in_lane(centers: [List<F64>], batch: Int, lane: Int) -> [F64] {
  require 0 <= batch < centers.size.ceil_div(lanes), 0 <= lane < lanes

  centers[min(batch * lanes + lane, centers.size - 1)]
}

pub spec fn are_on_centers(points: Points, centers: [List<F64>]) -> Bool {
  every at in 0..points.size() {
    any center in centers { points.point(at) == center }
  }
}

// Whether measuring these centers succeeds, and gives exactly this.
//
// It gives its centers to `has_underflowed`, which is ordinary code. A user's release accepts that
// today, but run test/callers.sh after changing either function (callers/README.md).
pub spec fn is_cost_of(cost: F64, points: Points, centers: [List<F64>]) -> Bool {
  are_centers_for(centers, points)
    and identical(cost, total_cost(points, centers))
    and cost.is_finite()
    and not has_underflowed(cost, points, centers)
}

// Returns why the cost is refused, or none if it isn't. It's for claims, which can't catch.
pub fn refusal(points: Points, centers: [List<F64>]) -> Problem? {
  _ = total(points, centers) catch problem { return problem }
  none
}
