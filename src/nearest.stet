// Finds each point's nearest center, by the same squared distances as the cost.

import ./distances {
  are_centers_for, cost_between, distance, distance_at, distance_on_axes, label_at, nearest_among,
}
import ./points { Points }

// How many points are measured against a center at once. The cost has a center in each lane
// instead, but then the nearest one's index would have to be picked out of the lanes.
const lanes = 16

// Gives each point from `start` on the index of its nearest center, and its squared distance to
// it. The lowest index wins a tie. Returns what those points cost.
pub simd fn assign(
  points: Points,
  start: Int,
  centers: [List<F64>],
  edit labels: [Int],
  edit distances: [F64],
) -> F64 {
  proved require are_centers_for(centers, points)
  proved require 0 <= start
    and start + labels.size <= points.size()
    and distances.size == labels.size
  claim every i, label in labels { label == label_at(points, start + i, centers) }
  claim identical(result, cost_between(points, start, start + labels.size, centers))

  // A row has one coordinate of each point in a batch. The last batch may leave lanes unused.
  var rows = List.filled(points.dimensions, [0.0; lanes]), sum = 0.0
  for batch in 0..labels.size.ceil_div(lanes) {
    invariant identical(
      sum,
      cost_between(points, start, start + min(batch * lanes, labels.size), centers),
    )

    first = batch * lanes
    count = min(lanes, labels.size - first)
    fill_lanes(edit rows, points, start + first, count)
    (indexes, least) = nearest_in_lanes(rows, centers)

    for lane in 0..count {
      invariant identical(sum, cost_between(points, start, start + first + lane, centers))

      labels[first + lane] = indexes[lane]
      distances[first + lane] = least[lane]
      sum += points.weights[start + first + lane] * least[lane]
    }
  }

  sum
}

inline fn fill_lanes(edit rows: [[F64; lanes]], points: Points, start: Int, count: Int) {
  proved require rows.size == points.dimensions
  proved require 0 <= start and 0 <= count <= lanes and start + count <= points.size()
  claim every lane in 0..count {
    identical(point_in_lane(rows, lane), points.point(start + lane))
  }

  for lane in 0..count {
    for axis, x in points.point(start + lane) { rows[axis][lane] = x }
  }
}

inline fn nearest_in_lanes(
  rows: [[F64; lanes]],
  centers: [List<F64>],
) -> ([Int; lanes], [F64; lanes]) {
  proved require centers.size >= 1
    and every center in centers { center.size == rows.size and center.all(x => x.is_finite()) }
  claim every lane in 0..lanes {
    is_nearest(point_in_lane(rows, lane), centers, centers.size, result.0[lane], result.1[lane])
  }

  var indexes = [0; lanes], least = [F64.infinity(); lanes]
  for index, center in centers {
    invariant every lane in 0..lanes {
      is_nearest(point_in_lane(rows, lane), centers, index, indexes[lane], least[lane])
    }

    distances = distances_in_lanes(rows, center)
    for lane in 0..lanes {
      invariant every l in 0..lane {
        is_nearest(point_in_lane(rows, l), centers, index + 1, indexes[l], least[l])
      }

      is_nearer = distances[lane] < least[lane]
      indexes[lane] = if is_nearer { index } else { indexes[lane] }
      least[lane] = if is_nearer { distances[lane] } else { least[lane] }
    }
  }

  (indexes, least)
}

inline fn distances_in_lanes(rows: [[F64; lanes]], center: [F64]) -> [F64; lanes] {
  proved require center.size == rows.size
  claim every lane in 0..lanes {
    identical(result[lane], distance(point_in_lane(rows, lane), center))
  }

  var distances = [0.0; lanes]
  for axis, row in rows {
    invariant every lane in 0..lanes {
      identical(distances[lane], distance_on_axes(point_in_lane(rows, lane), center, axis))
    }

    x = center[axis]
    for lane in 0..lanes { distances[lane] += (row[lane] - x) * (row[lane] - x) }
  }

  distances
}

spec fn point_in_lane(rows: [[F64; lanes]], lane: Int) -> [F64] {
  require 0 <= lane < lanes

  rows.map(row => row[lane])
}

// Whether these are the index and the distance of the nearest of the first `count` centers.
spec fn is_nearest(point: [F64], centers: [List<F64>], count: Int, index: Int, least: F64) -> Bool {
  require 0 <= count <= centers.size, every center in centers { center.size == point.size }

  if count == 0 { return index == 0 and least == F64.infinity() }
  if point.all(x => x.is_finite()) {
    index == nearest_among(point, centers, count)
      and identical(least, distance(point, centers[index]))
  } else {
    true
  }
}
