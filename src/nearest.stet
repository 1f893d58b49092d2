// Finds each point's nearest center, by the same squared distances as the cost.

import ./points { Points }

// How many points are measured against a center at once. The cost has a center in each lane
// instead, but then the nearest one's index would have to be picked out of the lanes.
const lanes = 16

// Gives each point from `start` on the index of its nearest center, and its squared distance to
// it. The lowest index wins a tie. Returns what those points cost.
pub simd fn assign(
  points: Points,
  start: Int,
  centers: [List<F64>],
  edit labels: [Int],
  edit distances: [F64],
) -> F64 {
  // A row has one coordinate of each point in a batch. The last batch may leave lanes unused.
  var rows = List.filled(points.dimensions, [0.0; lanes]), sum = 0.0
  for first in 0..labels.size by lanes {
    count = min(lanes, labels.size - first)
    for lane in 0..count {
      for axis, x in points.point(start + first + lane) { rows[axis][lane] = x }
    }

    (indexes, least) = nearest_in_lanes(rows, centers)
    for lane in 0..count {
      labels[first + lane] = indexes[lane]
      distances[first + lane] = least[lane]
      sum += points.weights[start + first + lane] * least[lane]
    }
  }

  sum
}

inline fn nearest_in_lanes(
  rows: [[F64; lanes]],
  centers: [List<F64>],
) -> ([Int; lanes], [F64; lanes]) {
  var indexes = [0; lanes], least = [F64.infinity(); lanes]
  for index, center in centers {
    var distances = [0.0; lanes]
    for axis, row in rows {
      x = center[axis]
      for lane in 0..lanes { distances[lane] += (row[lane] - x) * (row[lane] - x) }
    }

    for lane in 0..lanes {
      is_nearer = distances[lane] < least[lane]
      indexes[lane] = if is_nearer { index } else { indexes[lane] }
      least[lane] = if is_nearer { distances[lane] } else { least[lane] }
    }
  }

  (indexes, least)
}
