// The weighted mean of each center's points.

import ./points { Points }
import ./problem { Problem }

// A point for each center that has any. It's at the mean of them, and weighs what they all do.
pub type Means { labels: List<Int>, points: Points }

// Returns the means of the points from `start` on, which have these labels, or none if one of them
// or its weight overflows.
//
// What's added up is each point's offset from the heaviest one with its label. So points in one
// place have exactly that mean, and being far from the origin costs no digits and can't overflow.
pub simd fn of(points: Points, start: Int, labels: [Int], center_count: Size) -> Means? {
  dimensions = points.dimensions
  weights = points.weights[start..start + labels.size]
  var heaviest = List.filled(center_count, 0.0), origins = List.filled(center_count, 0)
  for i, label in labels {
    if weights[i] > heaviest[label] { (heaviest[label], origins[label]) = (weights[i], start + i) }
  }

  scales = heaviest.map(scale_for)
  var totals = List.filled(center_count, 0.0)
  var offsets = List.filled(center_count * dimensions, 0.0)
  for i, label in labels {
    totals[label] += weights[i]
    weight = weights[i] * scales[label]
    (point, origin) = (points.point(start + i), points.point(origins[label]))
    edit offset = offsets.chunk(label, dimensions)
    for axis in 0..dimensions { offset[axis] += weight * (point[axis] - origin[axis]) }
  }

  var means = Means { labels: [], points: points.subset([], []) }
  for label, total in totals {
    if total == 0.0 { continue }
    (origin, offset) = (points.point(origins[label]), offsets.chunk(label, dimensions))
    mean = List.filled_by(dimensions, axis => origin[axis] + offset[axis] / (total * scales[label]))
    means.points.add(mean, total) catch _ { return none }
    means.labels.push(label)
  }

  means
}

// Returns the centers, each moved to the mean of its points in all the blocks. One with none stays.
pub fn move(take centers: List<List<F64>>, blocks: [Means?], dimensions: Int) -> List<List<F64>>
    fails Problem {
  var labels = List<Int>(), points = Points(dimensions)
  for block in blocks {
    part = block else fail :overflow
    labels.extend(part.labels)
    points.extend(part.points)
  }

  means = of(points, 0, labels, centers.size) else fail :overflow
  for i, label in means.labels { centers[label] = copy means.points.point(i) }
  centers
}

// Returns a power of two that brings this weight near 1, so that a weight times an offset doesn't
// overflow or round to 0. The largest that a float holds is 2^1023.
fn scale_for(weight: F64) -> F64 { F64(1).ldexp(min(-weight.frexp().1, 1023)) }
