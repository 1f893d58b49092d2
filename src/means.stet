// The weighted mean of each center's points.

import ./points { Points }
import ./problem { Problem }

// A point for each center that has any. It's at the mean of them, and weighs what they all do.
pub type Means { labels: List<Int>, points: Points }
  claim @labels.size == @points.size()

// Returns the means of the points from `start` on, which have these labels, or none if one of them
// or its weight overflows.
//
// What's added up is each point's offset from the heaviest one with its label. So points in one
// place have exactly that mean, and being far from the origin costs no digits and can't overflow.
pub simd fn of(points: Points, start: Int, labels: [Int], center_count: Size) -> Means? {
  proved require 0 <= start and start + labels.size <= points.size()
  proved require every label in labels { 0 <= label < center_count }
  claim if result is some(means) { means.are_for(center_count, points.dimensions) }

  dimensions = points.dimensions
  weights = points.weights[start..start + labels.size]
  var heaviest = List.filled(center_count, 0.0), origins = List.filled(center_count, 0)
  for i, label in labels {
    invariant every origin in origins { 0 <= origin < max(1, points.size()) }

    if weights[i] > heaviest[label] { (heaviest[label], origins[label]) = (weights[i], start + i) }
  }

  scales = heaviest.map(scale_for)
  var totals = List.filled(center_count, 0.0)
  var offsets = List.filled(center_count, List.filled(dimensions, 0.0))
  for i, label in labels {
    invariant i > 0 or every total in totals { total == 0.0 }

    totals[label] += weights[i]
    weight = weights[i] * scales[label]
    (point, origin) = (points.point(start + i), points.point(origins[label]))
    edit offset = offsets[label][..]
    for axis in 0..dimensions { offset[axis] += weight * (point[axis] - origin[axis]) }
  }

  var means = Means { labels: [], points: points.subset([], []) }
  for label, total in totals {
    if total == 0.0 { continue }
    (origin, offset) = (points.point(origins[label]), offsets[label][..])
    mean = List.filled_by(dimensions, axis => origin[axis] + offset[axis] / (total * scales[label]))
    means.points.add(mean, total) catch _ { return none }
    means.labels.push(label)
  }

  means
}

// Returns the centers, each moved to the mean of its points in all the blocks. One with none stays.
pub fn move(take centers: List<List<F64>>, blocks: [Means?], dimensions: Int) -> List<List<F64>>
    fails Problem {
  proved require dimensions >= 1
  proved require every block in blocks {
    if block is some(part) { part.are_for(centers.size, dimensions) }
  }

  proved require every center in centers { is_place(center, dimensions) }
  claim succeeds or fails :overflow
  claim if succeeds {
    result.size == old centers.size and every center in result { is_place(center, dimensions) }
  }

  var labels = List<Int>(), points = Points(dimensions)
  for block in blocks {
    part = block else fail :overflow
    labels.extend(part.labels)
    points.extend(part.points)
  }

  means = of(points, 0, labels, centers.size) else fail :overflow
  for i, label in means.labels { centers[label] = copy means.points.point(i) }
  centers
}

// Returns a power of two that brings this weight near 1, so that a weight times an offset doesn't
// overflow or round to 0. The largest that a float holds is 2^1023.
fn scale_for(weight: F64) -> F64 { F64(1).ldexp(min(-weight.frexp().1, 1023)) }

pub spec fn Means.are_for(self, center_count: Int, dimensions: Int) -> Bool {
  @points.dimensions == dimensions and every label in @labels { 0 <= label < center_count }
}

spec fn is_place(center: [F64], dimensions: Int) -> Bool {
  center.size == dimensions and center.all(x => x.is_finite())
}
