// Squared distances, and the nearest centers and costs that follow from them.
//
// The spec functions say what each of those is, down to the last bit. They never run. costs.stet
// and nearest.stet each have a loop of their own, and both are proved to agree with them. Only
// `quick_distance` runs, and no cost or label that's returned is measured by it.

import math
import ./blocks { cost_block_size, sum_of_blocks }
import ./points { Points }

// The squared distance that rough centers and `find`'s starts are chosen by.
//
// It needn't agree with `distance` to the last bit, and with many dimensions it doesn't, since it
// adds the axes in another order. It does have to be 0 just when `distance` is, since `find` counts
// on the farthest point being away from every center. Changing how it rounds would change what a
// seed gives.
pub inline fn quick_distance(a: [F64], b: [F64]) -> F64 {
  require a.size == b.size

  math.sum_of_pairs(a, b, (x, y) => (x - y) * (x - y))
}

// The squared distance that costs and labels go by.
pub spec fn distance(point: [F64], center: [F64]) -> F64 {
  require point.size == center.size

  distance_on_axes(point, center, point.size)
}

// The squared distance along the first `count` axes, added up in order.
pub spec fn distance_on_axes(point: [F64], center: [F64], count: Int) -> F64 {
  require 0 <= count <= point.size, point.size == center.size
  claim if point.all(x => x.is_finite()) and center.all(x => x.is_finite()) {
    result > 0.0 or identical(result, 0.0)
  }

  if count == 0 { return 0.0 }
  offset = point[count - 1] - center[count - 1]
  distance_on_axes(point, center, count - 1) + offset * offset
}

// The index of the nearest of the first `count` centers. The lowest wins a tie.
pub spec fn nearest_among(point: [F64], centers: [List<F64>], count: Int) -> Int {
  require 1 <= count <= centers.size, every center in centers { center.size == point.size }
  claim 0 <= result < count
  claim if point.all(x => x.is_finite())
      and every center in centers { center.all(x => x.is_finite()) } {
    (every other in 0..count {
      distance(point, centers[result]) <= distance(point, centers[other])
    })
      and every other in 0..result {
        distance(point, centers[result]) < distance(point, centers[other])
      }
  }

  if count == 1 { return 0 }
  best = nearest_among(point, centers, count - 1)
  if distance(point, centers[count - 1]) < distance(point, centers[best]) {
    count - 1
  } else {
    best
  }
}

pub spec fn are_centers_for(centers: [List<F64>], points: Points) -> Bool {
  centers.size >= 1 and every center in centers {
    center.size == points.dimensions and center.all(x => x.is_finite())
  }
}

pub spec fn label_at(points: Points, at: Int, centers: [List<F64>]) -> Int {
  require 0 <= at < points.size(), are_centers_for(centers, points)

  nearest_among(points.point(at), centers, centers.size)
}

pub spec fn distance_at(points: Points, at: Int, centers: [List<F64>]) -> F64 {
  require 0 <= at < points.size(), are_centers_for(centers, points)

  distance(points.point(at), centers[label_at(points, at, centers)])
}

// The cost of the points in a range, added up in order.
pub spec fn cost_between(points: Points, start: Int, end: Int, centers: [List<F64>]) -> F64 {
  require 0 <= start <= end <= points.size(), are_centers_for(centers, points)
  decreases end - start

  if end == start { return 0.0 }
  cost_between(points, start, end - 1, centers)
    + points.weights[end - 1] * distance_at(points, end - 1, centers)
}

pub spec fn block_cost(points: Points, block: Int, centers: [List<F64>]) -> F64 {
  require 0 <= block < points.size().ceil_div(cost_block_size), are_centers_for(centers, points)

  cost_between(
    points,
    block * cost_block_size,
    min((block + 1) * cost_block_size, points.size()),
    centers,
  )
}

spec fn block_costs(points: Points, centers: [List<F64>]) -> [F64] {
  require are_centers_for(centers, points)

  range_list(0, points.size().ceil_div(cost_block_size))
    .map(block => block_cost(points, block, centers))
}

// This gives a list to `sum_of_blocks`, which is ordinary code. That list is no longer than the
// points, and has to stay bounded, or a user's release would fail (callers/README.md).
pub spec fn total_cost(points: Points, centers: [List<F64>]) -> F64 {
  require are_centers_for(centers, points)

  sum_of_blocks(block_costs(points, centers))
}
