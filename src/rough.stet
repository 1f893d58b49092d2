// Spreads rough centers through the points by distance-weighted drawing, as k-means++ does.

import math
import parallel
import random
import ./blocks { rough_block_size }
import ./distances { quick_distance }
import ./points { Points }
import ./problem { Problem }

// A group is the points that are nearest to one center, and has that center's index.
pub data Clustering {
  centers: List<Int>,    // The position of the point that each center is.
  groups: List<Int>,     // Each point's group.
  distances: List<F64>,  // Each point's squared distance to its center.
}

// Whether every point has a distance and a group, and every group a center.
pub spec fn Clustering.is_of(self, points: Points) -> Bool {
  @groups.size == points.size()
    and @distances.size == points.size()
    and (every at in @centers { 0 <= at < points.size() })
    and every group in @groups { 0 <= group < max(1, @centers.size) }
}

// Draws the first center by weight, and each later one by weight times squared distance to the
// centers so far. It stops short of `count` if every point already lies on a center.
pub fn cluster(points: Points, count: Int, edit rng: random.Rng) -> Clustering fails Problem {
  require count >= 1, points.size() >= 1
  claim never panics
  claim if succeeds { result.is_of(points) and 1 <= result.centers.size <= count }

  var clustering = Clustering {
    centers: [],
    groups: List.filled(points.size(), 0),
    distances: List.filled(points.size(), F64.infinity()),
  }

  var next = draw_by(points.weights, edit rng)
  for drawn in 1..=count {
    // Our own proof can do without this. It's kept for users' releases (callers/README.md).
    invariant clustering.is_of(points) and 0 <= next < points.size()

    block_costs = clustering.add_center(points, next)
    cost = math.sum(block_costs)
    if not cost.is_finite() { fail :overflow }
    if drawn == count or cost == 0.0 { break }

    // Drawing a block and then a point in it saves a pass over all the points.
    start = draw_by(block_costs, edit rng) * rough_block_size
    costs = List.filled_by(min(rough_block_size, points.size() - start), i => {
      points.weights[start + i] * clustering.distances[start + i]
    })

    next = start + draw_by(costs, edit rng)
  }

  clustering
}

// Makes the point at `position` a center, and returns what each block of points now costs.
fn Clustering.add_center(edit self, points: Points, position: Int) -> List<F64> {
  proved require @is_of(points) and 0 <= position < points.size()
  claim @is_of(points) and @centers.size == old @centers.size + 1
  claim result.size == points.size().ceil_div(rough_block_size)

  center = points.point(position)
  new_group = @centers.size
  @centers.push(position)

  // By the triangle inequality, a point that's within half the way from its own center to the new
  // one stays where it is. Most do, and then their coordinates needn't be read. A way that
  // overflows is only known to be longer than the largest float.
  safe_distances = @centers.map(other => {
    min(quick_distance(points.point(other), center), F64.max_value()) / 4.0
  })

  edit all_groups = @groups[..]
  edit all_distances = @distances[..]
  var block_costs = List.filled(points.size().ceil_div(rough_block_size), 0.0)
  parallel.each_index(block_costs.size, block => {
    // Our own proof can do without this. It's kept for users' releases (callers/README.md).
    invariant every group in all_groups { 0 <= group <= new_group }

    edit groups = all_groups.chunk_up_to(block, rough_block_size)
    edit distances = all_distances.chunk_up_to(block, rough_block_size)
    start = block * rough_block_size
    for i in 0..distances.size {
      invariant every group in groups { 0 <= group <= new_group }

      if distances[i] <= safe_distances[groups[i]] { continue }
      distance = quick_distance(points.point(start + i), center)
      if distance < distances[i] { (groups[i], distances[i]) = (new_group, distance) }
    }

    block_costs[block] = math.dot(points.weights[start..start + distances.size], distances)
  })

  block_costs
}

// Some of the amounts are always positive, so a draw only fails if their total overflows.
fn draw_by(amounts: [F64], edit rng: random.Rng) -> Int fails Problem {
  rng.weighted(amounts) else fail :overflow
}
