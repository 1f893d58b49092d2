// Finds centers, by improving several starts and keeping the cheapest.

import random
import ./costs
import ./distances { are_centers_for, label_at }
import ./improving
import ./labels
import ./points { Points }
import ./problem { Problem }
import ./starts

// How many rounds a try may keep.
const max_rounds = 100

// Centers in ascending order, and what they cost.
pub data Found { centers: List<List<F64>>, cost: F64 }

pub fn find(points: Points, clusters: Int, tries: Int, edit rng: random.Rng) -> Found
    fails Problem {
  claim if succeeds {
    result.is_settled(points) and result.centers.size <= clusters
  }

  if clusters < 1 { fail :no_clusters }
  if tries < 1 { fail :no_tries }
  if points.size() == 0 { fail :no_points }
  if starts.places(points, clusters) is some(places) { return settle(points, places, 0) }

  var best: Found? = none
  for _ in 0..tries {
    // A poor start can overflow where a good one doesn't. An underflow isn't passed over, since
    // that try may be the cheapest.
    start = starts.spread(points, clusters, edit rng)
    found = settle(points, start, max_rounds) catch :overflow { continue }
    if best is some(cheapest) and cheapest.cost <= found.cost { continue }
    best = found
  }

  best else fail :overflow
}

// Improves the centers for at most this many rounds in all, and returns them in order, each as the
// label of some point.
//
// A center with no points moves to the point that's farthest from any, which raises no point's
// cost. It keeps that point until a round is kept, so the loop comes to an end.
fn settle(points: Points, take centers: List<List<F64>>, rounds: Int) -> Found fails Problem {
  proved require are_centers_for(centers, points) and points.size() >= 1
  claim succeeds or fails :overflow or fails :underflow
  claim if succeeds {
    result.is_settled(points) and result.centers.size == old centers.size
  }

  var rounds_left = rounds
  loop {
    invariant are_centers_for(centers, points) and centers.size == old centers.size

    if rounds_left > 0 {
      improved = improving.improve(points, centers, rounds_left)
      rounds_left -= improved.rounds
      centers = improved.centers
    }

    // The order decides ties, so it has to be final before the points are labeled.
    centers.sort()
    (labeling, cost) = labels.label_unchecked(points, centers)
    costs.check_sum(cost, points, centers)
    prove every center, count in labeling.counts {
      if count != 0 {
        any at in 0..points.size() { label_at(points, at, centers) == center }
      }
    } by {
      count_of_positive(labeling.labels, center)
    }

    prove centers.is_sorted()
    unused = labeling.counts.find(0) else return Found { centers, cost }

    // There are at least as many places as centers, so if no point is away from the centers, some
    // places are too close for a squared distance to tell apart.
    at = starts.farthest_from(centers, points) else fail :underflow
    centers[unused] = copy points.point(at)
  }
}

// Whether the cost is what measuring the centers gives, they're in order, and each is a label.
pub spec fn Found.is_settled(self, points: Points) -> Bool {
  costs.is_cost_of(@cost, points, @centers)
    and @centers.is_sorted()
    and every center in 0..@centers.size {
      any at in 0..points.size() { label_at(points, at, @centers) == center }
    }
}
