// Bounds how much each point could matter to the cost, whichever centers are tried later.
//
// Say that the rough clustering has k groups and costs C, and that other centers cost C / b. Take a
// point of weight w and squared distance d, in a group of weight Wg and cost Cg. By the triangle
// inequality, its share of the other centers' cost is at most
//
//     2b * w * d / C  +  4b * (w / Wg) * Cg / C  +  4 * w / Wg
//
// (Bachem, Lucic and Krause, "Practical Coreset Constructions for Machine Learning", 2017). Only
// the bounds' proportions matter. Taking b = 2k / 3 and dividing by 8k makes them add up to 1, with
// half of that shared equally among the groups, however small they are. So no point's share of any
// cost is more than max(12b, 8k) times its importance.

import math
import ./points { Points }
import ./problem { Problem }
import ./rough { Clustering }

// The score of a point whose importance is 1. Scores are integers so that chances can be exact.
pub const full_score = 1 << 48

pub type Score = Int where 1 <= it <= 2 * full_score

// Scores add up to about `full_score`, and at most 1 more for each point, so this has room to
// spare.
pub const max_total_score = 4 * full_score

// Returns each point's importance as a score. It's rounded up, so that no point is left with no
// chance at all.
pub fn scores(points: Points, clustering: Clustering) -> List<Score> fails Problem {
  proved require clustering.is_of(points) and clustering.centers.size >= 1
  claim never panics except [importances_are_wrong]
  claim if succeeds {
    result.size == points.size() and result.sum() <= max_total_score
  }

  count = clustering.centers.size
  var group_weights = List.filled(count, 0.0), group_costs = List.filled(count, 0.0)
  for at, group in clustering.groups {
    group_weights[group] += points.weights[at]
    group_costs[group] += points.weights[at] * clustering.distances[at]
  }

  total_cost = math.sum(group_costs)
  if not total_cost.is_finite() { fail :overflow }
  group_shares = group_costs.map(cost => share(cost, total_cost) / 3.0 + 0.5 / F64(count))
  found = List.filled_by(points.size(), at => {
    weight = points.weights[at]
    group = clustering.groups[at]
    own_share = share(weight * clustering.distances[at], total_cost) / 6.0
    to_score(own_share + weight / group_weights[group] * group_shares[group])
  })

  if found.sum(score => i128(score)) > max_total_score { importances_are_wrong() }
  found
}

// When every point lies on a center there's no cost to share, and only the weights count.
fn share(cost: F64, total: F64) -> F64 {
  if total > 0.0 { cost / total } else { 0.0 }
}

fn to_score(importance: F64) -> Score {
  scaled = (importance * F64(full_score)).to_int(0, 2 * full_score - 1) else importances_are_wrong()
  scaled + 1
}

// The package's only panic. That importances are fractions which add up to about 1 depends on how
// floats of every size round, which the prover can't follow, so it's checked on every call.
pub fn importances_are_wrong() -> never {
  panic("importances are fractions that add up to about 1")
}
