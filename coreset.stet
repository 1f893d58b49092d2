// Draws a small weighted subset of points, a stand-in, whose k-means cost is close to that of all
// the points, whichever centers are tried.

pub module

import random
import ./src/costs
import ./src/points
import ./src/problem
import ./src/stand_ins

pub type Points = points.Points
pub type StandIn = stand_ins.StandIn
pub type Plan = stand_ins.Plan
pub type Problem = problem.Problem
pub type Mismatch = problem.Mismatch

// Returns a stand-in of at most `limit` points, to be tried with up to `clusters` centers. Data
// that already fits is returned whole. To see each point's chance, make a Plan and draw from that.
pub fn summarize(data: Points, clusters: Int, limit: Int, edit rng: random.Rng) -> StandIn
    fails Problem {
  claim if clusters < 1 or limit < 1 { fails } else { succeeds or fails :overflow }
  claim if succeeds {
    result.points.size() == min(limit, data.size()) and result.is_drawn_from(data)
  }

  claim if clusters >= 1 and limit >= max(1, data.size()) {
    succeeds and identical(result.points, data)
  }

  plan = Plan(data, clusters, limit, edit rng)
  if plan.size() == data.size() { stand_ins.whole(data) } else { plan.draw(edit rng) }
}

// Returns the sum of each point's weight times its squared distance to the nearest center.
pub fn cost(points: Points, centers: [List<F64>]) -> F64 fails Problem {
  costs.total(points, centers)
}
