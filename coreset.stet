// Draws a small weighted subset of points, a stand-in, whose k-means cost is close to that of all
// the points, whichever centers are tried.

pub module

import ./src/costs
import ./src/points
import ./src/problem

pub type Points = points.Points
pub type Problem = problem.Problem
pub type Mismatch = problem.Mismatch

// Returns the sum of each point's weight times its squared distance to the nearest center.
pub fn cost(points: Points, centers: [List<F64>]) -> F64 fails Problem {
  costs.total(points, centers)
}
