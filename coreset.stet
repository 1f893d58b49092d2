// Draws a small weighted subset of points, a stand-in, whose k-means cost is close to that of all
// the points, whichever centers are tried.

pub module

import ./src/points
import ./src/problem

pub type Points = points.Points
pub type Problem = problem.Problem
pub type Mismatch = problem.Mismatch
