// Improves centers by rounds of weighted k-means (Lloyd's algorithm).

import math
import parallel
import ./costs { block_size }
import ./means { Means }
import ./nearest
import ./points { Points }
import ./problem { Problem }

// Centers, what they cost, and how many rounds were kept on the way to them.
pub data Improved { centers: List<List<F64>>, cost: F64, rounds: Int }

// What one pass over the points finds out about some centers: their cost, which may have overflowed
// or underflowed, and each block's means, for the next round.
data Survey { sum: F64, blocks: List<Means?> }

pub fn improve(points: Points, centers: [List<F64>], rounds: Int) -> Improved fails Problem {
  costs.check_centers(centers, points)
  var survey = Survey(points, centers, with_means: rounds > 0)
  costs.check_sum(survey.sum, points, centers)
  if rounds < 0 { fail :negative_rounds }

  var best = Improved { centers, cost: survey.sum, rounds: 0 }
  while best.rounds < rounds and best.cost > 0.0 {
    moved = means.move(best.centers, survey.blocks, points.dimensions)
    survey = Survey(points, moved, with_means: best.rounds + 1 < rounds)

    // An underflow only makes a sum smaller, so it's no reason to doubt that a round didn't help.
    // An overflow is, since a light point's squared distance may be all that overflowed.
    if survey.sum.is_finite() and survey.sum >= best.cost { break }
    costs.check_sum(survey.sum, points, moved)
    best = Improved { centers: moved, cost: survey.sum, rounds: best.rounds + 1 }
  }

  best
}

// The means are worked out while a block is in the cache, and only if a round may follow.
fn Survey.new(points: Points, centers: [List<F64>], with_means: Bool) -> Survey {
  block_count = points.size().ceil_div(block_size)
  if not with_means {
    return Survey { sum: costs.unchecked_total(points, centers), blocks: [] }
  }

  var sums = List.filled(block_count, 0.0), blocks = List<Means?>.filled(block_count, none)
  parallel.each_index(block_count, block => {
    start = block * block_size
    var labels = List.filled(min(block_size, points.size() - start), 0)
    var distances = List.filled(labels.size, 0.0)
    sums[block] = nearest.assign(points, start, centers, edit labels, edit distances)
    blocks[block] = means.of(points, start, labels, centers.size)
  })

  Survey { sum: math.sum(sums), blocks }
}
