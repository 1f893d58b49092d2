// Improves centers by rounds of weighted k-means (Lloyd's algorithm).

import parallel
import ./blocks { cost_block_size }
import ./costs
import ./distances { are_centers_for, block_cost, total_cost }
import ./means { Means }
import ./nearest
import ./points { Points }
import ./problem { Problem }

// Centers, what they cost, and how many rounds were kept on the way to them.
pub data Improved { centers: List<List<F64>>, cost: F64, rounds: Int }

// What one pass over the points finds out about some centers: their cost, which may have overflowed
// or underflowed, and each block's means, for the next round.
data Survey { sum: F64, blocks: List<Means?> }

pub fn improve(points: Points, centers: [List<F64>], rounds: Int) -> Improved fails Problem {
  claim if are_centers_for(centers, points) and rounds >= 0 {
    succeeds or fails :overflow or fails :underflow
  }

  claim if succeeds { result.improves_on(centers, points, rounds) }

  costs.check_centers(centers, points)
  var survey = Survey(points, centers, with_means: rounds > 0)
  costs.check_sum(survey.sum, points, centers)
  if rounds < 0 { fail :negative_rounds }

  var best = Improved { centers, cost: survey.sum, rounds: 0 }
  while best.rounds < rounds and best.cost > 0.0 {
    invariant best.improves_on(centers, points, rounds) and survey.is_for(points, centers.size)

    moved = means.move(best.centers, survey.blocks, points.dimensions)
    survey = Survey(points, moved, with_means: best.rounds + 1 < rounds)

    // An underflow only makes a sum smaller, so it's no reason to doubt that a round didn't help.
    // An overflow is, since a light point's squared distance may be all that overflowed.
    if survey.sum.is_finite() and survey.sum >= best.cost { break }
    costs.check_sum(survey.sum, points, moved)
    best = Improved { centers: moved, cost: survey.sum, rounds: best.rounds + 1 }
  }

  best
}

// The means are worked out while a block is in the cache, and only if a round may follow.
fn Survey.new(points: Points, centers: [List<F64>], with_means: Bool) -> Survey {
  proved require are_centers_for(centers, points)
  claim identical(result.sum, total_cost(points, centers)) and result.is_for(points, centers.size)

  block_count = points.size().ceil_div(cost_block_size)
  if not with_means {
    return Survey { sum: costs.unchecked_total(points, centers), blocks: [] }
  }

  var sums = List.filled(block_count, 0.0), blocks = List<Means?>.filled(block_count, none)
  parallel.each_index(block_count, block => {
    start = block * cost_block_size
    var labels = List.filled(min(cost_block_size, points.size() - start), 0)
    var distances = List.filled(labels.size, 0.0)
    sums[block] = nearest.assign(points, start, centers, edit labels, edit distances)
    blocks[block] = means.of(points, start, labels, centers.size)
  })

  Survey { sum: costs.add_blocks(sums, points, centers), blocks }
}

spec fn Survey.is_for(self, points: Points, center_count: Int) -> Bool {
  every block in @blocks {
    if block is some(part) { part.are_for(center_count, points.dimensions) }
  }
}

// Whether these are as many centers as were given, with the cost that measuring them gives, and are
// either the given ones or cheaper.
pub spec fn Improved.improves_on(self, given: [List<F64>], points: Points, rounds: Int) -> Bool {
  are_centers_for(given, points)
    and costs.is_cost_of(@cost, points, @centers)
    and @centers.size == given.size
    and 0 <= @rounds <= rounds
    and if @rounds == 0 { identical(@centers, given) } else { @cost < total_cost(points, given) }
}
