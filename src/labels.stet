// Labels points with their nearest centers, and adds up what each center has.

import math
import parallel
import ./costs { block_size }
import ./nearest
import ./points { Points }
import ./problem { Problem }

// Which center each point belongs to. A center with no points has zeros.
pub data Labeling {
  labels: List<Int>,   // For each point, the index of its nearest center.
  counts: List<Int>,   // For each center, how many points it has,
  weights: List<F64>,  // what they weigh in all,
  costs: List<F64>,    // and what they cost.
}

// What one center has of a block of points.
data Tally { center: Int, count: Int = 0, weight: F64 = 0.0, cost: F64 = 0.0 }

pub fn label(points: Points, centers: [List<F64>]) -> Labeling fails Problem {
  costs.check_centers(centers, points)
  (labeling, sum) = label_unchecked(points, centers)
  costs.check_sum(sum, points, centers)
  if labeling.weights.any(x => not x.is_finite()) or labeling.costs.any(x => not x.is_finite()) {
    fail :overflow
  }

  // A center's cost can be too small to trust even though the total isn't.
  for at, center in labeling.labels {
    is_too_small = costs.is_too_small(labeling.costs[center], points.weights[at])
    if is_too_small and points.point(at) != centers[center] { fail :underflow }
  }

  labeling
}

// Returns the labeling and the total cost. Any of the sums may have overflowed or underflowed.
pub fn label_unchecked(points: Points, centers: [List<F64>]) -> (Labeling, F64) {
  var all_labels = List.filled(points.size(), 0)
  var sums = List.filled(points.size().ceil_div(block_size), 0.0)
  var tallies = List.filled(sums.size, List<Tally>())
  parallel.each_index(sums.size, block => {
    edit labels = all_labels.chunk_up_to(block, block_size)
    var distances = List.filled(labels.size, 0.0)
    start = block * block_size
    sums[block] = nearest.assign(points, start, centers, edit labels, edit distances)
    tallies[block] =
      tally(labels, points.weights[start..start + labels.size], distances, centers.size)
  })

  var labeling = Labeling {
    labels: all_labels,
    counts: List.filled(centers.size, 0),
    weights: List.filled(centers.size, 0.0),
    costs: List.filled(centers.size, 0.0),
  }

  for block in tallies {
    for part in block {
      labeling.counts[part.center] += part.count
      labeling.weights[part.center] += part.weight
      labeling.costs[part.center] += part.cost
    }
  }

  (labeling, math.sum(sums))
}

// Centers with no points are left out, so that memory doesn't grow with blocks times centers.
fn tally(labels: [Int], weights: [F64], distances: [F64], center_count: Size) -> List<Tally> {
  var tallies = List.filled_by(center_count, center => Tally { center })
  for i, center in labels {
    tallies[center].count += 1
    tallies[center].weight += weights[i]
    tallies[center].cost += weights[i] * distances[i]
  }

  tallies.filter(part => part.count > 0)
}
