// Labels points with their nearest centers, and adds up what each center has.

import parallel
import ./blocks { cost_block_size }
import ./costs
import ./distances { are_centers_for, block_cost, label_at, total_cost }
import ./nearest
import ./points { Points }
import ./problem { Problem }

// Which center each point belongs to. A center with no points has zeros.
pub data Labeling {
  labels: List<Int>,   // For each point, the index of its nearest center.
  counts: List<Int>,   // For each center, how many points it has,
  weights: List<F64>,  // what they weigh in all,
  costs: List<F64>,    // and what they cost.
}

// What one center has of a block of points.
data Tally { center: Int, count: Int = 0, weight: F64 = 0.0, cost: F64 = 0.0 }

pub fn label(points: Points, centers: [List<F64>]) -> Labeling fails Problem {
  claim if succeeds {
    are_centers_for(centers, points) and result.is_for(points, centers)
  }

  costs.check_centers(centers, points)
  (labeling, sum) = label_unchecked(points, centers)
  costs.check_sum(sum, points, centers)
  if labeling.weights.any(x => not x.is_finite()) or labeling.costs.any(x => not x.is_finite()) {
    fail :overflow
  }

  // A center's cost can be too small to trust even though the total isn't.
  for at, center in labeling.labels {
    is_too_small = costs.is_too_small(labeling.costs[center], points.weights[at])
    if is_too_small and points.point(at) != centers[center] { fail :underflow }
  }

  labeling
}

// Returns the labeling and the total cost. Any of the sums may have overflowed or underflowed.
pub fn label_unchecked(points: Points, centers: [List<F64>]) -> (Labeling, F64) {
  proved require are_centers_for(centers, points)
  claim never panics
  claim result.0.is_for(points, centers) and identical(result.1, total_cost(points, centers))

  var all_labels = List.filled(points.size(), 0)
  var sums = List.filled(points.size().ceil_div(cost_block_size), 0.0)
  var tallies = List.filled(sums.size, List<Tally>())
  parallel.each_index(sums.size, block => {
    invariant every at in 0..min(block * cost_block_size, points.size()) {
      all_labels[at] == label_at(points, at, centers)
    }

    invariant every done in 0..block { identical(sums[done], block_cost(points, done, centers)) }
    invariant every done in 0..block {
      are_tallies(tallies[done], all_labels.chunk_up_to(done, cost_block_size), centers.size)
    }

    edit labels = all_labels.chunk_up_to(block, cost_block_size)
    var distances = List.filled(labels.size, 0.0)
    start = block * cost_block_size
    sums[block] = nearest.assign(points, start, centers, edit labels, edit distances)
    tallies[block] =
      tally(labels, points.weights[start..start + labels.size], distances, centers.size)
  })

  (add_up(all_labels, tallies, centers.size), costs.add_blocks(sums, points, centers))
}

fn add_up(take labels: List<Int>, blocks: [List<Tally>], center_count: Size) -> Labeling {
  proved require blocks.size == labels.size.ceil_div(cost_block_size)
  proved require every block, tallies in blocks {
    are_tallies(tallies, labels.chunk_up_to(block, cost_block_size), center_count)
  }

  claim result.labels == old labels and result.has_totals(center_count)

  var counts = List.filled(center_count, 0)
  var weights = List.filled(center_count, 0.0), center_costs = List.filled(center_count, 0.0)
  for block, tallies in blocks {
    invariant every center, count in counts {
      count == labels[..min(block * cost_block_size, labels.size)].count_of(center)
    }

    spec before = labels[..block * cost_block_size]
    for done, part in tallies {
      invariant every center, count in counts {
        count == before.count_of(center) + count_for(tallies[..done], center)
      }

      counts[part.center] += part.count
      weights[part.center] += part.weight
      center_costs[part.center] += part.cost
    }
  }

  Labeling { labels, counts, weights, costs: center_costs }
}

// Centers with no points are left out, so that memory doesn't grow with blocks times centers.
fn tally(labels: [Int], weights: [F64], distances: [F64], center_count: Size) -> List<Tally> {
  require weights.size == labels.size, distances.size == labels.size
  proved require every label in labels { 0 <= label < center_count }
  claim are_tallies(result, labels, center_count)

  var tallies = List.filled_by(center_count, center => Tally { center })
  for i, center in labels {
    invariant every index, part in tallies {
      part.center == index and part.count == labels[..i].count_of(index)
    }

    tallies[center].count += 1
    tallies[center].weight += weights[i]
    tallies[center].cost += weights[i] * distances[i]
  }

  var used = List<Tally>()
  for done, part in tallies {
    invariant every kept in used { 0 <= kept.center < done and kept.count > 0 }

    if part.count > 0 { used.push(part) }
  }

  used
}

spec fn count_for(tallies: [Tally], center: Int) -> Int {
  tallies.sum(part => if part.center == center { part.count } else { 0 })
}

spec fn are_tallies(tallies: [Tally], labels: [Int], center_count: Int) -> Bool {
  (every part in tallies { 0 <= part.center < center_count and part.count > 0 })
    and every center in 0..center_count { count_for(tallies, center) == labels.count_of(center) }
}

// Whether each center has a weight, a cost, and the count of the labels that are its own.
pub spec fn Labeling.has_totals(self, center_count: Int) -> Bool {
  @counts.size == center_count
    and @weights.size == center_count
    and @costs.size == center_count
    and every center, count in @counts { count == @labels.count_of(center) }
}

// Whether each point has its nearest center's label, and each center its totals.
pub spec fn Labeling.is_for(self, points: Points, centers: [List<F64>]) -> Bool {
  require are_centers_for(centers, points)

  @labels.size == points.size()
    and (every at, label in @labels { label == label_at(points, at, centers) })
    and @has_totals(centers.size)
}
