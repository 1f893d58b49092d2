// Draws a small weighted subset of points, a stand-in, whose k-means cost is close to that of all
// the points, whichever centers are tried.

pub module

must only panic explicitly

import random
import ./src/costs { are_on_centers }
import ./src/distances { are_centers_for, distance, label_at, total_cost }
import ./src/finding
import ./src/importance { importances_are_wrong }
import ./src/improving
import ./src/labels
import ./src/naming { count_different, first_outside }
import ./src/points
import ./src/problem
import ./src/stand_ins

pub type Points = points.Points
pub type StandIn = stand_ins.StandIn
pub type Plan = stand_ins.Plan
pub type Labeling = labels.Labeling
pub type Improved = improving.Improved
pub type Found = finding.Found
pub type Problem = problem.Problem
pub type Mismatch = problem.Mismatch

// Returns a stand-in of at most `limit` points, to be tried with up to `clusters` centers. Data
// that already fits is returned whole. To see each point's chance, make a Plan and draw from that.
//
// The points at the `named` positions are kept with their own weights. They count towards the
// limit, and unless the data fits they have to leave room for at least one other point.
pub fn summarize(
  data: Points,
  clusters: Int,
  limit: Int,
  edit rng: random.Rng,
  named: [Int] = [],
) -> StandIn fails Problem {
  claim never panics except [importances_are_wrong]
  claim if clusters < 1 {
    fails :no_clusters
  } else if limit < 1 {
    fails :no_room
  } else if first_outside(named, data) is some(first) {
    fails :bad_position(at) and at == first
  } else if count_different(named) >= limit and data.size() > limit {
    fails :too_many_named(count) and count == count_different(named)
  } else {
    succeeds or fails :overflow
  }

  claim if succeeds {
    result.points.size() == min(limit, data.size()) and result.is_drawn_from(data)
  }

  claim if clusters >= 1 and limit >= max(1, data.size()) and first_outside(named, data) is none {
    succeeds and identical(result.points, data)
  }

  // No named point is lost or reweighted, and no other point becomes named.
  claim if succeeds {
    (every at in named { result.has_named(at, data.weights[at]) })
      and every at in result.named { named.has(at) }
  }

  // The chances are those that a caller would see in a Plan, given the same generator.
  claim if succeeds {
    result.follows(stand_ins.plan_for(data, clusters, limit, old rng, named))
  }

  plan = Plan(data, clusters, limit, edit rng, named)

  // `follows` speaks of each weight divided by its chance, and `whole` doesn't divide. The prover
  // has to be shown that dividing by a chance of one would change no bit.
  prove every weight in data.weights { identical(weight, weight / 1.0) }

  // If the data fits, a draw would give the same stand-in, but only by running the lottery and
  // copying a point at a time. `whole` copies it all at once, and plainly can't change it or fail.
  if plan.size() == data.size() { stand_ins.whole(plan) } else { plan.draw(edit rng) }
}

// Merges the stand-ins of separate chunks into one of at most `limit` points. Its data is the
// chunks laid end to end, in this order, so that's what its positions refer to. Named points are
// kept with their weights, and stay named.
pub fn merge(parts: [StandIn], clusters: Int, limit: Int, edit rng: random.Rng) -> StandIn
    fails Problem {
  spec total = parts.sum(part => part.points.size())
  spec named_count = parts.sum(part => part.named.size)
  spec is_valid = stand_ins.can_be_merged(parts) and clusters >= 1 and limit >= 1

  claim never panics except [importances_are_wrong]
  claim if not is_valid {
    fails
  } else if named_count >= limit and total > limit {
    fails :too_many_named(count) and count == named_count
  } else {
    succeeds or fails :overflow
  }

  claim if succeeds {
    result.points.size() == min(limit, total) and result.is_merged_from(parts)
  }

  claim if is_valid and total <= limit { succeeds and result.is_all_of(parts) }

  // A position never leads to the wrong row. This is summarize's claim, so it carries through any
  // number of merges.
  claim if succeeds {
    every data: Points {
      if stand_ins.are_drawn_from_chunks(parts, data) { result.is_drawn_from(data) }
    }
  }

  // A named point keeps its weight and stays named, so this too carries through any number of
  // merges. No other point becomes named.
  claim if succeeds {
    result.has_all_named_in(parts) and result.named.size == named_count
  }

  // The chances are those of a Plan for all the parts' points, given the same generator.
  claim if succeeds {
    all = stand_ins.join(parts)
    plan = stand_ins.plan_for(all.points, clusters, limit, old rng, stand_ins.named_indexes(all))
    result.follows_through(plan, all)
  }

  joined = stand_ins.join(parts)
  named = stand_ins.named_indexes(joined)
  prove count_different(named) == named_count
  smaller = summarize(joined.points, clusters, limit, edit rng, named)

  // Without this step, the claim about parts that fit needs the prover's longer search.
  prove if total <= limit { smaller.is_all_of(parts) }

  merged = stand_ins.trace_back(smaller, joined)
  prove every j, at in joined.positions {
    if joined.named.has(at) { merged.has_named(at, joined.points.weights[j]) }
  }

  merged
}

// Returns the sum of each point's weight times its squared distance to the nearest center.
pub fn cost(points: Points, centers: [List<F64>]) -> F64 fails Problem {
  claim never panics
  claim if are_centers_for(centers, points) {
    succeeds or fails :overflow or fails :underflow
  } else {
    fails
  }

  claim if succeeds { result.is_finite() }

  // Centers are never called perfect unless they are, and then the cost isn't refused as too small.
  claim if succeeds and result == 0.0 { are_on_centers(points, centers) }
  claim if fails :underflow { not are_on_centers(points, centers) }

  // It's made of the squared distances that `label` goes by.
  claim if succeeds { identical(result, total_cost(points, centers)) }

  costs.total(points, centers)
}

// What some centers cost on all the data, and on its stand-in.
pub data Comparison { full_cost: F64, stand_in_cost: F64 }

// Returns the difference as a fraction of the full cost, so 0.01 is an error of 1%, either way.
// Two costs of zero have no error.
pub fn Comparison.relative_error(self) -> F64 fails Problem {
  claim never panics
  claim succeeds == [@full_cost, @stand_in_cost].all(x => x >= 0.0 and x.is_finite())
  claim if succeeds { result >= 0.0 }

  // A caller can build a Comparison from its own sums, which may have overflowed.
  for x in [@full_cost, @stand_in_cost] {
    if x < 0.0 or not x.is_finite() { fail :bad_cost }
  }

  if @stand_in_cost == @full_cost { return 0.0 }
  ((@stand_in_cost - @full_cost) / @full_cost).abs()
}

// Measures a stand-in against the data that it was drawn from. Data that has another point where
// the stand-in kept one is refused. Weights, and points that weren't kept, aren't checked.
pub fn compare(stand_in: StandIn, data: Points, centers: [List<F64>]) -> Comparison fails Problem {
  spec is_valid = data.size() == stand_in.data_size
    and are_centers_for(centers, data)
    and are_centers_for(centers, stand_in.points)

  claim never panics
  claim if not is_valid {
    fails :wrong_data(_) or fails :wrong_dimensions(_) or fails :no_centers or fails :bad_center(_)
  } else if any at in stand_in.positions { stand_in.differs_at(data, at) } {
    fails :wrong_point(_)
  } else {
    succeeds or fails :overflow or fails :underflow
  }

  claim if fails :wrong_point(at) {
    stand_in.differs_at(data, at)
      and every earlier in 0..at { not stand_in.differs_at(data, earlier) }
  }

  // There's never a comparison with data that has another point where the stand-in kept one.
  claim if succeeds {
    every i, at in stand_in.positions { stand_in.points.point(i) == data.point(at) }
  }

  // A stand-in's own data is never called wrong. summarize and merge claim `is_drawn_from`.
  claim if stand_in.is_drawn_from(data) { not (fails :wrong_data(_) or fails :wrong_point(_)) }

  claim if succeeds {
    identical(result.full_cost, cost(data, centers))
      and identical(result.stand_in_cost, cost(stand_in.points, centers))
  }

  // Comparing a merged stand-in with one of its chunks would report an error that isn't there.
  if data.size() != stand_in.data_size {
    fail :wrong_data(Mismatch { expected: stand_in.data_size, found: data.size() })
  }

  // `cost` checks the centers too, but a bad center has to be reported before a wrong point.
  costs.check_centers(centers, data)
  stand_ins.check_kept_points(stand_in, data)
  Comparison { full_cost: cost(data, centers), stand_in_cost: cost(stand_in.points, centers) }
}

// Labels each point with the index of its nearest center, and gives each center's count, weight and
// cost. The lowest index wins a tie.
pub fn label(points: Points, centers: [List<F64>]) -> Labeling fails Problem {
  claim never panics
  claim if costs.refusal(points, centers) is some(problem) {
    fails other and other == problem
  } else {
    succeeds or fails :overflow or fails :underflow
  }

  // No center is nearer to a point than its own, and no earlier one is as near.
  claim if succeeds {
    result.labels.size == points.size() and every at, own in result.labels {
      point = points.point(at)
      0 <= own < centers.size and every other, center in centers {
        distance(point, centers[own]) < distance(point, center)
          or (own <= other and distance(point, centers[own]) == distance(point, center))
      }
    }
  }

  claim if succeeds {
    result.has_totals(centers.size)
      and result.weights.all(x => x.is_finite())
      and result.costs.all(x => x.is_finite())
  }

  labels.label(points, centers)
}

// Moves each center to the weighted mean of its points, for at most this many rounds. A round that
// doesn't lower the cost is discarded, and ends the work. A center with no points stays.
pub fn improve(points: Points, centers: [List<F64>], rounds: Int) -> Improved fails Problem {
  claim never panics
  claim if costs.refusal(points, centers) is some(problem) {
    fails other and other == problem
  } else if rounds < 0 {
    fails :negative_rounds
  } else {
    succeeds or (rounds > 0 and (fails :overflow or fails :underflow))
  }

  // The centers never cost more than the given ones, and their cost is what measuring them gives.
  claim if succeeds { cost(points, result.centers) <= cost(points, centers) }
  claim if succeeds { identical(result.cost, cost(points, result.centers)) }

  claim if succeeds {
    result.centers.size == centers.size
      and 0 <= result.rounds <= rounds
      and if result.rounds == 0 {
        identical(result.centers, centers)
      } else {
        result.cost < cost(points, centers)
      }
  }

  improving.improve(points, centers, rounds)
}

// Finds `clusters` centers, or if the points are in that many places or fewer, those places. It
// improves each of several random starts for up to 100 rounds, and returns the cheapest, which
// needn't be the best possible. The centers are in ascending order, and each is some point's label.
pub fn find(points: Points, clusters: Int, edit rng: random.Rng, tries: Int = 10) -> Found
    fails Problem {
  claim never panics
  claim if clusters < 1 {
    fails :no_clusters
  } else if tries < 1 {
    fails :no_tries
  } else if points.size() == 0 {
    fails :no_points
  } else {
    succeeds or fails :overflow or fails :underflow
  }

  claim if succeeds { identical(result.cost, cost(points, result.centers)) }
  claim if succeeds {
    1 <= result.centers.size <= clusters and result.centers.is_sorted()
  }

  claim if succeeds {
    are_centers_for(result.centers, points) and every center in 0..result.centers.size {
      any at in 0..points.size() { label_at(points, at, result.centers) == center }
    }
  }

  finding.find(points, clusters, tries, edit rng)
}
