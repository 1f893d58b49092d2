// Chooses the centers that a search starts from.

import parallel
import random
import ./distances { are_centers_for, quick_distance }
import ./points { Points }

// Spreads centers by distance-weighted drawing, as rough.stet does, but draws several candidates
// for each and keeps the one that leaves the lowest cost (greedy k-means++). With just one, two
// centers often land in the same group, and no round moves them apart.
pub fn spread(points: Points, count: Int, edit rng: random.Rng) -> List<List<F64>> {
  require count >= 1, points.size() >= 1
  claim never panics
  claim result.size == count and are_centers_for(result, points)

  candidate_count = 1 + count.bit_width()
  var distances = List.filled(points.size(), F64.infinity())
  var centers = List<List<F64>>()

  // There's no draw by weight if the total overflows, and then any point will do.
  var next = rng.weighted(points.weights) else rng.below(points.size())
  loop {
    centers.push(copy points.point(next))
    if centers.size >= count { return centers }

    bring_nearer(edit distances, points, points.point(next))
    costs = List.filled_by(points.size(), at => points.weights[at] * distances[at])

    // There's no draw if the costs overflow or all round to 0, but a farther point is still better.
    candidates = List.filled_by(candidate_count, _ => rng.weighted(costs) else farthest(distances))
    totals = parallel.map(candidates, at => cost_with(points.point(at), points, distances))
    next = candidates[totals.find_min_by(total => total) else panic("there are candidates")]
  }
}

// Returns the position of the point that's farthest from any center, or none if none is away.
pub fn farthest_from(centers: [List<F64>], points: Points) -> Int? {
  require points.size() >= 1
  proved require are_centers_for(centers, points)
  claim if result is some(at) { 0 <= at < points.size() }

  var distances = List.filled(points.size(), F64.infinity())
  for center in centers { bring_nearer(edit distances, points, center) }
  at = farthest(distances)
  if distances[at] > 0.0 { at } else { none }
}

// Returns the different places that the points are in, or none if there are more than `most`.
pub fn places(points: Points, most: Int) -> List<List<F64>>? {
  require points.size() >= 1
  claim if result is some(found) { found.size <= most and are_centers_for(found, points) }

  var seen = Set<List<u64>>(), found = List<List<F64>>()
  for at in 0..points.size() {
    invariant at == 0 or (found.size <= most and are_centers_for(found, points))
    invariant found.size == seen.size

    place = points.point(at).map(x => x + 0.0)  // This turns -0 into 0.
    if seen.add(place.map(x => x.bits())) { found.push(place) }
    if found.size > most { return none }
  }

  found
}

// Updates each point's squared distance to its nearest center, for one more center.
fn bring_nearer(edit distances: [F64], points: Points, center: [F64]) {
  require distances.size == points.size(), center.size == points.dimensions

  for at, edit distance in distances {
    distance = min(distance, quick_distance(points.point(at), center))
  }
}

fn cost_with(center: [F64], points: Points, distances: [F64]) -> F64 {
  require distances.size == points.size(), center.size == points.dimensions

  var sum = 0.0
  for at, distance in distances {
    sum += points.weights[at] * min(distance, quick_distance(points.point(at), center))
  }

  sum
}

fn farthest(distances: [F64]) -> Int {
  require distances.size >= 1
  claim 0 <= result < distances.size

  distances.find_max_by(distance => distance) else panic("there are points")
}
