import random
import ./rough
import ./samples { is_close, plain_cost, plain_nearest, random_places, scattered }

fn importances(points: Points, clustering: Clustering) -> List<F64> {
  scores(points, clustering).map(score => F64(score) / F64(full_score))
}

test "a worked example" {
  points = Points.weighted(1, [0.0, 1.0, 10.0, 12.0], [3.0, 1.0, 1.0, 1.0])
  clustering = Clustering { centers: [0, 2], groups: [0, 0, 1, 1], distances: [0.0, 1.0, 0.0, 4.0] }

  // The groups cost 1 and 4, so their shares are 1/15 + 1/4 and 4/15 + 1/4.
  expected = [57.0 / 240.0, 19.0 / 240.0 + 1.0 / 30.0, 31.0 / 120.0, 31.0 / 120.0 + 4.0 / 30.0]
  for at, found in importances(points, clustering) { expect is_close(found, expected[at]) }
}

test "no centers give a point a larger share of the cost than its bound" (seed: u32) {
  var rng = random.new(seed)
  points = scattered(rng.between(8, 40), 2, edit rng)
  count = rng.between(1, 6)
  clustering = rough.cluster(points, count, edit rng)
  rough_cost = plain_cost(points, clustering.centers.map(at => copy points.point(at)))
  for at, importance in importances(points, clustering) {
    // The worst centers for a point are those that serve all the others.
    var others = List.filled_by(points.size(), i => copy points.point(i))
    others.remove(at)
    for centers in [others, rng.sample(others, count), random_places(count, 2, edit rng)] {
      cost = plain_cost(points, centers)
      bound = max(12.0 * rough_cost / cost, 8.0 * F64(count)) * importance
      expect points.weights[at] * plain_nearest(points.point(at), centers) / cost <= bound
    }
  }
}

test "points that are all in one place matter by their weights, and none scores 0" {
  var rng = random.new(6)
  points = Points.weighted(1, [5.0, 5.0, 5.0], [1e300, 3e300, 1e-300])
  found = scores(points, rough.cluster(points, 3, edit rng))
  expect is_close(F64(found[1]), 3.0 * F64(found[0])) and found[2] == 1
}

// From the smallest float to the largest, with those whose squares just underflow or overflow.
const magnitudes = [5e-324, 1e-310, 1e-162, 2e-162, 1e-150, 1.0, 3.0, 1e150, 6e153, 1e300, 1.7e308]

// This is what the proof that nothing panics has to assume.
test "importances add up to 1, or to a half if there's no cost, for numbers of any size" (
  seed: u32,
) {
  var rng = random.new(seed)
  for _ in 0..20 {
    places = rng.sample(magnitudes, 2) + [0.0]
    weights = rng.sample(magnitudes, 2)
    var points = Points(1)
    for _ in 0..rng.between(1, 12) {
      sign = if rng.chance(0.5) { 1.0 } else { -1.0 }
      points.add([sign * places[rng.below(3)]], weights[rng.below(2)])
    }

    clustering = rough.cluster(points, rng.between(1, 4), edit rng) catch :overflow { continue }
    found = importances(points, clustering) catch :overflow { continue }
    has_cost = math.dot(points.weights, clustering.distances) > 0.0
    expect is_close(math.sum(found), if has_cost { 1.0 } else { 0.5 }, 1e-9)
  }
}

// The costs are added in another order here, so they can overflow when the clustering's didn't.
test "a total cost that overflows is refused" {
  points = Points(1, [0.0, 1e154, -1e154])
  clustering = Clustering { centers: [0], groups: [0, 0, 0], distances: [0.0, 1e308, 1e308] }
  expect scores(points, clustering) fails :overflow
}
