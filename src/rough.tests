import ./samples { is_close, plain_distance, plain_nearest, scattered }

test "every point belongs to its nearest center" {
  var rng = random.new(2)
  points = scattered(each(20, rough_block_size + 50), each(1, 3, 19), edit rng)
  clustering = cluster(points, 12, edit rng)
  expect Set.of(clustering.centers).size == 12

  centers = clustering.centers.map(at => copy points.point(at))
  for at, group in clustering.groups {
    nearest = plain_nearest(points.point(at), centers)
    expect is_close(clustering.distances[at], nearest)
    expect is_close(plain_distance(points.point(at), centers[group]), nearest)
  }
}

test "every point has its nearest center's distance, right up to an overflow" (seed: u32) {
  var rng = random.new(seed)
  radius = each(1e-150, 1.0, 0.7e154, 1.3e154)

  // The first center is all but sure to be the heavy one in the middle of the ring.
  var points = Points.weighted(2, [0.0, 0.0], [1e20])
  for _ in 0..40 {
    angle = math.tau * rng.float()
    points.add([radius * angle.cos(), radius * angle.sin()], 0.01)
  }

  clustering = cluster(points, rng.between(1, 8), edit rng)
  centers = clustering.centers.map(at => copy points.point(at))
  for at, distance in clustering.distances {
    expect is_close(distance, plain_nearest(points.point(at), centers))
  }
}

test "centers are drawn by weight, and then by weight times squared distance" {
  points = Points.weighted(1, [0.0, 1.0, 3.0], [6.0, 3.0, 1.0])
  var rng = random.new(3), counts = Map<List<Int>, Int>()
  runs = 20_000
  for _ in 0..runs { counts.increment(cluster(points, 2, edit rng).centers) }

  for (first, second, chance) in [
    (0, 1, 0.6 * 3.0 / 12.0),
    (0, 2, 0.6 * 9.0 / 12.0),
    (1, 0, 0.3 * 6.0 / 10.0),
    (1, 2, 0.3 * 4.0 / 10.0),
    (2, 0, 0.1 * 54.0 / 66.0),
    (2, 1, 0.1 * 12.0 / 66.0),
  ] {
    expected = chance * F64(runs)
    expect (F64(counts[[first, second]]) - expected).abs() < 4.0 * expected.sqrt()
  }
}

test "a lone point in a later block is found, and then there's nothing left to draw" {
  var points = Points(1, List.filled(2 * rough_block_size + 7, 5.0)), rng = random.new(4)
  points.add([6.0])
  centers = cluster(points, Int.max_value(), edit rng).centers
  expect centers.size == 2 and centers[1] == points.size() - 1
}

test "a point's own weight counts in a later block too" {
  // The first center is all but sure to be at 0. The other three places then cost 1, 1 and 8.
  var points =
    Points.weighted(1, List.filled(rough_block_size, 0.0), List.filled(rough_block_size, 1e9))
  points.add([1.0], weight: 1.0)
  for _ in 1..rough_block_size { points.add([0.0]) }
  points.add([2.0], weight: 0.25)
  points.add([-1.0], weight: 8.0)

  var rng = random.new(6), counts = Map<Int, Int>()
  runs = 300
  for _ in 0..runs { counts.increment(cluster(points, 2, edit rng).centers[1]) }
  for (at, chance) in [
    (rough_block_size, 0.1),
    (2 * rough_block_size, 0.1),
    (2 * rough_block_size + 1, 0.8),
  ] {
    expected = chance * F64(runs)
    expect (F64(counts.get(at) else 0) - expected).abs() < 4.0 * (expected * (1.0 - chance)).sqrt()
  }
}

test "distances or weights that overflow are refused" {
  var rng = random.new(5)
  expect cluster(Points(1, [-1e200, 1e200]), each(1, 2), edit rng) fails :overflow
  expect cluster(Points.weighted(1, [0.0, 0.0], [1e308, 1e308]), 1, edit rng) fails :overflow
}

test "a point moves to a nearer center even if the way there from its own center overflows" {
  // The weights make the first three points the centers. The last is nearest to the third.
  coordinates: List<F64> = [0.0, 0.0, 1.2e154, 0.0, 0.2e154, 1.2e154, 0.75e154, 0.9e154]
  var rng = random.new(7)
  clustering = cluster(Points.weighted(2, coordinates, [1.0, 1e-9, 1e-18, 1e-27]), 3, edit rng)
  expect clustering.centers == [0, 1, 2] and clustering.groups == [0, 1, 2, 2]
}
