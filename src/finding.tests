import ./samples { add_any_rows, grid_places, on_grid, plain_label, rescale, scattered }

test "the centers are the weighted means of the groups, in order" (seed: u32) {
  var rng = random.new(seed)
  points = Points.weighted(2, [10.0, 4.0, 0.0, 0.0, 10.0, 0.0, 0.0, 2.0], [3.0, 1.0, 1.0, 1.0])
  found = find(points, 2, 10, edit rng)
  expect found == Found { centers: [[0.0, 1.0], [10.0, 3.0]], cost: 14.0 }
  expect labels.label(points, found.centers).labels == [1, 0, 1, 0]
}

test "one cluster gives just one center, at the mean" (seed: u32) {
  var rng = random.new(seed)
  expect find(Points(1, [0.0, 1.0, 2.0, 3.0]), 1, 10, edit rng)
    == Found { centers: [[1.5]], cost: 5.0 }
}

test "points in no more places than there are clusters give exactly those places" {
  var rng = random.new(1)
  points = Points(1, [7.0, 0.1, 0.0, 0.1, -0.0, 0.1])
  expect find(points, each(3, 5, 1_000_000_000, Int.max_value()), 10, edit rng)
    == Found { centers: [[0.0], [0.1], [7.0]], cost: 0.0 }
}

test "few places are found however large their numbers are, and however light their points" {
  var rng = random.new(1)
  expect find(Points(1, [1e308, 1e308]), 1, 10, edit rng) == Found { centers: [[1e308]], cost: 0.0 }

  points = Points.weighted(1, [1e308, -1e308, 1e308, 1e-160, 0.0], [1e308, 1.0, 1e308, 5e-324, 1.0])
  expect find(points, 4, 10, edit rng)
    == Found { centers: [[-1e308], [0.0], [1e-160], [1e308]], cost: 0.0 }
}

test "a tie in one coordinate is settled by the next, and -0 ties with 0" {
  var rng = random.new(each(0..5))
  points = Points(2, [-0.0, 50.0, 0.0, -50.0, 90.0, 0.0, 92.0, 0.0, -90.0, 70.0])
  expect find(points, 4, 10, edit rng).centers
    == [[-90.0, 70.0], [0.0, -50.0], [0.0, 50.0], [91.0, 0.0]]
}

fn expect_found(found: Found, points: Points, clusters: Int) {
  var places = List<List<F64>>()
  for at in 0..points.size() { places.push_unique(copy points.point(at)) }
  expect_settled(found, points, min(clusters, places.size))
  if places.size <= clusters {
    expect found.cost == 0.0 and places.all(place => found.centers.has(place))
  }
}

fn expect_settled(found: Found, points: Points, count: Int) {
  expect found.centers.size == count
  for i in 1..found.centers.size { expect found.centers[i - 1] < found.centers[i] }
  expect found.cost == costs.total(points, found.centers)
  given = List.filled_by(points.size(), at => plain_label(points.point(at), found.centers))
  expect Set.of(given).size == found.centers.size
}

test "there are as many centers as asked for, in order, and each is a label" (seed: u32) {
  var rng = random.new(seed)
  points = on_grid(rng.between(1, 40), edit rng)
  clusters = rng.between(1, 26)
  expect_found(find(points, clusters, rng.between(1, 3), edit rng), points, clusters)
}

test "any numbers at all give sound centers, or are refused and are huge or tiny" (
  rows: List<(F64, F64)>,
  seed: u32,
) {
  var points = Points(1, [1.0]), rng = random.new(seed)
  add_any_rows(edit points, rows)
  numbers = points.coordinates + points.weights
  clusters = rng.between(1, 4)
  found = find(points, clusters, 2, edit rng) catch problem {
    expect (problem is :overflow and numbers.any(x => x.abs() > 1e100))
      or (problem is :underflow and numbers.any(x => 0.0 < x.abs() < 1e-50 or x.abs() > 1e100))
    return
  }

  expect_found(found, points, clusters)
}

test "a center that's left with no points is moved to the farthest one, and improved again" {
  points = Points(1, [0.0, 1.0, 10.0, 11.0, 20.0, 22.0])
  expect settle(points, [[500.0], [0.0], [600.0]], max_rounds)
    == Found { centers: [[0.5], [10.5], [21.0]], cost: 3.0 }
  expect settle(points, [[500.0], [0.0], [600.0]], 0).centers == [[0.0], [11.0], [22.0]]
}

test "a center that only loses its point by being put in order is moved too" {
  expect settle(Points(1, [0.0, 1.0]), [[2.0], [0.0]], 0).centers == [[0.0], [1.0]]
}

test "whatever the start, every center ends up as a label" (seed: u32) {
  var rng = random.new(seed)
  points = scattered(rng.between(8, 20), 2, edit rng)
  start = grid_places(rng.between(1, 8), edit rng)
  expect_settled(settle(points, start, rng.below(4)), points, start.size)
}

test "the answer is the cheapest of the tries, each improved for up to 100 rounds" (seed: u32) {
  var rng = random.new(seed)
  points = scattered(40, 2, edit rng)
  tries = rng.between(1, 5)
  var same_rng = copy rng
  each_try =
    List.filled_by(tries, _ => settle(points, starts.spread(points, 5, edit same_rng), 100))
  expect each_try.min_by(found => found.cost) == find(points, 5, tries, edit rng)
}

test "a try stops after 100 rounds" {
  // On an even line, centers that start at one end creep along it for hundreds of rounds.
  points = Points(1, List.filled_by(2000, at => F64(at)))
  start: List<List<F64>> = List.filled_by(12, at => [F64(at)])
  expect improving.improve(points, start, 101).rounds == 101
  expect settle(points, start, max_rounds).centers == improving.improve(points, start, 100).centers
}

test "the units don't change the centers" (seed: u32) {
  var rng = random.new(seed)
  points = on_grid(30, edit rng)
  var same_rng = copy rng
  (length, weight) = each((400, -1000), (-400, 700))
  expect find(rescale(points, length, weight), 3, 2, edit same_rng).centers
    == find(points, 3, 2, edit rng).centers.map(center => center.map(x => x.ldexp(length)))
}

test "a distance or a try that overflows doesn't stop a good answer" {
  var rng = random.new(each(0..10))
  expect find(Points(1, [0.0, 1.0, 1e200]), 2, 1, edit rng)
    == Found { centers: [[0.5], [1e200]], cost: 0.5 }

  // A start at either end overflows, and one in the middle doesn't.
  expect find(Points(1, [-0.9e154, 0.0, 0.9e154]), 1, 40, edit rng).centers == [[0.0]]
}

test "numbers that allow no right answer are refused" {
  var rng = random.new(1)
  expect find(Points(1, [-1e200, 1e200]), 1, 10, edit rng) fails :overflow
  expect find(Points.weighted(1, [0.0, 1.0], [1e308, 1e308]), 1, 10, edit rng) fails :overflow
  expect find(Points(1, [0.0, 1e-200, 2e-200]), each(1, 2, 3), 10, edit rng) fails :underflow
}

test "too few clusters, tries or points are each refused" {
  var rng = random.new(1)
  points = Points(1, [0.0, 1.0])
  expect find(each(points, Points(1)), each(0, -1), each(0, 10), edit rng) fails :no_clusters
  expect find(each(points, Points(1)), each(1, 2), each(0, -1), edit rng) fails :no_tries
  expect find(Points(1), 1, 10, edit rng) fails :no_points
}
