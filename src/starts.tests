import ./samples { add_blob, on_grid, plain_label }

test "a start is some of the points, each in another place" (seed: u32) {
  var rng = random.new(seed)
  points = on_grid(rng.between(1, 40), edit rng)
  all = places(points, 25) else panic("the grid has 25 places")
  count = rng.between(1, all.size)
  start = spread(points, count, edit rng)
  expect start.size == count and start.all(center => all.has(center))
  expect start.all(center => start.count(other => other == center) == 1)
}

test "most starts have a center in each group, which one candidate manages in about a third" {
  var rng = random.new(1), points = Points(2)
  groups: List<List<F64>> = List.filled_by(16, i => [F64(i % 4 * 10), F64(i / 4 * 10)])
  for group in groups { add_blob(edit points, group, 20, edit rng) }
  good = List.filled_by(100, _ => spread(points, 16, edit rng)).count(start => {
    Set.of(start.map(center => plain_label(center, groups))).size == 16
  })

  expect good >= 70
}

test "weights count in the draws and in the choice of a candidate" {
  var rng = random.new(each(0..20))
  points = Points.weighted(1, [100.0, 1.0, 0.0], [1e-12, 1.0, 1e12])
  expect spread(points, 2, edit rng) == [[0.0], [1.0]]
}

test "a start reaches every group even if the distances or the weights overflow" {
  var rng = random.new(each(0..10))
  weights = List.filled(4, each(1.0, 1e308))
  start = spread(Points.weighted(1, [0.0, 1.0, 1e200, -1e200], weights), 3, edit rng)
  expect start.has([1e200]) and start.has([-1e200])
}

test "the farthest point is the one whose nearest center is farthest" {
  points = Points(1, [0.0, 4.0, 7.0, 10.0])
  expect farthest_from([[0.0], [10.0]], points) == 1
  expect farthest_from([[0.0]], Points(1, [0.0, 1e-200])) is none
}

test "places are counted once, and 0 equals -0" {
  points = Points(2, [7.0, -0.0, 0.0, 7.0, 7.0, 0.0, 7.0, 1e-200])
  expect places(points, each(3, Int.max_value())) == [[7.0, 0.0], [0.0, 7.0], [7.0, 1e-200]]
  expect places(points, 2) is none
}
