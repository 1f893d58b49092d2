test "points are read from a flat list, and weigh 1 unless they're given weights" {
  plain = Points(2, [1.0, 2.0, 3.0, 4.0])
  expect plain.size() == 2 and plain.point(1) == [3.0, 4.0] and plain.weights == [1.0, 1.0]
  expect Points.weighted(1, [7.0, 8.0], [0.5, 3.0]).weights == [0.5, 3.0]
}

test "points can be added one at a time" {
  var points = Points(2)
  points.add([1.0, 2.0])
  points.add([3.0, 4.0], weight: 5.0)
  expect points == Points.weighted(2, [1.0, 2.0, 3.0, 4.0], [1.0, 5.0])
}

test "lists of the wrong size are refused" {
  expect Points(each(0, -1)) fails :no_dimensions
  expect Points(2, [1.0, 2.0, 3.0]) fails :partial_point
  expect Points.weighted(1, [1.0, 2.0], [1.0]) fails :wrong_weight_count(Mismatch {
    expected: 2,
    found: 1,
  })

  var points = Points(2)
  expect points.add([1.0]) fails :wrong_dimensions(Mismatch { expected: 2, found: 1 })
}

test "a coordinate that isn't finite is refused, and its point is named" {
  bad = each(F64.nan(), F64.infinity(), -F64.infinity())
  expect Points(2, [0.0, 0.0, 0.0, bad]) fails :bad_point(1)
  expect Points(1, [0.0, 0.0, 0.0, bad]) fails :bad_point(3)

  var points = Points(2, [0.0, 0.0])
  expect points.add([0.0, bad]) fails :bad_point(1)
  expect points.size() == 1
}

test "a weight that isn't positive and finite is refused, and its point is named" {
  bad = each(0.0, -0.0, -1.0, F64.nan(), F64.infinity())
  expect Points.weighted(1, [0.0, 0.0], [1.0, bad]) fails :bad_weight(1)

  var points = Points(1, [0.0])
  expect points.add([0.0], bad) fails :bad_weight(1)
  expect points.size() == 1
}
