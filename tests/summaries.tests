// What a summary keeps, and what its points weigh.

import coreset { Plan, Points, cost, merge, summarize }
import random
import ../src/samples { add_any_rows, is_close, plain_cost, scattered }
import ./helpers { crowd_and_outposts, expect_plan, uneven_pile }

test "data that fits is returned whole, however large its numbers are" {
  var rng = random.new(1)
  data = Points.weighted(1, [1e300, -1e300, 1e300], [0.1, 1e308, 1e308])
  stand_in = summarize(data, 2, each(3, 4, Int.max_value()), edit rng)
  expect stand_in.points == data and stand_in.positions == [0, 1, 2]
  expect summarize(Points(3), 2, 5, edit rng).points == Points(3)
}

test "data that fits keeps the sign of -0, and doesn't use the generator" (seed: u32) {
  var rng = random.new(seed), unused = random.new(seed)
  stand_in = summarize(Points(1, [7.0, -0.0, 7.0]), 2, 5, edit rng)
  expect 1.0 / stand_in.points.coordinates[1] == -F64.infinity()
  expect rng.next() == unused.next()
}

test "the cost is close both for centers that serve the distant groups and for ones that don't" {
  var rng = random.new(each(0..5))
  data = crowd_and_outposts(5000, edit rng)
  stand_in = summarize(data, 3, 500, edit rng)
  tries: List<List<List<F64>>> = [
    [[0.0, 0.0], [900.0, 0.0], [0.0, -700.0]],
    [[-1.0, 0.0], [1.0, 0.0], [900.0, 0.0]],
    [[50.0, 50.0]],
  ]

  for centers in tries {
    expect is_close(cost(stand_in.points, centers), plain_cost(data, centers), 0.1)
  }
}

test "a point whose chance is one comes through a summary and a merge with its own weight" (
  seed: u32,
) {
  var rng = random.new(seed), data = scattered(200, 2, edit rng)
  data.add([5000.0, 5000.0], weight: 0.25)
  stand_in = summarize(data, 3, 20, edit rng)
  expect stand_in.positions[19] == 200 and stand_in.points.weights[19] == 0.25

  other = summarize(scattered(100, 2, edit rng), 3, 20, edit rng)
  merged = merge([other, stand_in], 3, 20, edit rng)
  expect merged.positions[19] == 300 and merged.points.weights[19] == 0.25
}

test "points that are all in one place keep their total weight" {
  var rng = random.new(4)
  stand_in = summarize(Points(1, List.filled(100, 7.0)), each(1, 500), each(1, 8), edit rng)
  expect is_close(cost(stand_in.points, [[8.0]]), 100.0)
}

test "points in one place share the limit by their weights, up to a chance of one" (seed: u32) {
  var rng = random.new(seed)
  data = uneven_pile()
  plan = Plan(data, 2, 2, edit rng)
  expect_plan(plan, chances: [0.25, 0.25, 0.5, 1.0], weights: [4.0, 12.0], edit rng)
}

test "any numbers at all give a stand-in or a refusal" (rows: List<(F64, F64)>, seed: u32) {
  var data = Points(1), rng = random.new(seed)
  add_any_rows(edit data, rows)
  limit = rng.between(1, 4)
  stand_in = summarize(data, rng.between(1, 4), limit, edit rng) catch :overflow {
    expect data.coordinates.any(x => x.abs() > 1e100) or data.weights.any(weight => weight > 1e100)
    return
  }

  expect stand_in.points.size() == min(limit, data.size())
  for i, at in stand_in.positions {
    expect stand_in.points.point(i) == data.point(at)
      and stand_in.points.weights[i] >= data.weights[at]
  }
}
