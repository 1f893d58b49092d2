// Named points in a summary or a plan. merging.tests follows them through merges.

import coreset { Plan, Points, merge, summarize }
import random
import ../src/samples { add_blob, is_close, plain_cost, scattered }
import ./helpers {
  counting, crowd_and_outposts, expect_plan, has_both_outposts, one_two_three, uneven_pile,
  weight_at,
}

// What is kept

test "named points are kept with their own weights, and a plan gives them a chance of one" (
  seed: u32,
) {
  var rng = random.new(seed)
  data = counting(10)
  stand_in = summarize(data, 2, 6, edit rng, named: [2, 7])
  plan = Plan(data, 2, 6, edit rng, named: [2, 7])
  expect stand_in.points.size() == 6
  for at in [2, 7] {
    expect weight_at(stand_in, at) == 1.0 and plan.chance(at) == 1.0
  }
}

test "the order of the names and their repeats make no difference, and nor does an empty list" (
  seed: u32,
) {
  var rngs = List.filled(4, random.new(seed))
  expect summarize(counting(10), 2, 6, edit rngs[0], named: [7, 2, 7])
    == summarize(counting(10), 2, 6, edit rngs[1], named: [2, 7])
  expect summarize(counting(10), 2, 6, edit rngs[2], named: [])
    == summarize(counting(10), 2, 6, edit rngs[3])
}

test "twenty named rows of 100,000 are kept, and so is a remote one" {
  var rng = random.new(each(0..3)), data = Points(2)
  add_blob(edit data, [0.0, 0.0], 100_000, edit rng)
  data.add([5000.0, 5000.0])
  stand_in = summarize(data, 2, 1000, edit rng, named: List.filled_by(20, at => at))
  expect stand_in.points.size() == 1000 and stand_in.positions.has(100_000)
  for at in 0..20 { expect weight_at(stand_in, at) == 1.0 }
}

// The other points

test "the points that aren't named make up for just each other" (seed: u32) {
  var rng = random.new(seed)
  stand_in = summarize(Points(1, List.filled(10, 5.0)), 1, 3, edit rng, named: [0])
  expect stand_in.points.size() == 3 and weight_at(stand_in, 0) == 1.0
  expect stand_in.points.weights[1..].all(weight => is_close(weight, 4.5))
}

test "the others share the places that a named point leaves, up to a chance of one" (seed: u32) {
  var rng = random.new(seed)
  data = uneven_pile()
  plan = Plan(data, 2, 3, edit rng, named: [0])
  expect_plan(plan, chances: [1.0, 1.0 / 3.0, 2.0 / 3.0, 1.0], weights: [1.0, 3.0, 12.0], edit rng)
}

// So all that holds of a summary's accuracy and its distant groups holds of those points.
test "the points that aren't named are summarized by themselves, in the places left" (seed: u32) {
  var rng = random.new(seed)
  data = scattered(rng.between(1, 40), 2, edit rng)
  named = List.filled_by(rng.below(20), _ => rng.below(data.size()))
  var others = Points(2), other_positions = List<Int>()
  for at, weight in data.weights {
    if named.has(at) { continue }
    others.add(data.point(at), weight)
    other_positions.push(at)
  }

  clusters = rng.between(1, 6)
  places = rng.between(1, others.size() + 1)
  limit = Set.of(named).size + places
  var rngs = List.filled(3, rng)
  stand_in = summarize(data, clusters, limit, edit rngs[0], named)
  expect stand_in == Plan(data, clusters, limit, edit rngs[1], named).draw(edit rngs[1])

  alone = summarize(others, clusters, places, edit rngs[2])
  for i, at in other_positions { expect weight_at(stand_in, at) == weight_at(alone, i) }
  for at in named { expect weight_at(stand_in, at) == data.weights[at] }
}

test "named points that are huge and remote don't overflow, or cost a distant group its place" {
  var rng = random.new(each(0..5)), data = crowd_and_outposts(500, edit rng)
  size = each(1e6, 1e308)
  for x in [-size, 0.0, size] { data.add([x, size], weight: size) }
  stand_in = summarize(data, 3, 30, edit rng, named: [510, 511, 512])
  expect has_both_outposts(stand_in, crowd_size: 500)
  for at in 510..513 { expect weight_at(stand_in, at) == size }
}

test "with named points, a summary's cost and a merge's are the data's on average" {
  var rng = random.new(18), summarized = 0.0, merged = 0.0
  data = scattered(60, 2, edit rng)
  centers: List<List<F64>> = [[-5.0, 0.0], [10.0, 3.0]]

  // The merge has one place for all the other points, or several.
  limit = each(6, 10)
  runs = 3000
  for _ in 0..runs {
    stand_in = summarize(data, 2, 16, edit rng, named: [0, 7, 8, 31, 59])
    summarized += plain_cost(stand_in.points, centers)
    merged += plain_cost(merge([stand_in], 2, limit, edit rng).points, centers)
  }

  for sum in [summarized, merged] {
    expect is_close(sum / F64(runs), plain_cost(data, centers), 0.03)
  }
}

// Refusals

test "data that fits is returned whole, but the first name outside it is refused" (seed: u32) {
  var rng = random.new(seed)
  data = one_two_three()
  expect summarize(data, 2, 5, edit rng, named: [1]).points == data
  expect summarize(data, 2, 5, edit rng, named: [3]) fails :bad_position(3)
  expect summarize(data, 2, 5, edit rng, named: [1, 5, -1]) fails :bad_position(5)
  expect summarize(data, 0, 5, edit rng, named: [3]) fails :no_clusters
}

test "a bad position is reported after a bad limit, and before too many names or an overflow" {
  var rng = random.new(17)
  data = Points(1, [1e200, -1e200, 0.0, 1.0])
  bad = each(-1, 4, Int.min_value(), Int.max_value())
  expect Plan(data, 2, 0, edit rng, named: [bad]) fails :no_room
  expect Plan(data, 2, each(2, 3), edit rng, named: [2, 3, bad]) fails :bad_position(bad)
  expect Plan(Points(1), 2, 1, edit rng, named: [0]) fails :bad_position(0)
}

test "named points have to leave a place for the others, unless the data fits" (seed: u32) {
  var rng = random.new(seed)
  data = counting(10)
  expect summarize(data, 2, each(1, 2, 3), edit rng, named: [4, 0, 9, 4]) fails :too_many_named(3)
  expect summarize(data, 2, 4, edit rng, named: [4, 0, 9, 4, 4]).points.size() == 4
  expect summarize(counting(3), 2, 3, edit rng, named: [0, 1, 2]).points == counting(3)
  expect summarize(counting(3), 2, 2, edit rng, named: [0, 1, 2]) fails :too_many_named(3)
}
