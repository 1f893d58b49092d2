import math
import ./samples { add_blob, is_close, plain_cost, plain_distance, rescale, scattered }

test "a point whose chance reaches one is in every draw, with its own weight" {
  var rng = random.new(9), data = scattered(300, 2, edit rng)
  data.add([5000.0, 5000.0], weight: 0.25)
  plan = Plan(data, 3, 20, edit rng)
  expect plan.chance(300) == 1.0 and plan.chance(0) < 1.0
  for _ in 0..50 {
    stand_in = plan.draw(edit rng)
    expect stand_in.positions.size == 20 and stand_in.positions[19] == 300
    expect stand_in.points.point(19) == [5000.0, 5000.0] and stand_in.points.weights[19] == 0.25
  }
}

test "a stand-in's cost is the data's cost on average" {
  var rng = random.new(10), data = scattered(60, 2, edit rng)
  add_blob(edit data, [90.0, 0.0], 3, edit rng)
  centers: List<List<F64>> = [[-5.0, 0.0], [each(10.0, 90.0), 3.0]]
  plan = Plan(data, 2, 12, edit rng)
  runs = 3000
  var sum = 0.0
  for _ in 0..runs { sum += plain_cost(plan.draw(edit rng).points, centers) }
  expect is_close(sum / F64(runs), plain_cost(data, centers), 0.02)
}

test "a limit over twice the cluster count leaves no rough group out" (seed: u32) {
  var rng = random.new(seed)
  data = scattered(50, 2, edit rng)
  clusters = rng.between(1, 8)
  plan = Plan(data, clusters, 2 * clusters + 1, edit rng)
  expect Set.of(plan.draw(edit rng).positions.map(at => plan.lottery.groups[at])).size == clusters
}

// The rule for distant groups in README.md, with its w, D and C.
test "a group's chances add up to what its weight and its distance promise" (seed: u32) {
  var rng = random.new(seed), data = scattered(rng.between(5, 60), 2, edit rng)
  start = data.size()
  place = [20.0 + (3.0 * rng.normal()).exp(), 0.0]
  spread = (2.0 * rng.normal()).exp()
  weight = (3.0 * rng.normal()).exp()
  for _ in 0..rng.between(1, 30) { data.add(place.map(x => x + spread * rng.normal()), weight) }

  group = List.filled_by(data.size() - start, i => start + i)
  var squared_gap = F64.infinity()
  for inside in group {
    for outside in 0..start {
      squared_gap = min(squared_gap, plain_distance(data.point(inside), data.point(outside)))
    }
  }

  clusters = rng.between(1, 4)
  limit = rng.between(1, 30)
  var same_rng = copy rng
  plan = Plan(data, clusters, limit, edit rng)
  clustering = rough.cluster(data, plan.lottery.group_count, edit same_rng)
  centers = clustering.centers.map(at => copy data.point(at))
  pull = weight * F64(group.size) * squared_gap / (6.0 * plain_cost(data, centers))
  promised = F64(limit) * min(pull, 0.5 / F64(max(2, clusters)))

  chances = group.map(at => plan.chance(at))
  expect chances.has(1.0) or math.sum(chances) >= promised * (1.0 - 1e-9)
}

test "the chances don't depend on the units of the coordinates or the weights" (seed: u32) {
  var rng = random.new(seed), data = scattered(rng.between(5, 40), 2, edit rng)
  data.add([rng.normal().exp() * 100.0, 0.0])
  clusters = rng.between(1, 4)
  limit = rng.between(1, data.size() - 1)
  rng_for_plans = copy rng
  plan = plan_for(data, clusters, limit, rng_for_plans)
  for _ in 0..20 {
    rescaled = rescale(data, rng.between(-990, 200), rng.between(-990, 500))
    other = plan_for(rescaled, clusters, limit, rng_for_plans)
    for at in 0..data.size() { expect is_close(other.chance(at), plan.chance(at)) }
  }
}

test "the smallest weights are accepted with the largest distances, and with none" {
  var rng = random.new(13)
  far = each(0.0, 1.3e154)
  data = Points.weighted(1, List.filled_by(100, at => F64(at % 2) * far), List.filled(100, 5e-324))
  expect is_close(Plan(data, 2, 10, edit rng).chance(0), 0.1)
}

test "a weight that overflows when it's divided by its chance is refused" {
  // The light point has nearly all of the cost, and so takes a sixth of the heavy one's chance.
  var rng = random.new(12)
  data = Points.weighted(1, [0.0, 1.0], [1.7e308, 1.0])
  plan = Plan(data, 1, 1, edit rng)
  var refusals = 0
  for _ in 0..60 {
    stand_in = plan.draw(edit rng) catch :overflow {
      refusals += 1
      continue
    }

    expect stand_in.positions == [1]
  }

  expect refusals > 30
}

test "a cluster count or a limit below one is refused" {
  var rng = random.new(11)
  data = Points(1, [1.0, 2.0])
  expect Plan(data, each(0, -1), 5, edit rng) fails :no_clusters
  expect Plan(data, 1, each(0, -1), edit rng) fails :no_room
}
