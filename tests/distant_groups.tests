// Small groups that are far from the rest are kept. test/distant_groups.stet measures how often.

import coreset { Plan, Points, merge, summarize }
import random
import ../src/samples { add_blob, random_places }
import ./helpers { crowd_and_outposts, has_both_outposts }

// A crowd that's spread evenly through a box, and then a few rows that are very far from it.
fn crowd_and_remote_rows(crowd_size: Size, edit rng: random.Rng) -> Points {
  var data = Points(rng.between(1, 3))
  weight = rng.normal().exp()
  for place in random_places(crowd_size, data.dimensions, edit rng) { data.add(place, weight) }

  remote = List.filled_by(data.dimensions, _ => 1e9 * (1.0 + rng.float()))
  spread = F64(rng.below(2))
  for _ in 0..rng.between(1, crowd_size / 10) {
    data.add(remote.map(x => x + spread * rng.normal()), weight)
  }

  data
}

test "small distant groups are kept, which a uniform sample of this size would usually miss" {
  var rng = random.new(each(0..10))
  data = crowd_and_outposts(5000, edit rng)
  expect has_both_outposts(summarize(data, each(1, 3), 30, edit rng), crowd_size: 5000)
}

test "small distant groups are kept even if there are more clusters than the limit has room for" {
  var rng = random.new(each(0..5))
  data = crowd_and_outposts(500, edit rng)
  expect has_both_outposts(
    summarize(data, each(100, Int.max_value()), 30, edit rng),
    crowd_size: 500,
  )
}

// The promise in README.md goes by the rough centers' cost, so it doesn't notice poor ones.
test "with five places or more, very remote rows are favored and kept, for any cluster count" (
  seed: u32,
) {
  var rng = random.new(seed)
  crowd_size = rng.between(200, 300)
  data = crowd_and_remote_rows(crowd_size, edit rng)
  named = List.filled_by(rng.below(4), at => at)
  limit = named.size + rng.between(5, 40)
  clusters = each(1, 2, rng.between(3, 30))

  whole = summarize(data, clusters, data.size(), edit rng, named)
  plan = Plan(data, clusters, limit, edit rng, named)
  for stand_in in [
    summarize(data, clusters, limit, edit rng, named),
    plan.draw(edit rng),
    merge([whole], clusters, limit, edit rng),
  ] {
    expect stand_in.positions.any(at => at >= crowd_size)
  }

  // More clusters split the crowd, into groups that may be as small as the remote one.
  if clusters > 2 { return }
  for ordinary in named.size..crowd_size {
    for remote in crowd_size..data.size() { expect plan.chance(remote) > plan.chance(ordinary) }
  }
}

test "each of many small clusters is kept, whichever of many axes it lies along" {
  var rng = random.new(each(0..3)), data = Points(40)
  add_blob(edit data, List.filled(40, 0.0), 500, edit rng)
  for far_axis in 0..40 {
    add_blob(
      edit data,
      List.filled_by(40, axis => if axis == far_axis { 1e5 } else { 0.0 }),
      3,
      edit rng,
    )
  }

  kept = summarize(data, 41, 90, edit rng).positions.filter(at => at >= 500)
  expect Set.of(kept.map(at => (at - 500) / 3)).size == 40
}

test "a remote point is kept even if every point's cost is too small for a float" {
  (unit, weight) = each((1e-16, 1e-300), (1e-170, 1.0))
  var rng = random.new(1), data = Points(1)
  for _ in 0..500 { data.add([unit * rng.normal()], weight) }
  data.add([unit * 1000.0], weight)
  expect summarize(data, 2, 20, edit rng).positions.has(500)
}
