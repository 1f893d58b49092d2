// Merges: their points, positions and weights, their named points, and what they refuse.

import coreset { Comparison, Mismatch, Plan, Points, StandIn, compare, cost, merge, summarize }
import random
import ../src/samples { is_close, plain_cost, scattered }
import ./helpers {
  all_of, counting, crowd_and_outposts, has_both_outposts, one_two_three, weight_at,
}

// A chunk's size and its own limit.
type Chunk { size: Small, limit: Small }
type Small = Int where 0 <= it <= 8

// Summarizes the data a chunk at a time, and merges each chunk's stand-in into a running one.
fn streamed(data: Points, chunk_size: Int, limit: Int, edit rng: random.Rng) -> StandIn {
  var so_far = summarize(Points(2), 3, limit, edit rng)
  for index, weights in data.weights.chunks(chunk_size).list() {
    chunk = Points.weighted(2, data.coordinates.chunk_up_to(index, 2 * chunk_size), weights)
    so_far = merge([so_far, summarize(chunk, 3, limit, edit rng)], 3, limit, edit rng)
  }

  so_far
}

// Merges a stand-in for three points with itself, over and over.
fn doubled(times: Int, edit rng: random.Rng) -> StandIn {
  var stand_in = summarize(Points(1, [0.0, 1.0, 2.0]), 1, 2, edit rng)
  for _ in 0..times { stand_in = merge([stand_in, stand_in], 1, 2, edit rng) }
  stand_in
}

// Points, positions and weights

test "stand-ins that fit together are merged whole, with positions that count through the chunks" {
  var rng = random.new(7)
  chunks = [Points.weighted(1, [1.0, 2.0], [0.5, 3.0]), Points(1), Points(1, [9.0])]
  merged = merge(chunks.map(chunk => summarize(chunk, 1, 5, edit rng)), 1, 3, edit rng)
  expect merged.points == Points.weighted(1, [1.0, 2.0, 9.0], [0.5, 3.0, 1.0])
  expect merged.positions == [0, 1, 2] and merged.data_size == 3
}

test "stand-ins that fit together are merged without using the generator" (seed: u32) {
  var rng = random.new(seed), unused = random.new(seed)
  part = summarize(counting(3), 2, 5, edit rng)
  expect merge([part, part], 2, 6, edit rng).points.size() == 6
  expect rng.next() == unused.next()
}

test "a merge's positions find the rows of uneven chunks" (chunks: List<Chunk>, seed: u32) {
  // Each point's coordinate is its row's number.
  var rng = random.new(seed), rows = 0, offered = List<F64>()
  var parts: List<StandIn> = [summarize(Points(1), 1, 1, edit rng)]
  for chunk in chunks {
    data = Points(1, List.filled_by(chunk.size, i => F64(rows + i)))
    part = summarize(data, 2, chunk.limit + 1, edit rng)
    offered.extend(part.points.coordinates)
    parts.push(part)
    rows += chunk.size
  }

  merged = merge(parts, 2, rng.between(1, offered.size + 1), edit rng)
  expect merged.data_size == rows
  expect merged.points.coordinates == merged.positions.map(at => F64(at))
  expect merged.points.coordinates.all(row => offered.has(row))
  expect Set.of(merged.positions).size == merged.points.size()
}

test "merges of merges keep original points, the limit, the distant groups and the cost" {
  var rng = random.new(each(0..5))
  data = crowd_and_outposts(5000, edit rng)
  merged = streamed(data, 1100, 500, edit rng)
  expect merged.points.size() == 500 and has_both_outposts(merged, crowd_size: 5000)
  for i, at in merged.positions { expect merged.points.point(i) == data.point(at) }
  expect compare(merged, data, [[0.0, 0.0], [900.0, 0.0], [0.0, -700.0]]).relative_error() < 0.1
}

test "a merged stand-in's cost is the data's cost on average" {
  var rng = random.new(8), sum = 0.0
  data = scattered(60, 2, edit rng)
  centers: List<List<F64>> = [[-5.0, 0.0], [10.0, 3.0]]
  runs = 1500
  for _ in 0..runs {
    sum += plain_cost(streamed(data, 25, 12, edit rng).points, centers)
  }

  expect is_close(sum / F64(runs), plain_cost(data, centers), 0.03)
}

// Comparing a merge with its data

test "a merge is only compared with its own chunks, in their order" {
  var rng = random.new(15)
  merged = merge([all_of([0.0, 1.0]), all_of([10.0, 11.0])], 1, 4, edit rng)
  expect compare(merged, Points(1, [0.0, 1.0, 10.0, 11.0]), [[0.0]])
    == Comparison { full_cost: 222.0, stand_in_cost: 222.0 }
  expect compare(merged, Points(1, [10.0, 11.0, 0.0, 1.0]), [[0.0]]) fails :wrong_point(0)
  expect compare(merged, Points(1, [0.0, 1.0, 10.0, 12.0]), [[0.0]]) fails :wrong_point(3)
}

test "after any merges, data is refused just if a kept point has moved, naming the first" (
  seed: u32,
) {
  var rng = random.new(seed)
  data = scattered(rng.between(1, 30), 2, edit rng)
  stand_in = streamed(data, rng.between(1, 30), rng.between(1, 12), edit rng)
  centers: List<List<F64>> = [[1.0, 2.0]]
  expect compare(stand_in, data, centers).full_cost == cost(data, centers)

  var coordinates = copy data.coordinates, moved = List<Int>()
  for _ in 0..rng.between(0, 4) {
    at = rng.below(data.size())
    coordinates[2 * at + rng.below(2)] += 1e-12
    moved.push(at)
  }

  // Its weights differ too, which doesn't count.
  other = Points(2, coordinates)
  if moved.filter(at => stand_in.positions.has(at)).min() is some(first) {
    expect compare(stand_in, other, centers) fails :wrong_point(first)
  } else {
    expect compare(stand_in, other, centers) == Comparison {
      full_cost: cost(other, centers),
      stand_in_cost: cost(stand_in.points, centers),
    }
  }
}

// Named points

test "named points stay named through merges" (seed: u32) {
  var rng = random.new(seed)
  first = summarize(counting(100), 2, 20, edit rng, named: [3])
  second = summarize(counting(100, start: 100), 2, 20, edit rng, named: [0, 99])
  merged = merge([first, second], 2, 12, edit rng)
  again = merge([merged], 2, 8, edit rng)
  expect merged.points.size() == 12 and again.points.size() == 8
  for stand_in in [merged, again] {
    for at in [3, 100, 199] { expect weight_at(stand_in, at) == 1.0 }
    expect compare(stand_in, counting(200), [[0.0]]).full_cost == 2_646_700.0
  }
}

test "a point stays named if its chunk was returned whole" (seed: u32) {
  var rng = random.new(seed)
  first = summarize(counting(100), 2, 20, edit rng, named: [3])
  whole = summarize(one_two_three(), 2, 5, edit rng, named: [1])
  merged = merge([first, whole], 2, 8, edit rng)
  expect merged.points.size() == 8
  expect weight_at(merged, 3) == 1.0 and weight_at(merged, 101) == 2.0
}

test "a merge's named positions count through parts with names and without" (seed: u32) {
  var rng = random.new(seed)
  plain = summarize(counting(3), 2, 5, edit rng)
  with_names = summarize(counting(3), 2, 5, edit rng, named: [2, 0, 2])
  parts = [with_names, plain, with_names]
  expect with_names.named == [0, 2]
  expect merge(parts, 2, 9, edit rng).named == [0, 2, 6, 8]
  expect merge(parts, 2, 4, edit rng) fails :too_many_named(4)
}

test "just the named rows stay named, with their own weights, through any merges" (
  chunks: List<Chunk>,
  seed: u32,
) {
  var rng = random.new(seed), data = Points(2), named_rows = List<Int>()
  var parts: List<StandIn> = [summarize(Points(2), 1, 1, edit rng)]
  for chunk in chunks {
    points = scattered(chunk.size, 2, edit rng)
    named = List.filled_by(rng.between(0, chunk.size), _ => rng.below(chunk.size))
    named_rows.extend(named.map(at => data.size() + at))
    for at, weight in points.weights { data.add(points.point(at), weight) }
    plan = Plan(points, 2, Set.of(named).size + chunk.limit + 1, edit rng, named)
    parts.push(plan.draw(edit rng))

    // This merges the last few parts, or none.
    last = parts.split_off(rng.between(0, parts.size))
    if last.is_empty() { continue }
    parts.push(merge(last, 2, last.sum(part => part.named.size) + rng.between(1, 12), edit rng))
  }

  expected = Set.of(named_rows).keys().sorted()
  merged = merge(parts, 2, expected.size + rng.between(1, 4), edit rng)
  expect merged.named == expected
  for at in expected { expect weight_at(merged, at) == data.weights[at] }
  for i, at in merged.positions { expect merged.points.point(i) == data.point(at) }
}

// Refusals

test "a merge of nothing, or of different dimensions, is refused" {
  var rng = random.new(9)
  parts = [1, 2].map(dimensions => summarize(Points(dimensions), 1, 5, edit rng))
  expect merge([], 1, 5, edit rng) fails :nothing_to_merge
  expect merge(parts, 1, 5, edit rng) fails :wrong_dimensions(Mismatch { expected: 1, found: 2 })
}

test "a merge reports no parts, then their dimensions, then the cluster count, then the limit" {
  var rng = random.new(19)
  narrow = summarize(counting(3), 2, 5, edit rng)
  wide = summarize(Points(2, [0.0, 1.0]), 2, 5, edit rng)
  one_for_two = Mismatch { expected: 1, found: 2 }
  expect merge([], 0, 0, edit rng) fails :nothing_to_merge
  expect merge([narrow, wide], 0, 0, edit rng) fails :wrong_dimensions(one_for_two)
  expect merge([narrow], 0, 0, edit rng) fails :no_clusters
  expect merge([narrow], 2, 0, edit rng) fails :no_room
}

test "a merge is refused if its named points fill the limit, unless the parts fit" (seed: u32) {
  var rng = random.new(seed)
  part = summarize(counting(10), 2, 3, edit rng, named: [2, 7])
  expect merge([part, part], 2, each(1, 3, 4), edit rng) fails :too_many_named(4)
  expect merge([part, part], 0, 4, edit rng) fails :no_clusters
  expect merge([part, part], 2, 5, edit rng).named == [2, 7, 12, 17]

  all_named = summarize(counting(2), 2, 2, edit rng, named: [0, 1])
  expect merge([all_named, all_named], 2, 4, edit rng).named == [0, 1, 2, 3]
}

test "a merge that would stand for more points than a position can count is refused" {
  var rng = random.new(10)
  huge = doubled(54, edit rng)
  expect huge.data_size == 3 << 54
  expect merge([huge, huge], 1, each(2, 4), edit rng) fails :too_much_data

  // These sizes add up to more than an Int holds.
  expect merge(List.filled(200, huge), 1, 2, edit rng) fails :too_much_data
}

test "a merge can stand for exactly 2^56 points, and no more" {
  var rng = random.new(11)
  one = summarize(Points(1, [5.0]), 1, 2, edit rng)
  var full = one
  for _ in 0..56 { full = merge([full, full], 1, 2, edit rng) }
  expect full.data_size == 1 << 56
  expect merge([full, one], 1, 2, edit rng) fails :too_much_data
}
