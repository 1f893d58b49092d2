// Times each call on five million points, and fails if an answer is wrong at that size.

import coreset { Points, StandIn }
import math
import random
import ./support/wrong { Wrong }

const size = 5_000_000
const dimensions = 8
const clusters = 50
const limit = 5000
const chunks = 10

fn timed<T: Owned, E>(name: Str, work: fn() -> T fails E) -> T fails E {
  start = Clock.monotonic()
  answer = work()
  Console.print("  {name}: {(Clock.monotonic() - start).ms()} ms")
  answer
}

fn check(stand_in: StandIn, data: Points, centers: [List<F64>]) {
  if stand_in.points.size() != limit { fail Wrong { what: "the size isn't the limit" } }
  for i, at in stand_in.positions {
    if stand_in.points.point(i) != data.point(at) { fail Wrong { what: "point {at} has changed" } }
  }

  error = timed("compare", () => coreset.compare(stand_in, data, centers)).relative_error()
  Console.print("  error: {(100.0 * error).to_fixed(2)}%")
  if error > 0.05 { fail Wrong { what: "the error is over 5%" } }
}

fn cluster_and_label(stand_in: StandIn, data: Points, edit rng: random.Rng) {
  found = timed("find", () => coreset.find(stand_in.points, clusters, edit rng))
  before = timed("cost", () => coreset.cost(data, found.centers))
  improved = timed("improve by a round", () => coreset.improve(data, found.centers, rounds: 1))
  if improved.cost >= before or improved.cost != coreset.cost(data, improved.centers) {
    fail Wrong { what: "the improved cost is wrong" }
  }

  labeling = timed("label", () => coreset.label(data, improved.centers))
  if labeling.counts.sum() != size
      or (math.sum(labeling.costs) / improved.cost - 1.0).abs() > 1e-9 {
    fail Wrong { what: "the centers' counts or costs don't add up" }
  }
}

// Names one row in every 5,000, and then nearly all of them.
fn keep_named(data: Points, centers: [List<F64>], edit rng: random.Rng) {
  few = List.filled_by(size / 5000, i => i * 5000)
  stand_in = timed(
    "summarize, naming {few.size}",
    () => coreset.summarize(data, clusters, limit, edit rng, named: few),
  )
  check(stand_in, data, centers)
  check_named(stand_in, few)

  most = List.filled_by(size - 3, at => at)
  large = timed(
    "summarize, naming {most.size}",
    () => coreset.summarize(data, clusters, size - 1, edit rng, named: most),
  )
  check_named(timed("merge that", () => coreset.merge([large], clusters, size - 2, edit rng)), most)
}

// The named positions have to be in ascending order.
fn check_named(stand_in: StandIn, named: [Int]) {
  var found = 0
  for i, at in stand_in.positions {
    if named.get(found) == at and stand_in.points.weights[i] == 1.0 { found += 1 }
  }

  if found < named.size {
    fail Wrong { what: "named point {named[found]} is lost or reweighted" }
  }
}

// The points lie around centers that are about `separation` apart on each axis. A few of those
// centers have most of the points.
fn run(separation: F64, edit rng: random.Rng) {
  centers =
    List.filled_by(clusters, _ => List.filled_by(dimensions, _ => separation * rng.normal()))
  var coordinates = List<F64>()
  for _ in 0..size {
    for x in centers[rng.below(1 + rng.below(clusters))] { coordinates.push(x + rng.normal()) }
  }

  data = Points(dimensions, coordinates)
  check(timed("summarize", () => coreset.summarize(data, clusters, limit, edit rng)), data, centers)

  parts = timed("summarize {chunks} chunks", () => List.filled_by(chunks, index => {
    chunk = Points(dimensions, data.coordinates.chunk(index, size / chunks * dimensions))
    coreset.summarize(chunk, clusters, limit, edit rng)
  }))

  merged = timed("merge", () => coreset.merge(parts, clusters, limit, edit rng))
  check(merged, data, centers)

  // This draws from a copy, so that it doesn't change the next run's data.
  var own_rng = copy rng
  cluster_and_label(merged, data, edit own_rng)
  keep_named(data, centers, edit own_rng)
}

fn main() {
  var rng = random.new(1)
  Console.print("Clusters that are well apart")
  run(20.0, edit rng)
  Console.print("One cloud, where few distances can be skipped")
  run(0.1, edit rng)
}
