// A seed decides the answer. Two tests hold recorded answers, which a user's seeds depend on too.

import coreset { Plan, Points, merge, summarize }
import random
import ../src/samples { scattered }

test "a summary is one draw from a plan, and a seed repeats it" (seed: u32) {
  var rng = random.new(seed)
  data = scattered(100, 2, edit rng)
  limit = each(1, 10, 99, 100)
  var same_rng = copy rng
  expect summarize(data, 4, limit, edit rng)
    == Plan(data, 4, limit, edit same_rng).draw(edit same_rng)
}

test "one cluster gets the summary, the plan and the merge that two do" (seed: u32) {
  var rng = random.new(seed)
  data = scattered(rng.between(1, 40), 2, edit rng)
  named = List.filled_by(rng.below(3), _ => rng.below(data.size()))
  limit = 2 * named.size + rng.between(1, 20)
  outcomes = [1, 2].map(clusters => {
    var own_rng = copy rng
    summary = summarize(data, clusters, limit, edit own_rng, named)
    drawn = Plan(data, clusters, limit, edit own_rng, named).draw(edit own_rng)
    (summary, drawn, merge([summary, drawn], clusters, limit, edit own_rng))
  })

  expect outcomes[0] == outcomes[1]
}

// This covers one small job with no names, in full, so a failure shows which points changed.
test "a summary, a draw and their merge keep the recorded positions and weights" {
  var rng = random.new(1)
  data = Points.weighted(
    1,
    List.filled_by(40, at => F64(at * at)),
    List.filled_by(40, at => F64(1 + at % 3)),
  )

  summary = summarize(data, 2, 6, edit rng)
  drawn = Plan(data, 3, 7, edit rng).draw(edit rng)
  merged = merge([summary, drawn], 2, 5, edit rng)
  expect summary.positions == [8, 12, 26, 28, 34, 36]
  expect drawn.positions == [4, 6, 19, 25, 28, 33, 38]
  expect merged.positions == [12, 28, 65, 68, 78]
  expect merged.points.weights == [
    52.17149143670815, 29.549911138622843, 27.88407158478169, 29.549911138622804,
    14.561140812225233,
  ]
  expect rng.next() == 14169508651843390294
}

// This covers many jobs, by sums: 2 clusters or more, limits on both sides of those that make room
// for another rough center, and summaries with no names that are merged with draws that have some.
test "stand-ins for many cluster counts and limits, with names and without, have the recorded sums" {
  var rng = random.new(2), positions = 0, weights = 0.0
  data = scattered(200, 2, edit rng)
  for clusters in [2, 3, 10, Int.max_value()] {
    for limit in [1, 2, 4, 5, 6, 7, 40] {
      summary = summarize(data, clusters, limit, edit rng)
      drawn = Plan(data, clusters, limit + 2, edit rng, named: [3, 150]).draw(edit rng)
      merged = merge([summary, drawn], clusters, limit + 2, edit rng)
      for stand_in in [summary, drawn, merged] {
        for i, at in stand_in.positions {
          positions += (i + 1) * at
          weights += F64(at) * stand_in.points.weights[i]
        }
      }
    }
  }

  expect (positions, weights, rng.next()) == (2097555, 5254343.371214365, 3029919299955537191)
}
