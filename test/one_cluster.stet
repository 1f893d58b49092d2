// Summarizes and merges values for one cluster, with 1,000 seeds. It fails if rows that are far
// from the rest are ever lost or passed over, or if the error is too high with them or without.

import coreset { Plan, Points, StandIn }
import random
import ./support/wrong { Wrong }

const size = 10_000
const missing = -9999.0
const limit = 100
const seeds = 1000

// Values around 0, of which this many are replaced by the code for a missing one.
fn values(missing_count: Size) -> Points {
  var rng = random.new(1)
  var coordinates =
    List.filled_by(size, at => if at < missing_count { missing } else { rng.normal() })
  rng.shuffle(edit coordinates)
  Points(1, coordinates)
}

fn is_good(stand_in: StandIn, data: Points) -> Bool {
  stand_in.points.size() == limit
    and stand_in.points.coordinates.has(missing)
    and coreset.compare(stand_in, data, [[-100.0]]).relative_error() < 0.05
}

fn favors_missing(plan: Plan, data: Points) -> Bool {
  var lowest_missing = 1.0, highest_other = 0.0
  for at, x in data.coordinates {
    if x == missing {
      lowest_missing = min(lowest_missing, plan.chance(at))
    } else {
      highest_other = max(highest_other, plan.chance(at))
    }
  }

  lowest_missing > highest_other
}

fn check_missing_values() {
  data = values(100)
  var summaries = 0, plans = 0, merges = 0
  for seed in 0..seeds {
    var rngs = List.filled(3, random.new(seed))
    if not is_good(coreset.summarize(data, 1, limit, edit rngs[0]), data) { summaries += 1 }
    if not favors_missing(Plan(data, 1, limit, edit rngs[1]), data) { plans += 1 }

    whole = coreset.summarize(data, 1, size, edit rngs[2])
    if not is_good(coreset.merge([whole], 1, limit, edit rngs[2]), data) { merges += 1 }
  }

  Console.print("poor for {seeds} seeds: {summaries} summaries, {plans} plans, {merges} merges")
  if summaries + plans + merges > 0 { fail Wrong { what: "there should be none" } }
}

fn check_plain_values() {
  data = values(0)
  var errors = List.filled_by(seeds, seed => {
    var rng = random.new(seed)
    coreset.compare(coreset.summarize(data, 1, limit, edit rng), data, [[0.0]]).relative_error()
  })

  errors.sort()
  median = errors[seeds / 2]
  Console.print("median error with no missing values: {(100.0 * median).to_fixed(1)}%")
  if median >= 0.1 { fail Wrong { what: "it should be under 10%" } }
}

fn main() {
  check_plain_values()
  check_missing_values()
}
