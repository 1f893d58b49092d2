// Measures how often a small group is lost, for the table in README.md. It fails if that's more
// often than the table says, or than the plans' own chances allow.

import coreset { Plan, Points }
import random
import ./support/wrong { Wrong }

const crowd_size = 50_000
const group_size = 5
const clusters = 3
const draws = 1000

// `percent_lost` is how many draws in a hundred lose at least one of the two groups.
data Case { distance: F64, limit: Int, percent_lost: Int }

const cases: List<Case> = [
  Case { distance: 20.0, limit: 30, percent_lost: 99 },
  Case { distance: 20.0, limit: 300, percent_lost: 24 },
  Case { distance: 20.0, limit: 3000, percent_lost: 0 },
  Case { distance: 100.0, limit: 30, percent_lost: 5 },
  Case { distance: 100.0, limit: 300, percent_lost: 0 },
  Case { distance: 100.0, limit: 3000, percent_lost: 0 },
  Case { distance: 700.0, limit: 30, percent_lost: 0 },
  Case { distance: 700.0, limit: 300, percent_lost: 0 },
  Case { distance: 700.0, limit: 3000, percent_lost: 0 },
]

fn crowd_and_two_groups(distance: F64, edit rng: random.Rng) -> Points {
  var data = Points(2)
  for (x, y, count) in [
    (0.0, 0.0, crowd_size),
    (distance, 0.0, group_size),
    (0.0, -distance, group_size),
  ] {
    for _ in 0..count { data.add([x + rng.normal(), y + rng.normal()]) }
  }

  data
}

// Returns the bound on the chance that a draw has no point of the group that begins at `start`.
fn risk(plan: Plan, start: Int) -> F64 {
  var product = 1.0
  for at in start..start + group_size { product *= 1.0 - plan.chance(at) }
  product
}

fn measure(case: Case) {
  var rng = random.new(1), draws_lost = 0, groups_lost = 0, allowed = 0.0
  data = crowd_and_two_groups(case.distance, edit rng)
  starts = [crowd_size, crowd_size + group_size]
  for _ in 0..draws {
    plan = Plan(data, clusters, case.limit, edit rng)
    kept = plan.draw(edit rng).positions
    lost = starts.count(start => not kept.any(at => start <= at < start + group_size))
    if lost > 0 { draws_lost += 1 }
    groups_lost += lost
    for start in starts { allowed += risk(plan, start) }
  }

  Console.print("{case.distance} away, limit {case.limit}: {draws_lost} of {draws} lost a group")
  if is_well_over(draws_lost, F64(case.percent_lost * draws) / 100.0) {
    fail Wrong { what: "that's more than README.md says" }
  }

  if is_well_over(groups_lost, allowed) {
    fail Wrong { what: "that's more than the chances allow" }
  }
}

// Whether a count is over what's expected by more than luck explains. If none is expected, one is.
fn is_well_over(count: Int, expected: F64) -> Bool { F64(count) > expected + 3.0 * expected.sqrt() }

fn main() {
  for case in cases { measure(case) }
}
