// Measures the error on data with and without stray points, for the table in README.md. It fails if
// the error is well over what the table says.

import coreset { Points }
import random
import ./support/wrong { Wrong }

const size = 50_000
const centers: List<List<F64>> = [[0.0, 0.0], [30.0, 0.0], [60.0, 0.0]]
const draws = 200

// The errors are in percent. `high` is the one that a tenth of the draws exceed.
data Case { stray_share: F64, limit: Int, median: F64, high: F64 }

const cases: List<Case> = [
  Case { stray_share: 0.0, limit: 300, median: 3.0, high: 9.0 },
  Case { stray_share: 0.0, limit: 3000, median: 1.0, high: 3.0 },
  Case { stray_share: 0.01, limit: 300, median: 10.0, high: 23.0 },
  Case { stray_share: 0.01, limit: 3000, median: 1.0, high: 3.0 },
]

fn clusters_and_strays(stray_share: F64, edit rng: random.Rng) -> Points {
  var data = Points(2)
  for _ in 0..size {
    spread = if rng.chance(stray_share) { 100.0 } else { 1.0 }
    data.add(centers[rng.below(centers.size)].map(x => x + spread * rng.normal()))
  }

  data
}

fn measure(case: Case) {
  var rng = random.new(1)
  data = clusters_and_strays(case.stray_share, edit rng)
  var errors = List.filled_by(draws, _ => {
    stand_in = coreset.summarize(data, centers.size, case.limit, edit rng)
    100.0 * coreset.compare(stand_in, data, centers).relative_error()
  })

  errors.sort()
  (median, high) = (errors[draws / 2], errors[draws * 9 / 10])
  Console.print(
    "{case.stray_share} strays, limit {case.limit}: {median.to_fixed(1)}%, {high.to_fixed(1)}%"
  )

  // Other seeds move these by up to about a quarter.
  if median > 1.3 * case.median or high > 1.3 * case.high {
    fail Wrong { what: "that's more than README.md says" }
  }
}

fn main() {
  for case in cases { measure(case) }
}
