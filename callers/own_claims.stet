// A program whose own claims rest on the package's, so that its release needs those too.

must only panic explicitly

import coreset { Comparison, Found, Points, StandIn }
import random

fn shrink(data: Points, limit: Int, edit rng: random.Rng) -> StandIn {
  claim if succeeds { result.points.size() <= limit }

  whole = coreset.summarize(data, clusters: 2, limit: data.size(), edit rng, named: [0])
  prove whole.named.has(0)  // This is here to lean on a claim of `summarize`.
  coreset.merge([whole], clusters: 2, limit, edit rng)
}

fn fit(data: Points, edit rng: random.Rng) -> Found {
  claim never panics
  claim if succeeds { result.centers.size <= 2 and result.cost.is_finite() }

  found = coreset.find(data, clusters: 2, edit rng)
  improved = coreset.improve(data, found.centers, rounds: 3)
  prove improved.cost <= found.cost  // This is here to lean on `find` and `improve` together.
  Found { centers: improved.centers, cost: improved.cost }
}

fn measure(stand_in: StandIn, data: Points, centers: [List<F64>]) -> Comparison {
  claim never panics
  claim if succeeds { identical(result.full_cost, coreset.cost(data, centers)) }

  coreset.compare(stand_in, data, centers)
}

fn labels_for(data: Points, centers: [List<F64>]) -> List<Int> {
  claim never panics
  claim if succeeds {
    result.size == data.size() and every own in result { 0 <= own < centers.size }
  }

  coreset.label(data, centers).labels
}

fn main() {
  var rng = random.new(1)
  data = Points(1, [0.0, 2.0, 10.0, 12.0])
  centers = fit(data, edit rng).centers
  comparison = measure(shrink(data, 3, edit rng), data, centers)

  // Prints: 4 [0, 0, 1, 1]
  Console.print("{comparison.full_cost} {labels_for(data, centers)}")
}
