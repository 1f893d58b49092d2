// Summarizes a map of homes: three cities, and two hamlets that are far away. It compares the
// stand-in with a uniform sample of the same size, for a few choices of where to put depots.

import coreset { Comparison, Points }
import random

data Town { center: List<F64>, spread: F64, homes: Int }

const towns: List<Town> = [
  Town { center: [0.0, 0.0], spread: 3.0, homes: 120_000 },
  Town { center: [25.0, 10.0], spread: 2.0, homes: 60_000 },
  Town { center: [-10.0, 30.0], spread: 2.0, homes: 19_980 },
  Town { center: [900.0, 400.0], spread: 1.0, homes: 12 },
  Town { center: [-700.0, -800.0], spread: 1.0, homes: 8 },
]

const limit = 500

fn homes_in(some_towns: [Town], edit rng: random.Rng) -> Points {
  var homes = Points(2)
  for town in some_towns {
    for _ in 0..town.homes {
      homes.add(town.center.map(x => x + town.spread * rng.normal()))
    }
  }

  homes
}

fn uniform_sample(homes: Points, edit rng: random.Rng) -> Points {
  var sample = Points(2)
  for _ in 0..limit {
    sample.add(homes.point(rng.below(homes.size())), F64(homes.size()) / limit)
  }

  sample
}

fn percent(comparison: Comparison) -> Text {
  "{(100.0 * comparison.relative_error()).to_fixed(1)}%".pad_start(10)
}

fn main() {
  var rng = random.new(1)
  first_chunk = homes_in(towns[..2], edit rng)
  second_chunk = homes_in(towns[2..], edit rng)
  homes = Points(2, first_chunk.coordinates + second_chunk.coordinates)

  // Summarize it all at once, or a chunk at a time.
  stand_in = coreset.summarize(homes, towns.size, limit, edit rng)
  parts =
    [first_chunk, second_chunk].map(chunk => coreset.summarize(chunk, towns.size, limit, edit rng))
  merged = coreset.merge(parts, towns.size, limit, edit rng)
  uniform = uniform_sample(homes, edit rng)

  Console.print("Error in the cost of {homes.size().with_commas()} homes, judged from {limit}")
  Console.print("depots  stand-in    merged   uniform")
  for count in 1..=towns.size {
    depots = towns[..count].map(town => town.center)
    direct = coreset.compare(stand_in, homes, depots)
    errors = [
      direct,
      coreset.compare(merged, homes, depots),
      Comparison { ..direct, stand_in_cost: coreset.cost(uniform, depots) },
    ]

    Console.print("{count}     {errors.map(percent).join("")}")
  }
}
