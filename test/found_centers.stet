// Does the whole job, from data to labels, for 100 seeds. It fails if the centers are poor for more
// than one, or if one core finds other centers than several do.

import coreset { Points }
import random
import tasks
import ./support/wrong { Wrong }

const seeds = 100
const distant: List<List<F64>> = [[900.0, 0.0], [0.0, -700.0]]
const distant_size = 10

fn true_centers() -> List<List<F64>> {
  crowds: List<List<F64>> = List.filled_by(16, i => [F64(i % 4 * 10), F64(i / 4 * 10)])
  distant + crowds
}

// The distant groups come first.
fn groups(edit rng: random.Rng) -> Points {
  var data = Points(2)
  for index, center in true_centers() {
    size = if index < distant.size { distant_size } else { 5000 }
    for _ in 0..size { data.add(center.map(x => x + rng.normal())) }
  }

  data
}

fn is_good(seed: Int) -> Bool {
  var rng = random.new(seed)
  data = groups(edit rng)
  stand_in = coreset.summarize(data, clusters: 18, limit: 2000, edit rng)
  centers = coreset.find(stand_in.points, clusters: 18, edit rng).centers
  labeling = coreset.label(data, centers)
  have_own_centers = [0, distant_size].all(start => {
    own = labeling.labels[start]
    labeling.counts[own] == distant_size
      and labeling.labels[start..start + distant_size].all(label => label == own)
  })

  have_own_centers and coreset.cost(data, centers) <= 1.05 * coreset.cost(data, true_centers())
}

// This is on the full data, which has enough blocks for every core.
fn found_for_one_seed() -> coreset.Found {
  var rng = random.new(1)
  data = groups(edit rng)
  coreset.find(data, clusters: 18, edit rng, tries: 2)
}

fn main() {
  good = List.filled_by(seeds, seed => seed).count(is_good)
  Console.print("good centers for {good} of {seeds} seeds")
  if good < seeds - 1 { fail Wrong { what: "that's fewer than README.md says" } }

  // Parallel loops run on one core in an isolated call.
  if tasks.isolated(() => found_for_one_seed()) != found_for_one_seed() {
    fail Wrong { what: "the centers depend on the number of cores" }
  }
}
