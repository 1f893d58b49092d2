import coreset { Points }
import random

fn main() {
  var rng = random.new(1)
  part = coreset.summarize(Points(1, [0.0, 1.0]), clusters: 1, limit: 2, edit rng)
  merged = coreset.merge([part, part], clusters: 1, limit: 3, edit rng)

  // Prints: 3 4
  Console.print("{merged.points.size()} {merged.data_size}")
}
