import coreset { Points }
import random

fn main() {
  var rng = random.new(1)
  stand_in = coreset.summarize(Points(1, [0.0, 1.0, 2.0, 3.0]), clusters: 1, limit: 2, edit rng)

  // Prints: 2 4
  Console.print("{stand_in.points.size()} {stand_in.data_size}")
}
