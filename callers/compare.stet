import coreset { Points }
import random

fn main() {
  var rng = random.new(1)
  data = Points(1, [0.0, 1.0, 2.0, 3.0])
  comparison = coreset.compare(coreset.summarize(data, 1, 4, edit rng), data, [[1.0]])

  // Prints: 6 6
  Console.print("{comparison.full_cost} {comparison.stand_in_cost}")
}
