import coreset { Points }
import random

fn main() {
  var rng = random.new(1)
  found = coreset.find(Points(1, [0.0, 1.0, 2.0, 3.0]), clusters: 1, edit rng)

  // Prints: [[1.5]] 5
  Console.print("{found.centers} {found.cost}")
}
