import coreset { Plan, Points }
import random

fn main() {
  var rng = random.new(1)
  data = Points(1, [7.0, 7.0, 7.0, 7.0])
  plan = Plan(data, clusters: 1, limit: 2, edit rng)

  // Prints: 0.5 [2, 2]
  Console.print("{plan.chance(0)} {plan.draw(edit rng).points.weights}")
}
