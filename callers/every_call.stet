import coreset { Plan, Points }
import random

fn main() {
  var rng = random.new(1), data = Points(1, [0.0, 0.0, 0.0])
  data.add([8.0])
  other = Points.weighted(1, [100.0, 102.0], [2.0, 3.0])

  // Prints: 4 [8] [100, 102] [2, 3]
  Console.print("{data.size()} {data.point(3)} {other.coordinates} {other.weights}")

  stand_in = coreset.summarize(data, clusters: 2, limit: 2, edit rng, named: [3])
  plan = Plan(other, clusters: 2, limit: 2, edit rng)
  merged = coreset.merge([stand_in, plan.draw(edit rng)], clusters: 2, limit: 3, edit rng)

  // Prints: 2 1 3 [3]
  Console.print("{plan.size()} {plan.chance(0)} {merged.points.size()} {merged.named}")

  found = coreset.find(data, clusters: 1, edit rng)
  error = coreset.compare(stand_in, data, found.centers).relative_error()

  // Prints: [[2]] 48 0
  Console.print("{found.centers} {coreset.cost(data, found.centers)} {error}")

  improved = coreset.improve(data, [[1.0], [7.0]], rounds: 5)

  // Prints: [[0], [8]] [0, 0, 0, 1]
  Console.print("{improved.centers} {coreset.label(data, improved.centers).labels}")
}
