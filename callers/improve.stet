import coreset { Points }

fn main() {
  improved = coreset.improve(Points(1, [0.0, 1.0, 2.0, 3.0]), [[1.0]], rounds: 10)

  // Prints: [[1.5]] 5 1
  Console.print("{improved.centers} {improved.cost} {improved.rounds}")
}
