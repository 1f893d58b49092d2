import coreset { Points }

fn main() {
  // Prints: 6
  Console.print("{coreset.cost(Points(1, [0.0, 1.0, 2.0, 3.0]), [[1.0]])}")
}
