import coreset { Points }

fn main() {
  // Prints: [0, 0, 1, 1]
  Console.print("{coreset.label(Points(1, [0.0, 1.0, 2.0, 3.0]), [[0.0], [3.0]]).labels}")
}
