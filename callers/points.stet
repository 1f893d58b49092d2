import coreset { Points }

fn main() {
  var data = Points.weighted(1, [0.0], [2.0])
  data.add(Points(1, [5.0]).point(0))

  // Prints: 2 [0, 5] [2, 1]
  Console.print("{data.size()} {data.coordinates} {data.weights}")
}
