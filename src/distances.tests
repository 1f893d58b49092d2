import random
import ./samples { is_close, plain_distance, random_places }

test "the quick distance is the plain one, but for rounding" (seed: u32) {
  var rng = random.new(seed)
  places = random_places(2, rng.between(1, 40), edit rng)
  expect is_close(quick_distance(places[0], places[1]), plain_distance(places[0], places[1]))
}

test "the quick distance is 0 just when the plain one is" (seed: u32) {
  var rng = random.new(seed)
  origin = List.filled(rng.between(1, 40), 0.0)

  // The square of 1e-162 rounds to 0, and that of 2e-162 is the smallest float.
  var point = List.filled(origin.size, each(0.0, 1e-162))
  point[rng.below(point.size)] = each(0.0, 1e-162, 2e-162)
  expect quick_distance(point, origin) == plain_distance(point, origin)
}
