// Data and checks that several files in this folder share. src/samples.tests has those that the
// tests in src/ use too.

import coreset { Plan, Points, StandIn, summarize }
import random
import ../src/samples { add_blob }

// The whole numbers from `start` on, each weighing 1.
pub fn counting(count: Size, start: Int = 0) -> Points {
  Points(1, List.filled_by(count, i => F64(start + i)))
}

pub fn one_two_three() -> Points { Points.weighted(1, [0.0, 1.0, 2.0], [1.0, 2.0, 3.0]) }

// Four points that are all at 5, and weigh 1, 1, 2 and 12.
pub fn uneven_pile() -> Points {
  Points.weighted(1, List.filled(4, 5.0), [1.0, 1.0, 2.0, 12.0])
}

// The stand-in that has all of these points.
pub fn all_of(coordinates: [F64], dimensions: Int = 1) -> StandIn {
  var rng = random.new(14)
  data = Points(dimensions, coordinates)
  summarize(data, 1, max(1, data.size()), edit rng)
}

// A crowd at the origin, and then two groups of five that are far from it.
pub fn crowd_and_outposts(crowd_size: Int, edit rng: random.Rng) -> Points {
  var data = Points(2)
  add_blob(edit data, [0.0, 0.0], crowd_size, edit rng)
  add_blob(edit data, [900.0, 0.0], 5, edit rng)
  add_blob(edit data, [0.0, -700.0], 5, edit rng)
  data
}

pub fn has_both_outposts(stand_in: StandIn, crowd_size: Int) -> Bool {
  [crowd_size, crowd_size + 5].all(start => stand_in.positions.any(at => start <= at < start + 5))
}

// The weight that a stand-in gives the point at this position, if it kept it.
pub fn weight_at(stand_in: StandIn, position: Int) -> F64? {
  stand_in.positions.find(position).map(i => stand_in.points.weights[i])
}

// Expects a plan to have these chances, and its draws these weights, to within 1e-9.
pub fn expect_plan(plan: Plan, chances: [F64], weights: [F64], edit rng: random.Rng) {
  for at, chance in chances { expect (plan.chance(at) - chance).abs() <= 1e-9 }
  for _ in 0..10 {
    drawn = plan.draw(edit rng).points.weights
    expect drawn.size == weights.size
    for i, weight in weights { expect (drawn[i] - weight).abs() <= 1e-9 }
  }
}
