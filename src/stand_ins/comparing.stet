// Checks that data has the points that a stand-in kept, before the two are compared.

part of stand_ins

// Fails unless the data has each of the stand-in's points at the position that it gives.
pub fn check_kept_points(stand_in: StandIn, data: Points) fails Problem {
  require stand_in.data_size == data.size()
  claim if stand_in.points.dimensions != data.dimensions {
    fails :wrong_dimensions(_)
  } else {
    succeeds or fails :wrong_point(_)
  }

  claim if succeeds {
    every i, at in stand_in.positions { stand_in.points.point(i) == data.point(at) }
  }

  claim if fails :wrong_point(at) {
    stand_in.differs_at(data, at)
      and every earlier in 0..at { not stand_in.differs_at(data, earlier) }
  }

  stand_in.points.check_dimensions(data.dimensions)

  // A stand-in can be as large as its data, so this is spread over the cores, as a cost is.
  count = stand_in.positions.size
  firsts = parallel.filled_by(count.ceil_div(check_block_size), block => {
    start = block * check_block_size
    stand_in.first_difference(data, start, min(start + check_block_size, count))
  })

  for block, first in firsts {
    invariant stand_in.agrees_between(data, 0, min(block * check_block_size, count))

    if first is some(i) { fail :wrong_point(stand_in.positions[i]) }
  }
}

// Returns the index of the first kept point in this range that the data doesn't have in its place.
fn StandIn.first_difference(self, data: Points, start: Int, end: Int) -> Int? {
  require @data_size == data.size(), 0 <= start <= end <= @positions.size
  claim if result is some(i) {
    start <= i < end and @points.point(i) != data.point(@positions[i])
  }

  claim @agrees_between(data, start, result else end)

  for i in start..end {
    if @points.point(i) != data.point(@positions[i]) { return i }
  }

  none
}

spec fn StandIn.agrees_between(self, data: Points, start: Int, end: Int) -> Bool {
  require @data_size == data.size(), 0 <= start <= end <= @positions.size

  every i in start..end { @points.point(i) == data.point(@positions[i]) }
}

// Whether the stand-in kept a point from this position, and the data has another one there.
pub spec fn StandIn.differs_at(self, data: Points, position: Int) -> Bool {
  require @data_size == data.size()

  any i, at in @positions { at == position and @points.point(i) != data.point(at) }
}
