// The steps of a merge, which joins its parts, summarizes their points, and traces those that were
// kept back to their positions in the data.

part of stand_ins

// Returns a stand-in for the parts' data, laid end to end, that has all of the parts' points.
pub fn join(parts: [StandIn]) -> StandIn fails Problem {
  claim never panics
  claim succeeds == can_be_merged(parts)
  claim if succeeds { result.is_all_of(parts) and result.is_merged_from(parts) }
  claim if succeeds {
    result.points.size() == parts.sum(part => part.points.size())
  }

  claim if succeeds {
    result.has_all_named_in(parts) and result.named.size == parts.sum(part => part.named.size)
  }

  first = parts.first() else fail :nothing_to_merge
  var points = Points(first.points.dimensions), data_size: Size = 0
  var positions = List<Int>(), named = List<Int>()
  for index, part in parts {
    invariant data_size == chunk_start(parts, index) and positions.size == points.size()
    invariant named.size == parts[..index].sum(part => part.named.size)
    invariant are_ascending(positions) and every at in positions { 0 <= at < data_size }
    invariant are_ascending(named) and every at in named { positions.has(at) }

    // The parts so far have lost no name, and no point or its weight.
    invariant every earlier in 0..index {
      every at in parts[earlier].named { named.has(chunk_start(parts, earlier) + at) }
    }

    invariant every earlier in 0..index {
      every i, at in parts[earlier].positions {
        any j, position in positions {
          position == chunk_start(parts, earlier) + at
            and identical(points.weights[j], parts[earlier].points.weights[i])
        }
      }
    }

    // And each point so far comes from one of them.
    invariant every j, position in positions {
      any earlier in 0..index {
        parts[earlier].has_point(position - chunk_start(parts, earlier), points.point(j))
      }
    }

    spec positions_before = positions
    spec named_before = named
    points.extend(part.points)
    if part.data_size > Size.largest() - data_size { fail :too_much_data }
    for at in part.positions { positions.push(data_size + at) }
    for at in part.named { named.push(data_size + at) }
    prove positions == positions_before + part.positions.map(at => data_size + at)
    prove named == named_before + part.named.map(at => data_size + at)
    prove every i, at in part.positions {
      positions[positions_before.size + i] == data_size + at
        and identical(points.weights[positions_before.size + i], part.points.weights[i])
        and identical(points.point(positions_before.size + i), part.points.point(i))
    }

    data_size += part.data_size
  }

  StandIn { points, positions, named, data_size }
}

// Returns where the named points are among the stand-in's own points.
pub fn named_indexes(stand_in: StandIn) -> List<Int> {
  claim result.size == stand_in.named.size and are_ascending(result)
  claim count_different(result) == result.size
  claim every n, i in result {
    0 <= i < stand_in.positions.size and stand_in.positions[i] == stand_in.named[n]
  }

  stand_in.named.map(position => stand_in.positions.partition_point(at => at < position))
}

// Given a stand-in for `larger`'s points that has kept the named ones, returns it as one for
// `larger`'s data.
pub fn trace_back(take smaller: StandIn, larger: StandIn) -> StandIn {
  require smaller.data_size == larger.points.size()
  proved require every j, at in larger.positions {
    if larger.named.has(at) { smaller.positions.has(j) }
  }

  positions = smaller.positions.map(at => larger.positions[at])
  StandIn {
    points: take smaller.points,
    positions,
    named: larger.named,
    data_size: larger.data_size,
  }
}

pub spec fn can_be_merged(parts: [StandIn]) -> Bool {
  parts.size >= 1
    and parts.sum(part => part.data_size) <= 1 << 56
    and every part in parts { part.points.dimensions == parts[0].points.dimensions }
}

// Whether the stand-in has all of the parts' points, in order, with their weights unchanged.
pub spec fn StandIn.is_all_of(self, parts: [StandIn]) -> Bool {
  identical(@points.coordinates, parts.flat_map(part => part.points.coordinates))
    and identical(@points.weights, parts.flat_map(part => part.points.weights))
}

// Whether the stand-in is for the parts' data laid end to end, and each of its points is the one
// that a part has at that position. No position appears twice, so no point is used twice.
pub spec fn StandIn.is_merged_from(self, parts: [StandIn]) -> Bool {
  @data_size == chunk_start(parts, parts.size)
    and (every part in parts { part.points.dimensions == @points.dimensions })
    and every i, at in @positions {
      any index, part in parts {
        part.has_point(at - chunk_start(parts, index), @points.point(i))
      }
    }
}

// Where a part's chunk begins, when the chunks are laid end to end.
spec fn chunk_start(parts: [StandIn], index: Int) -> Int {
  require 0 <= index <= parts.size

  parts[..index].sum(part => part.data_size)
}

spec fn StandIn.has_point(self, position: Int, point: [F64]) -> Bool {
  any i, at in @positions { at == position and identical(@points.point(i), point) }
}

// Whether each of the parts' named points is named here too, with the weight that it had there.
pub spec fn StandIn.has_all_named_in(self, parts: [StandIn]) -> Bool {
  every index, part in parts {
    every i, at in part.positions {
      if part.named.has(at) {
        @has_named(chunk_start(parts, index) + at, part.points.weights[i])
      }
    }
  }
}

// Whether the parts were drawn from the chunks that this data is made of, in order.
pub spec fn are_drawn_from_chunks(parts: [StandIn], data: Points) -> Bool {
  data.size() == chunk_start(parts, parts.size) and every index, part in parts {
    part.points.dimensions == data.dimensions and every i, at in part.positions {
      0 <= chunk_start(parts, index) + at < data.size()
        and identical(part.points.point(i), data.point(chunk_start(parts, index) + at))
    }
  }
}

// What `follows` says of a summary, said of a merge. The plan is for the points of `joined`, and
// counts its positions in those.
pub spec fn StandIn.follows_through(self, plan: Plan, joined: StandIn) -> Bool {
  joined.points.size() == plan.data.size() and every j, position in joined.positions {
    (plan.chance(j) < 1.0 or @positions.has(position)) and every i, at in @positions {
      if at == position {
        identical(@points.weights[i], joined.points.weights[j] / plan.chance(j))
      }
    }
  }
}
