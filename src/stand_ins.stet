// Stand-ins, and the plans that they're drawn from.

import parallel
import random
import ./chances { Chances }
import ./importance
import ./lottery
import ./naming { count_different }
import ./points { Points }
import ./problem { Problem }
import ./rough

// How many kept points a thread checks at a time.
const block_size = 4096

// Some of the data's points, in their original order, weighted to make up for the rest.
pub type StandIn {
  pub readonly points: Points,
  // Where each of the points is in the data, to look up a label or a row by.
  pub readonly positions: List<Int>,
  // The positions that were named, in ascending order. A merge keeps those points too.
  pub readonly named: List<Int>,
  // How many points the data has.
  pub readonly data_size: Size,
}
  claim @positions.size == @points.size()
  claim every at in @positions { 0 <= at < @data_size }
  claim are_ascending(@positions)
  claim are_ascending(@named) and every at in @named { @positions.has(at) }

// Each point's chance of being kept. It borrows the points, and can be drawn from many times.
pub type Plan {
  data: read Points,
  chances: Chances,
  groups: List<Int>,
  group_count: Size,
  named: List<Int>,
}
  claim @chances.tickets.size == @data.size() and @groups.size == @data.size()
  claim every group in @groups { 0 <= group < @group_count }
  claim are_ascending(@named)
  claim every at in @named {
    0 <= at < @data.size() and @chances.tickets[at] == @chances.whole
  }

// Works out the chances for a stand-in of at most `limit` points, to be tried with up to `clusters`
// centers. The points at the `named` positions get a chance of one.
pub fn Plan.new(
  data: Points,
  clusters: Int,
  limit: Int,
  edit rng: random.Rng,
  named: [Int] = [],
) -> Plan fails Problem {
  claim never panics except [importance.importances_are_wrong]
  claim if succeeds {
    identical(result.data, data) and result.size() == min(limit, data.size())
  }

  claim if clusters < 1 {
    fails :no_clusters
  } else if limit < 1 {
    fails :no_room
  } else if first_outside(named, data) is some(first) {
    fails :bad_position(at) and at == first
  } else if count_different(named) >= limit and data.size() > limit {
    fails :too_many_named(count) and count == count_different(named)
  } else {
    succeeds or fails :overflow
  }

  claim if succeeds {
    (every at in named { result.chance(at) == 1.0 and result.named.has(at) })
      and every at in result.named { named.has(at) }
  }

  claim if clusters >= 1 and limit >= max(1, data.size()) and first_outside(named, data) is none {
    succeeds and every at in 0..data.size() { result.chance(at) == 1.0 }
  }

  claim if succeeds {
    result.group_count <= max(2, clusters) and 2 * result.group_count < max(3, limit)
  }

  if clusters < 1 { fail :no_clusters }
  if limit < 1 { fail :no_room }
  if named.is_empty() { return plan_by_chance(data, clusters, limit, edit rng) }

  is_named = naming.marks(named, data.size())
  positions = lottery.positions_of(is_named)
  prove every at in named { is_named[at] and positions.has(at) }
  prove every at in positions { is_named[at] and named.has(at) }
  if data.size() <= limit {
    return Plan { ..plan_by_chance(data, clusters, limit, edit rng), named: positions }
  }

  // With no place left for the other points, nothing would make up for their cost.
  if positions.size >= limit { fail :too_many_named(positions.size) }

  // The others are planned as if they were all of the data. Heavy or remote named points would
  // otherwise draw the rough centers away from the distant groups that need them.
  other_positions = lottery.positions_of(is_named.map(mark => not mark))
  others = data.subset(other_positions, other_positions.map(at => data.weights[at]))
  rest = plan_by_chance(others, clusters, limit - positions.size, edit rng)
  chances = rest.chances.with_named(is_named)

  // A certain point meets no other in the lottery, so any group will do for the named ones.
  groups = naming.fill_in(rest.groups, is_named, 0)
  prove 0 <= rest.groups[0] < rest.group_count
  prove every group in groups { 0 <= group < rest.group_count }
  prove every at in positions { chances.tickets[at] == chances.whole }
  Plan { data, chances, groups, group_count: rest.group_count, named: positions }
}

// Returns the plan for points of which none is named.
fn plan_by_chance(data: Points, clusters: Int, limit: Int, edit rng: random.Rng) -> Plan
    fails Problem {
  require clusters >= 1, limit >= 1
  claim never panics except [importance.importances_are_wrong]
  claim succeeds or (data.size() > limit and fails :overflow)
  claim if succeeds {
    identical(result.data, data)
      and result.size() == min(limit, data.size())
      and result.named.is_empty()
  }

  claim if data.size() <= limit {
    succeeds and every held in result.chances.tickets { held == result.chances.whole }
  }

  claim if succeeds {
    result.group_count <= max(2, clusters) and 2 * result.group_count < max(3, limit)
  }

  if data.size() <= limit {
    chances = Chances.certain(data.size())
    return Plan { data, chances, groups: List.filled(data.size(), 0), group_count: 1, named: [] }
  }

  // One center alone may land among the remote points, which would then seem to matter least.
  wanted = max(2, clusters)

  // Half of the places are shared equally among the groups. With too many groups for each to be
  // sure of one, a distant group would be as easy to lose as any other.
  center_count = min(wanted, max(1, (limit - 1) / 2))

  // Only the costs' proportions matter, so any units will do in which they don't round to 0.
  magnified = data.magnified()
  points = magnified else data
  clustering = rough.cluster(points, center_count, edit rng)
  chances = Chances.in_proportion(importance.scores(points, clustering), limit)
  Plan {
    data,
    chances,
    group_count: clustering.centers.size,
    groups: take clustering.groups,
    named: [],
  }
}

// Returns the plan that a generator in this state leads to. It's for claims, which can't edit one.
pub fn plan_for(data: Points, clusters: Int, limit: Int, rng: random.Rng, named: [Int] = []) -> Plan
    fails Problem {
  var own_rng = copy rng
  Plan(data, clusters, limit, edit own_rng, named)
}

// How many points a draw keeps.
pub fn Plan.size(self) -> Size { @chances.count }

// Returns the chance that a draw keeps the point at this position.
pub fn Plan.chance(self, at: Int) -> F64 {
  require 0 <= at < @data.size()
  claim never panics
  claim 0.0 < result <= 1.0

  @chances.of(at)
}

// Draws a stand-in. Each point that's kept has its weight divided by its chance.
pub fn Plan.draw(self, edit rng: random.Rng) -> StandIn fails Problem {
  claim never panics
  claim succeeds or fails :overflow
  claim succeeds or any at, weight in @data.weights { not (weight / @chance(at)).is_finite() }
  claim if succeeds {
    result.points.size() == @size() and result.is_drawn_from(@data) and result.follows(self)
  }

  claim if succeeds {
    result.named == @named and every at in @named { result.has_named(at, @data.weights[at]) }
  }

  positions = lottery.draw(@chances, @groups, @group_count, edit rng)
  weights = positions.map(at => @data.weights[at] / @chance(at))
  if weights.any(weight => not weight.is_finite()) { fail :overflow }
  prove every weight in weights { weight > 0.0 }
  prove every at in @named { @chance(at) == 1.0 and positions.has(at) }
  prove every at in @named { identical(@chance(at), 1.0) }
  prove every weight in @data.weights { identical(weight, weight / 1.0) }

  prove every i, at in positions {
    if @named.has(at) { identical(weights[i], @data.weights[at]) }
  }

  StandIn {
    points: @data.subset(positions, weights),
    positions,
    named: @named,
    data_size: @data.size(),
  }
}

// Returns a stand-in that has all of the plan's data.
pub fn whole(plan: Plan) -> StandIn {
  claim identical(result.points, plan.data) and result.is_drawn_from(plan.data)
  claim every at in 0..plan.data.size() { result.positions[at] == at and result.positions.has(at) }

  size = plan.data.size()
  positions = List.filled_by(size, at => at)
  prove every at in plan.named { positions[at] == at and positions.has(at) }
  StandIn { points: plan.data, positions, named: plan.named, data_size: size }
}

// Returns a stand-in for the parts' data, laid end to end, that has all of the parts' points.
pub fn join(parts: [StandIn]) -> StandIn fails Problem {
  claim never panics
  claim succeeds == can_be_merged(parts)
  claim if succeeds { result.is_all_of(parts) and result.is_merged_from(parts) }
  claim if succeeds {
    result.points.size() == parts.sum(part => part.points.size())
  }

  claim if succeeds {
    result.has_all_named_in(parts) and result.named.size == parts.sum(part => part.named.size)
  }

  first = parts.first() else fail :nothing_to_merge
  var points = Points(first.points.dimensions), data_size: Size = 0
  var positions = List<Int>(), named = List<Int>()
  for index, part in parts {
    invariant data_size == chunk_start(parts, index) and positions.size == points.size()
    invariant named.size == parts[..index].sum(part => part.named.size)
    invariant are_ascending(positions) and every at in positions { 0 <= at < data_size }
    invariant are_ascending(named) and every at in named { positions.has(at) }

    // The parts so far have lost no name, and no point or its weight.
    invariant every earlier in 0..index {
      every at in parts[earlier].named { named.has(chunk_start(parts, earlier) + at) }
    }

    invariant every earlier in 0..index {
      every i, at in parts[earlier].positions {
        any j, position in positions {
          position == chunk_start(parts, earlier) + at
            and identical(points.weights[j], parts[earlier].points.weights[i])
        }
      }
    }

    // And each point so far comes from one of them.
    invariant every j, position in positions {
      any earlier in 0..index {
        parts[earlier].has_point(position - chunk_start(parts, earlier), points.point(j))
      }
    }

    spec positions_before = positions
    spec named_before = named
    points.extend(part.points)
    if part.data_size > Size.largest() - data_size { fail :too_much_data }
    for at in part.positions { positions.push(data_size + at) }
    for at in part.named { named.push(data_size + at) }
    prove positions == positions_before + part.positions.map(at => data_size + at)
    prove named == named_before + part.named.map(at => data_size + at)
    prove every i, at in part.positions {
      positions[positions_before.size + i] == data_size + at
        and identical(points.weights[positions_before.size + i], part.points.weights[i])
        and identical(points.point(positions_before.size + i), part.points.point(i))
    }

    data_size += part.data_size
  }

  StandIn { points, positions, named, data_size }
}

// Returns where the named points are among the stand-in's own points.
pub fn named_indexes(stand_in: StandIn) -> List<Int> {
  claim result.size == stand_in.named.size and are_ascending(result)
  claim count_different(result) == result.size
  claim every n, i in result {
    0 <= i < stand_in.positions.size and stand_in.positions[i] == stand_in.named[n]
  }

  stand_in.named.map(position => stand_in.positions.partition_point(at => at < position))
}

// Given a stand-in for `larger`'s points that has kept the named ones, returns it as one for
// `larger`'s data.
pub fn trace_back(take smaller: StandIn, larger: StandIn) -> StandIn {
  require smaller.data_size == larger.points.size()
  proved require every j, at in larger.positions {
    if larger.named.has(at) { smaller.positions.has(j) }
  }

  positions = smaller.positions.map(at => larger.positions[at])
  StandIn {
    points: take smaller.points,
    positions,
    named: larger.named,
    data_size: larger.data_size,
  }
}

// Fails unless the data has each of the stand-in's points at the position that it gives.
pub fn check_kept_points(stand_in: StandIn, data: Points) fails Problem {
  require stand_in.data_size == data.size()
  claim if stand_in.points.dimensions != data.dimensions {
    fails :wrong_dimensions(_)
  } else {
    succeeds or fails :wrong_point(_)
  }

  claim if succeeds {
    every i, at in stand_in.positions { stand_in.points.point(i) == data.point(at) }
  }

  claim if fails :wrong_point(at) {
    stand_in.differs_at(data, at)
      and every earlier in 0..at { not stand_in.differs_at(data, earlier) }
  }

  stand_in.points.check_dimensions(data.dimensions)

  // A stand-in can be as large as its data, so this is spread over the cores, as a cost is.
  count = stand_in.positions.size
  firsts = parallel.filled_by(count.ceil_div(block_size), block => {
    start = block * block_size
    stand_in.first_difference(data, start, min(start + block_size, count))
  })

  for block, first in firsts {
    invariant stand_in.agrees_between(data, 0, min(block * block_size, count))

    if first is some(i) { fail :wrong_point(stand_in.positions[i]) }
  }
}

// Returns the index of the first kept point in this range that the data doesn't have in its place.
fn StandIn.first_difference(self, data: Points, start: Int, end: Int) -> Int? {
  require @data_size == data.size(), 0 <= start <= end <= @positions.size
  claim if result is some(i) {
    start <= i < end and @points.point(i) != data.point(@positions[i])
  }

  claim @agrees_between(data, start, result else end)

  for i in start..end {
    if @points.point(i) != data.point(@positions[i]) { return i }
  }

  none
}

spec fn StandIn.agrees_between(self, data: Points, start: Int, end: Int) -> Bool {
  require @data_size == data.size(), 0 <= start <= end <= @positions.size

  every i in start..end { @points.point(i) == data.point(@positions[i]) }
}

// Whether the stand-in has every point whose chance is one, and each of its points has its own
// weight divided by its chance.
pub spec fn StandIn.follows(self, plan: Plan) -> Bool {
  @data_size == plan.data.size()
    and (every at in 0..@data_size {
      if plan.chance(at) == 1.0 { @positions.has(at) }
    })
    and every i, at in @positions {
      identical(@points.weights[i], plan.data.weights[at] / plan.chance(at))
    }
}

// The same, of a merge. The plan is for the points of `joined`, and counts its positions in those.
pub spec fn StandIn.follows_through(self, plan: Plan, joined: StandIn) -> Bool {
  joined.points.size() == plan.data.size() and every j, position in joined.positions {
    (plan.chance(j) < 1.0 or @positions.has(position)) and every i, at in @positions {
      if at == position {
        identical(@points.weights[i], joined.points.weights[j] / plan.chance(j))
      }
    }
  }
}

// The first of these positions at which the data has no point.
pub spec fn first_outside(named: [Int], data: Points) -> Int? {
  named.first_where(at => at < 0 or at >= data.size())
}

pub spec fn can_be_merged(parts: [StandIn]) -> Bool {
  parts.size >= 1
    and parts.sum(part => part.data_size) <= 1 << 56
    and every part in parts { part.points.dimensions == parts[0].points.dimensions }
}

// Whether the stand-in has all of the parts' points, in order, with their weights unchanged.
pub spec fn StandIn.is_all_of(self, parts: [StandIn]) -> Bool {
  identical(@points.coordinates, parts.flat_map(part => part.points.coordinates))
    and identical(@points.weights, parts.flat_map(part => part.points.weights))
}

// Whether the stand-in is for the parts' data laid end to end, and each of its points is the one
// that a part has at that position. No position appears twice, so no point is used twice.
pub spec fn StandIn.is_merged_from(self, parts: [StandIn]) -> Bool {
  @data_size == chunk_start(parts, parts.size)
    and (every part in parts { part.points.dimensions == @points.dimensions })
    and every i, at in @positions {
      any index, part in parts {
        part.has_point(at - chunk_start(parts, index), @points.point(i))
      }
    }
}

// Where a part's chunk begins, when the chunks are laid end to end.
spec fn chunk_start(parts: [StandIn], index: Int) -> Int {
  require 0 <= index <= parts.size

  parts[..index].sum(part => part.data_size)
}

spec fn StandIn.has_point(self, position: Int, point: [F64]) -> Bool {
  any i, at in @positions { at == position and identical(@points.point(i), point) }
}

// Whether the point at this position is named, and is kept with this weight.
pub spec fn StandIn.has_named(self, position: Int, weight: F64) -> Bool {
  @named.has(position)
    and any i, at in @positions { at == position and identical(@points.weights[i], weight) }
}

// Whether each of the parts' named points is named here too, with the weight that it had there.
pub spec fn StandIn.has_all_named_in(self, parts: [StandIn]) -> Bool {
  every index, part in parts {
    every i, at in part.positions {
      if part.named.has(at) {
        @has_named(chunk_start(parts, index) + at, part.points.weights[i])
      }
    }
  }
}

// Whether the parts were drawn from the chunks that this data is made of, in order.
pub spec fn are_drawn_from_chunks(parts: [StandIn], data: Points) -> Bool {
  data.size() == chunk_start(parts, parts.size) and every index, part in parts {
    part.points.dimensions == data.dimensions and every i, at in part.positions {
      0 <= chunk_start(parts, index) + at < data.size()
        and identical(part.points.point(i), data.point(chunk_start(parts, index) + at))
    }
  }
}

spec fn are_ascending(positions: [Int]) -> Bool {
  every later in 0..positions.size {
    every earlier in 0..later { positions[earlier] < positions[later] }
  }
}

// Whether the stand-in kept a point from this position, and the data has another one there.
pub spec fn StandIn.differs_at(self, data: Points, position: Int) -> Bool {
  require @data_size == data.size()

  any i, at in @positions { at == position and @points.point(i) != data.point(at) }
}

// Whether each of the stand-in's points is the data's point at the position that it gives.
pub spec fn StandIn.is_drawn_from(self, data: Points) -> Bool {
  @data_size == data.size()
    and @points.dimensions == data.dimensions
    and every i, at in @positions { identical(@points.point(i), data.point(at)) }
}
