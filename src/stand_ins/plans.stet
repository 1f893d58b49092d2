// Works out each point's chance of being kept, and draws stand-ins by those chances.

part of stand_ins

// Each point's chance of being kept. It borrows the points, and can be drawn from many times.
pub type Plan { data: read Points, lottery: Lottery, named: List<Int> }
  claim @lottery.groups.size == @data.size()
  claim are_ascending(@named)
  claim every at in @named {
    0 <= at < @data.size() and @lottery.chances.tickets[at] == @lottery.chances.whole
  }

// Works out the chances for a stand-in of at most `limit` points, to be tried with up to `clusters`
// centers. The points at the `named` positions get a chance of one.
pub fn Plan.new(
  data: Points,
  clusters: Int,
  limit: Int,
  edit rng: random.Rng,
  named: [Int] = [],
) -> Plan fails Problem {
  claim never panics except [importance.importances_are_wrong]
  claim if succeeds {
    identical(result.data, data) and result.size() == min(limit, data.size())
  }

  claim if clusters < 1 {
    fails :no_clusters
  } else if limit < 1 {
    fails :no_room
  } else if first_outside(named, data) is some(first) {
    fails :bad_position(at) and at == first
  } else if count_different(named) >= limit and data.size() > limit {
    fails :too_many_named(count) and count == count_different(named)
  } else {
    succeeds or fails :overflow
  }

  claim if succeeds {
    (every at in named { result.chance(at) == 1.0 and result.named.has(at) })
      and every at in result.named { named.has(at) }
  }

  claim if clusters >= 1 and limit >= max(1, data.size()) and first_outside(named, data) is none {
    succeeds and every at in 0..data.size() { result.chance(at) == 1.0 }
  }

  claim if succeeds {
    group_count = result.lottery.group_count
    group_count <= max(2, clusters) and 2 * group_count < max(3, limit)
  }

  if clusters < 1 { fail :no_clusters }
  if limit < 1 { fail :no_room }
  names = Names(named, data)
  if data.size() <= limit {
    return Plan { data, lottery: Lottery.certain(data.size()), named: names.into_positions() }
  }

  // With no place left for the other points, nothing would make up for their cost.
  places = limit - names.positions.size
  if places < 1 { fail :too_many_named(names.positions.size) }

  // The others are planned as if they were all of the data. Heavy or remote named points would
  // otherwise draw the rough centers away from the distant groups that need them.
  others = names.others(data)
  lottery = names.put_back(lottery_for(others else data, clusters, places, edit rng))
  Plan { data, lottery, named: names.into_positions() }
}

// Shares `limit` places among more points than that, by how much each could matter to a cost.
fn lottery_for(data: Points, clusters: Int, limit: Int, edit rng: random.Rng) -> Lottery
    fails Problem {
  require clusters >= 1, 1 <= limit < data.size()
  claim never panics except [importance.importances_are_wrong]
  claim succeeds or fails :overflow
  claim if succeeds {
    result.groups.size == data.size() and result.chances.count == limit
  }

  claim if succeeds {
    result.group_count <= max(2, clusters) and 2 * result.group_count < max(3, limit)
  }

  // One center alone may land among the remote points, which would then seem to matter least.
  wanted = max(2, clusters)

  // Half of the places are shared equally among the groups. With too many groups for each to be
  // sure of one, a distant group would be as easy to lose as any other.
  center_count = min(wanted, max(1, (limit - 1) / 2))

  // Only the costs' proportions matter, so any units will do in which they don't round to 0.
  magnified = data.magnified()
  points = magnified else data
  clustering = rough.cluster(points, center_count, edit rng)
  chances = Chances.in_proportion(importance.scores(points, clustering), limit)
  Lottery(chances, take clustering.groups, clustering.centers.size)
}

// Returns the plan that a generator in this state leads to. It's for claims, which can't edit one.
pub fn plan_for(data: Points, clusters: Int, limit: Int, rng: random.Rng, named: [Int] = []) -> Plan
    fails Problem {
  var own_rng = copy rng
  Plan(data, clusters, limit, edit own_rng, named)
}

// How many points a draw keeps.
pub fn Plan.size(self) -> Size { @lottery.chances.count }

// Returns the chance that a draw keeps the point at this position.
pub fn Plan.chance(self, at: Int) -> F64 {
  require 0 <= at < @data.size()
  claim never panics
  claim 0.0 < result <= 1.0

  @lottery.chances.of(at)
}

// Draws a stand-in. Each point that's kept has its weight divided by its chance.
pub fn Plan.draw(self, edit rng: random.Rng) -> StandIn fails Problem {
  claim never panics
  claim succeeds or fails :overflow
  claim succeeds or any at, weight in @data.weights { not (weight / @chance(at)).is_finite() }
  claim if succeeds {
    result.points.size() == @size() and result.is_drawn_from(@data) and result.follows(self)
  }

  claim if succeeds {
    result.named == @named and every at in @named { result.has_named(at, @data.weights[at]) }
  }

  positions = @lottery.draw(edit rng)
  weights = positions.map(at => @data.weights[at] / @chance(at))
  if weights.any(weight => not weight.is_finite()) { fail :overflow }
  prove every weight in weights { weight > 0.0 }

  // A named point keeps its own weight, though that's divided by its chance like any other. The
  // prover has to be shown that the chance is one, and that dividing by one changes no bit.
  prove every at in @named { @chance(at) == 1.0 and positions.has(at) }
  prove every at in @named { identical(@chance(at), 1.0) }
  prove every weight in @data.weights { identical(weight, weight / 1.0) }

  prove every i, at in positions {
    if @named.has(at) { identical(weights[i], @data.weights[at]) }
  }

  StandIn {
    points: @data.subset(positions, weights),
    positions,
    named: @named,
    data_size: @data.size(),
  }
}

// Returns a stand-in that has all of the plan's data, as a draw would if every chance were one.
pub fn whole(plan: Plan) -> StandIn {
  claim identical(result.points, plan.data) and result.is_drawn_from(plan.data)
  claim every at in 0..plan.data.size() { result.positions[at] == at and result.positions.has(at) }

  size = plan.data.size()
  positions = List.filled_by(size, at => at)
  prove every at in plan.named { positions[at] == at and positions.has(at) }
  StandIn { points: plan.data, positions, named: plan.named, data_size: size }
}

// Whether the stand-in has every point whose chance is one, and each of its points has its own
// weight divided by its chance.
pub spec fn StandIn.follows(self, plan: Plan) -> Bool {
  @data_size == plan.data.size()
    and (every at in 0..@data_size {
      if plan.chance(at) == 1.0 { @positions.has(at) }
    })
    and every i, at in @positions {
      identical(@points.weights[i], plan.data.weights[at] / plan.chance(at))
    }
}
