// What a stand-in is. Its parts draw one from a plan, merge several, and check one against data.
// They're parts and not modules, since only this module can build a StandIn or give it a method.

part stand_ins/comparing, stand_ins/merging, stand_ins/plans

import parallel
import random
import ./blocks { check_block_size }
import ./chances { Chances }
import ./importance
import ./lottery { Lottery }
import ./naming { Names, count_different, first_outside }
import ./points { Points }
import ./problem { Problem }
import ./rough

// Some of the data's points, in their original order, weighted to make up for the rest.
pub type StandIn {
  pub readonly points: Points,
  // Where each of the points is in the data, to look up a label or a row by.
  pub readonly positions: List<Int>,
  // The positions that were named, in ascending order. A merge keeps those points too.
  pub readonly named: List<Int>,
  // How many points the data has.
  pub readonly data_size: Size,
}
  claim @positions.size == @points.size()
  claim every at in @positions { 0 <= at < @data_size }
  claim are_ascending(@positions)
  claim are_ascending(@named) and every at in @named { @positions.has(at) }

// Whether each of the stand-in's points is the data's point at the position that it gives.
pub spec fn StandIn.is_drawn_from(self, data: Points) -> Bool {
  @data_size == data.size()
    and @points.dimensions == data.dimensions
    and every i, at in @positions { identical(@points.point(i), data.point(at)) }
}

// Whether the point at this position is named, and is kept with this weight.
pub spec fn StandIn.has_named(self, position: Int, weight: F64) -> Bool {
  @named.has(position)
    and any i, at in @positions { at == position and identical(@points.weights[i], weight) }
}

spec fn are_ascending(positions: [Int]) -> Bool {
  every later in 0..positions.size {
    every earlier in 0..later { positions[earlier] < positions[later] }
  }
}
