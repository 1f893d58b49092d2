// Sets the named points apart from those that are drawn by chance, and puts them back among them.

import ./lottery { Lottery }
import ./marks { positions_of }
import ./points { Points }
import ./problem { Problem }

// Which of the data's points are named.
pub type Names {
  pub readonly positions: List<Int>,
  // A mark for each point. It's empty if none is named, so that such a call pays nothing.
  is_named: List<Bool>,
  pub readonly data_size: Size,
}
  claim every i in 1..@positions.size { @positions[i - 1] < @positions[i] }
  claim every at in @positions {
    0 <= at < @data_size and at < @is_named.size and @is_named[at]
  }
  claim @positions.size == @is_named.count(mark => mark)
  claim @positions.is_empty() or @is_named.size == @data_size

// The caller's positions may be in any order, and may repeat.
pub inline fn Names.new(named: [Int], data: Points) -> Names fails Problem {
  claim if first_outside(named, data) is some(first) {
    fails :bad_position(at) and at == first
  } else {
    succeeds
  }

  claim if succeeds {
    result.data_size == data.size()
      and result.positions.size == count_different(named)
      and (every at in named { result.positions.has(at) })
      and every at in result.positions { named.has(at) }
  }

  if named.is_empty() {
    return Names { positions: [], is_named: [], data_size: data.size() }
  }

  is_named = mark_named(named, data.size())
  positions = positions_of(is_named)
  Names { positions, is_named, data_size: data.size() }
}

// Returns a copy of the points that aren't named, or none if that's all of the data.
pub inline fn Names.others(self, data: Points) -> Points? {
  proved require data.size() == @data_size
  claim if result is some(others) {
    others.size() == @data_size - @positions.size
  } else {
    @positions.is_empty()
  }

  if @positions.is_empty() { return none }
  positions = positions_of(@is_named.map(mark => not mark))
  data.subset(positions, positions.map(at => data.weights[at]))
}

// Given the lottery for the others, returns one for all the data, where named points are certain.
pub inline fn Names.put_back(self, take others: Lottery) -> Lottery {
  proved require others.groups.size == @data_size - @positions.size
  proved require 1 <= others.chances.count <= others.groups.size
  claim result.groups.size == @data_size and result.group_count == old others.group_count
  claim result.chances.count == old others.chances.count + @positions.size
  claim every at in @positions { result.chances.tickets[at] == result.chances.whole }

  if @positions.is_empty() { others } else { others.with_certain(@is_named) }
}

// Hands the positions over without copying them, since there may be millions.
pub fn Names.into_positions(take self) -> List<Int> { take @positions }

// Returns whether each of `size` positions is named.
fn mark_named(named: [Int], size: Size) -> List<Bool> fails Problem {
  claim if named.first_where(at => at < 0 or at >= size) is some(first) {
    fails :bad_position(at) and at == first
  } else {
    succeeds
  }

  claim if succeeds {
    result.size == size
      and result.count(mark => mark) == count_different(named)
      and every at, mark in result { mark == named.has(at) }
  }

  var is_named = List.filled(size, false)
  for done, at in named {
    invariant is_named.size == size and every i, mark in is_named { mark == named[..done].has(i) }

    if not (0 <= at < size) { fail :bad_position(at) }
    is_named[at] = true
  }

  is_named
}

// How many positions these are, if one that's given twice counts once.
pub spec fn count_different(named: [Int]) -> Int {
  last = named.last() else return 0
  earlier = named[..named.size - 1]
  count_different(earlier) + Int(not earlier.has(last))
}

// The first of these positions at which the data has no point.
pub spec fn first_outside(named: [Int], data: Points) -> Int? {
  named.first_where(at => at < 0 or at >= data.size())
}
