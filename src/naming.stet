// Sets the named points apart from those that are drawn by chance, and puts them back among them.

import ./problem { Problem }

// Returns whether each of `size` positions is named.
pub fn marks(named: [Int], size: Size) -> List<Bool> fails Problem {
  claim if named.first_where(at => at < 0 or at >= size) is some(first) {
    fails :bad_position(at) and at == first
  } else {
    succeeds
  }

  claim if succeeds {
    result.size == size
      and result.count(mark => mark) == count_different(named)
      and every at, mark in result { mark == named.has(at) }
  }

  var is_named = List.filled(size, false)
  for done, at in named {
    invariant is_named.size == size and every i, mark in is_named { mark == named[..done].has(i) }

    if not (0 <= at < size) { fail :bad_position(at) }
    is_named[at] = true
  }

  is_named
}

// Given an item for each point that isn't named, returns one for every point.
pub fn fill_in(items: [Int], is_named: [Bool], for_named: Int) -> List<Int> {
  proved require items.size == is_named.count(mark => not mark)
  claim result.size == is_named.size
  claim result.sum() == items.sum() + for_named * is_named.count(mark => mark)
  claim every at, item in result {
    if is_named[at] { item == for_named } else { items.has(item) }
  }

  var filled = List<Int>(), next = 0
  for at, mark in is_named {
    invariant filled.size == at and next == is_named[..at].count(mark => not mark)
    invariant filled.sum() == items[..next].sum() + for_named * is_named[..at].count(mark => mark)

    if mark {
      filled.push(for_named)
    } else {
      filled.push(items[next])
      next += 1
    }
  }

  filled
}

// How many positions these are, if one that's given twice counts once.
pub spec fn count_different(named: [Int]) -> Int {
  last = named.last() else return 0
  earlier = named[..named.size - 1]
  count_different(earlier) + Int(not earlier.has(last))
}
