// Sets the named points apart from those that are drawn by chance, and puts them back among them.

import ./problem { Problem }

// Returns whether each of `size` positions is named.
pub fn marks(named: [Int], size: Size) -> List<Bool> fails Problem {
  var is_named = List.filled(size, false)
  for at in named {
    if not (0 <= at < size) { fail :bad_position(at) }
    is_named[at] = true
  }

  is_named
}

// Given an item for each point that isn't named, returns one for every point.
pub fn fill_in(items: [Int], is_named: [Bool], for_named: Int) -> List<Int> {
  proved require items.size == is_named.count(mark => not mark)

  var filled = List<Int>(), next = 0
  for mark in is_named {
    if mark {
      filled.push(for_named)
    } else {
      filled.push(items[next])
      next += 1
    }
  }

  filled
}
