// Lists that mark some positions, with a Bool for each.

// Returns the positions that are marked, in ascending order.
pub fn positions_of(marks: [Bool]) -> List<Int> {
  claim result.size == marks.count(mark => mark)
  claim every at in result { 0 <= at < marks.size and marks[at] }
  claim every i in 1..result.size { result[i - 1] < result[i] }
  claim every at, mark in marks {
    if mark { result.has(at) }
  }

  var positions = List<Int>()
  for at, mark in marks {
    if mark { positions.push(at) }
  }

  positions
}

// Given an item for each position that isn't marked, returns one for every position.
pub fn fill_in(items: [Int], marks: [Bool], for_marked: Int) -> List<Int> {
  proved require items.size == marks.count(mark => not mark)
  claim result.size == marks.size
  claim result.sum() == items.sum() + for_marked * marks.count(mark => mark)
  claim every at, item in result {
    if marks[at] { item == for_marked } else { items.has(item) }
  }

  var filled = List<Int>(), next = 0
  for at, mark in marks {
    invariant filled.size == at and next == marks[..at].count(mark => not mark)
    invariant filled.sum() == items[..next].sum() + for_marked * marks[..at].count(mark => mark)

    if mark {
      filled.push(for_marked)
    } else {
      filled.push(items[next])
      next += 1
    }
  }

  filled
}
