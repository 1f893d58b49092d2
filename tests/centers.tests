// Finding, improving and labeling, as a user calls them. Each also has its own tests in src/.

import coreset { Found, Points, cost, find, improve, label, summarize }
import random
import ../src/samples { add_any_rows, scattered }
import ./helpers { crowd_and_outposts }

test "finding makes 10 tries unless it's given another number" {
  var rng = random.new(16)
  data = scattered(50, 2, edit rng)
  var ten = copy rng, nine = copy rng
  expect find(data, 5, edit rng) == find(data, 5, edit ten, tries: 10)
  _ = find(data, 5, edit nine, tries: 9)

  next = rng.next()
  expect ten.next() == next and nine.next() != next
}

test "finding the points' own places gives -0 as 0, and doesn't use the generator" (seed: u32) {
  var rng = random.new(seed), unused = random.new(seed)
  found = find(Points(1, [7.0, -0.0, 7.0]), 3, edit rng)
  expect found == Found { centers: [[0.0], [7.0]], cost: 0.0 }
  expect 1.0 / found.centers[0][0] == F64.infinity()
  expect rng.next() == unused.next()
}

test "centers found in a stand-in, and improved on the data, label the distant groups" {
  var rng = random.new(each(0..3))
  data = crowd_and_outposts(2000, edit rng)
  found = find(summarize(data, 3, 100, edit rng).points, 3, edit rng)
  improved = improve(data, found.centers, 5)
  expect improved.cost < cost(data, found.centers)
  expect label(data, improved.centers).counts.sorted() == [5, 5, 2000]
}

test "any numbers at all are labeled and improved on, or are refused and are huge or tiny" (
  rows: List<(F64, F64)>,
  places: List<F64>,
) {
  var data = Points(1)
  add_any_rows(edit data, rows)
  starts = places.filter(x => x.is_finite()) + [1.0]
  centers: List<List<F64>> = starts.map(x => [x])
  (labeling, improved) = (label(data, centers), improve(data, centers, 1)) catch problem {
    numbers = data.coordinates + data.weights + starts
    is_huge = numbers.any(x => x.abs() > 1e100)
    expect (problem is :overflow and is_huge)
      or (problem is :underflow and (is_huge or numbers.any(x => 0.0 < x.abs() < 1e-50)))
    return
  }

  // A center that moves ends up among its own points.
  for index, center in improved.centers {
    if center == centers[index] { continue }
    own = List.filled_by(data.size(), at => at).filter(at => labeling.labels[at] == index)
    expect own.any(at => data.point(at) <= center) and own.any(at => data.point(at) >= center)
  }
}
