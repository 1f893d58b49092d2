import ./importance { full_score }
import ./samples { is_close }

fn listed(chances: Chances) -> List<F64> {
  List.filled_by(chances.tickets.size, i => chances.of(i))
}

test "chances are in proportion to scores" {
  expect listed(Chances.in_proportion([1, 2, 2, 3], 2)) == [0.25, 0.5, 0.5, 0.75]
}

test "a chance stops at one, and what's left over can take another to one" {
  expect listed(Chances.in_proportion([1, 1, 2], 2)) == [0.5, 0.5, 1.0]
  expect listed(Chances.in_proportion([1, 10, 3, 100], 3)) == [0.25, 1.0, 0.75, 1.0]
}

test "a chance just short of one doesn't read as one" {
  chances = Chances.in_proportion([full_score, 1], 1)
  expect chances.of(0) < 1.0 and chances.of(1) > 0.0
}

// Searches for the factor at which the capped chances add up to `count`.
fn plain_chances(scores: [Score], count: Int) -> List<F64> {
  var low = 0.0, high = 1.0
  for _ in 0..120 {
    factor = (low + high) / 2.0
    var sum = 0.0
    for score in scores { sum += min(1.0, factor * F64(score)) }
    if sum < F64(count) { low = factor } else { high = factor }
  }

  scores.map(score => min(1.0, high * F64(score)))
}

test "it agrees with a search for the right factor" (roots: List<u8>, pick: u8) {
  scores: List<Score> = (roots + [0, 9]).map(root => Score(Int(root).pow(2) + 1))
  count = 1 + Int(pick) % (scores.size - 1)
  expected = plain_chances(scores, count)
  for at, found in listed(Chances.in_proportion(scores, count)) {
    expect is_close(found, expected[at], 1e-7)
  }
}
