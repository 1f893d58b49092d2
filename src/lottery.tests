import ./importance { Score }

fn tickets_after(outcome: Outcome, at: Int, whole: Int) -> Int {
  if outcome.kept == at { return whole }
  if outcome.waiting.at == at { outcome.waiting.tickets } else { 0 }
}

test "over all its rolls, a meeting leaves each point's tickets the same on average" {
  whole = 7
  a = Entrant { at: 1, tickets: each(0..7) }
  b = Entrant { at: 2, tickets: each(1..7) }

  // Every die that's rolled has up to 7 sides, and each such number divides this one.
  rolls = 420
  outcomes = List.filled_by(rolls, i => meet(a, b, whole, sides => i % sides))
  for entrant in [a, b] {
    total = outcomes.sum(outcome => tickets_after(outcome, entrant.at, whole))
    expect total == rolls * entrant.tickets
  }
}

test "each point is kept as often as its chance says" {
  chances = Chances.in_proportion([1, 9, 4, 50, 2, 7, 3, 6, 8], 4)
  lottery = Lottery(chances, [0, 1, 2, 0, 1, 0, 0, 1, 3], 4)
  var rng = random.new(7), counts = List.filled(9, 0)
  runs = 20_000
  for _ in 0..runs {
    for at in lottery.draw(edit rng) { counts[at] += 1 }
  }

  for at, count in counts {
    expected = chances.of(at) * F64(runs)
    expect (F64(count) - expected).abs() <= 4.0 * (expected * (1.0 - chances.of(at))).sqrt()
  }
}

// Meetings could give each point its chance, and still keep or drop several points together.
test "no set of points is lost more often than if each point were drawn by itself" {
  chances = Chances.in_proportion([1, 9, 4, 5, 2, 7, 3, 6], each(1, 3, 4))
  groups = each([0, 0, 0, 0, 0, 0, 0, 0], [0, 1, 2, 0, 1, 0, 0, 3])
  lottery = Lottery(chances, groups, 4)

  // A set of points is a number with a bit for each.
  var rng = random.new(9), times_drawn = List.filled(256, 0)
  runs = 10_000
  for _ in 0..runs { times_drawn[lottery.draw(edit rng).sum(at => 1 << at)] += 1 }

  for set in 1..256 {
    var risk = 1.0, lost = 0
    for at in 0..8 {
      if (set & (1 << at)) != 0 { risk *= 1.0 - chances.of(at) }
    }

    for drawn, times in times_drawn {
      if (drawn & set) == 0 { lost += times }
    }

    allowed = risk * F64(runs)
    expect F64(lost) <= allowed + 4.0 * (allowed * (1.0 - risk)).sqrt()
  }
}

test "each group keeps the sum of its chances, rounded up or down" (sizes: List<u8>, seed: u32) {
  var rng = random.new(seed)
  scores: List<Score> = (sizes + [0, 9]).map(size => Score(Int(size) + 1))
  chances = Chances.in_proportion(scores, rng.between(1, scores.size - 1))
  groups = scores.map(_ => rng.below(3))
  kept = Lottery(chances, groups, 3).draw(edit rng)
  for group in 0..3 {
    var due = 0
    for at, tickets in chances.tickets {
      if groups[at] == group { due += tickets }
    }

    found = kept.count(at => groups[at] == group)
    expect due / chances.whole <= found <= due.ceil_div(chances.whole)
  }
}

// Keeping every second point would meet the chances too, and lose half of such data.
test "a pattern that repeats in the data doesn't repeat in the draw" {
  var rng = random.new(8)
  chances = Chances.in_proportion(List<Score>.filled(1000, 1), 500)
  evens = Lottery(chances, List.filled(1000, 0), 1).draw(edit rng).count(at => at % 2 == 0)
  expect 200 < evens < 300
}
