// Turns scores into each point's chance of being kept.

import ./importance { Score, max_total_score }
import ./marks { fill_in }

// A point's chance is its tickets divided by `whole`. Chances are exact fractions so that they add
// up to exactly `count`, which is how many points a draw keeps. `whole` is small enough that only a
// chance of one rounds to 1.0.
pub type Chances {
  pub readonly tickets: List<Int>,
  pub readonly whole: Int,
  pub readonly count: Size,
} where 1 <= whole <= max_total_score
  claim every held in @tickets { 1 <= held <= @whole }
  claim @tickets.sum() == @count * @whole

// Returns a chance of one for each of `count` points.
pub fn Chances.certain(count: Size) -> Chances {
  claim result.count == count and result.tickets.size == count
  claim every held in result.tickets { held == result.whole }

  Chances { tickets: List.filled(count, 1), whole: 1, count }
}

// Shares `count` places among the points, in proportion to their scores. A point that would get
// more than one place gets one, and the others share what it leaves.
pub fn Chances.in_proportion(scores: [Score], count: Size) -> Chances {
  require 1 <= count < scores.size
  proved require scores.sum() <= max_total_score
  claim never panics
  claim result.count == count and result.tickets.size == scores.size
  claim any factor: Int { are_capped_multiples(result, scores, factor) }

  // Sharing never costs a point anything: it's certain, or has at least its share of the places.
  claim every at, held in result.tickets {
    held == result.whole or held * scores.sum() >= count * scores[at] * result.whole
  }

  // `open` has the scores of the points that don't have a place of their own, and 0 for the rest.
  var open: List<Int> = scores.map(score => Int(score))
  var total = open.sum(), places: Int = count
  loop {
    invariant is_partly_shared(scores, count, open, total, places)
    decreases places

    places_before = places
    for at in 0..open.size {
      invariant is_partly_shared(scores, count, open, total, places)
      invariant places <= places_before
      invariant places < places_before or every i in 0..at { open[i] * places < total }

      if i128(open[at]) * places >= total {
        total -= open[at]
        places -= 1
        open[at] = 0
        proof some_score_is_left(open)
      }
    }

    // A point that's given a place raises the others' chances, so they have to be tried again.
    if places == places_before { break }
  }

  tickets = open.map(score => if score == 0 { total } else { score * places })
  proof tickets_add_up(open, total, places)
  chances = Chances { tickets, whole: total, count }
  prove are_capped_multiples(chances, scores, places)
  chances
}

// Given the chances of the points that aren't marked, adds a chance of one for each that is.
pub fn Chances.with_certain(self, is_certain: [Bool]) -> Chances {
  proved require @tickets.size == is_certain.count(mark => not mark) and @count <= @tickets.size
  claim result.count == @count + is_certain.count(mark => mark)
    and result.tickets.size == is_certain.size
  claim every at, mark in is_certain {
    if mark { result.tickets[at] == result.whole }
  }

  Chances {
    tickets: fill_in(@tickets, is_certain, @whole),
    whole: @whole,
    count: @count + is_certain.count(mark => mark),
  }
}

pub fn Chances.of(self, at: Int) -> F64 {
  require 0 <= at < @tickets.size
  claim 0.0 < result <= 1.0
  claim (result == 1.0) == (@tickets[at] == @whole)

  if @tickets[at] == @whole { 1.0 } else { F64(@tickets[at]) / F64(@whole) }
}

spec fn are_capped_multiples(chances: Chances, scores: [Score], factor: Int) -> Bool {
  chances.tickets.size == scores.size
    and every at, score in scores { chances.tickets[at] == min(chances.whole, score * factor) }
}

spec fn is_partly_shared(
  scores: [Score],
  count: Int,
  open: [Int],
  total: Int,
  places: Int,
) -> Bool {
  open.size == scores.size
    and total == open.sum()
    and 1 <= total <= scores.sum()
    and places >= 1
    and places * scores.sum() >= count * total
    and places + open.count(score => score == 0) == count
    and every at, score in scores {
      open[at] == score or (open[at] == 0 and score * places >= total)
    }
}

proof fn some_score_is_left(open: [Int]) {
  require every score in open { score >= 0 }
  claim open.sum() + open.count(score => score == 0) >= open.size
}

proof fn tickets_add_up(open: [Int], total: Int, places: Int) {
  claim open.map(score => if score == 0 { total } else { score * places }).sum()
    == open.count(score => score == 0) * total + open.sum() * places
}
