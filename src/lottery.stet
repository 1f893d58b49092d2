// Draws an exact number of different points, each with its own chance, by pivotal sampling (Deville
// and Tillé, 1998). Independent draws would only meet the size limit on average.
//
// Points meet two at a time and pool their tickets. One of them takes all it can, and the other is
// left with the rest. A point that collects a whole chance is kept, and one with nothing is out.
// The odds are such that a meeting leaves each point's tickets the same on average.

import random
import ./chances { Chances }
import ./marks { fill_in, positions_of }

// Each point's chance, and the group that it meets first. The sizes match by a `where`, and not by
// a claim, since that's what keeps a bounds check out of `draw`'s loop.
pub type Lottery {
  pub readonly chances: Chances,
  pub readonly groups: List<Int>,
  pub readonly group_count: Size,
} where groups.size == chances.tickets.size
  claim every group in @groups { 0 <= group < @group_count }

// A point that's neither kept nor out. With no tickets, it stands for nobody.
data Entrant { at: Int = 0, tickets: Int = 0 }

data Outcome { kept: Int?, waiting: Entrant }

pub fn Lottery.new(take chances: Chances, take groups: List<Int>, group_count: Size) -> Lottery {
  require groups.size == chances.tickets.size
  proved require every group in groups { 0 <= group < group_count }

  Lottery { chances, groups, group_count }
}

// Returns the lottery that keeps all of `count` points.
pub fn Lottery.certain(count: Size) -> Lottery {
  claim result.chances.count == count and result.groups.size == count and result.group_count == 1
  claim every held in result.chances.tickets { held == result.chances.whole }

  Lottery { chances: Chances.certain(count), groups: List.filled(count, 0), group_count: 1 }
}

// Given the lottery of the points that aren't marked, adds each one that is, with a chance of one.
pub fn Lottery.with_certain(self, is_certain: [Bool]) -> Lottery {
  proved require @groups.size == is_certain.count(mark => not mark)
  proved require 1 <= @chances.count <= @groups.size
  claim result.groups.size == is_certain.size and result.group_count == @group_count
  claim result.chances.count == @chances.count + is_certain.count(mark => mark)
  claim every at, mark in is_certain {
    if mark { result.chances.tickets[at] == result.chances.whole }
  }

  // A certain point meets no other, so any group will do for it.
  groups = fill_in(@groups, is_certain, 0)
  prove 0 <= @groups[0] < @group_count
  Lottery { chances: @chances.with_certain(is_certain), groups, group_count: @group_count }
}

// Returns the positions of the points that are kept, in ascending order. Points meet within their
// groups first, so each group keeps the sum of its chances, rounded up or down.
pub fn Lottery.draw(self, edit rng: random.Rng) -> List<Int> {
  claim never panics
  claim result.size == @chances.count
  claim every at in result { 0 <= at < @chances.tickets.size }
  claim every i in 1..result.size { result[i - 1] < result[i] }
  claim every at, tickets in @chances.tickets {
    if tickets == @chances.whole { result.has(at) }
  }

  whole = @chances.whole
  var is_kept = List.filled(@groups.size, false), waiting = List.filled(@group_count, Entrant {})
  for at, tickets in @chances.tickets {
    invariant is_kept.size == @groups.size and waiting.size == @group_count
    invariant is_kept.count(kept => kept) * whole + waiting.sum(entrant => entrant.tickets)
      == @chances.tickets[..at].sum()
    invariant every i in at..is_kept.size { not is_kept[i] }
    invariant every i in 0..at { is_kept[i] or @chances.tickets[i] < whole }
    invariant every group, entrant in waiting {
      is_undecided(entrant, is_kept, whole)
        and (entrant.tickets == 0 or (entrant.at < at and @groups[entrant.at] == group))
    }

    if tickets == whole {
      is_kept[at] = true
      continue
    }

    outcome = meet(waiting[@groups[at]], Entrant { at, tickets }, whole, n => rng.below(n))
    if outcome.kept is some(kept) { is_kept[kept] = true }
    waiting[@groups[at]] = outcome.waiting
  }

  // The points that are left, at most one from each group, now meet each other.
  var last = Entrant {}
  for group, entrant in waiting {
    invariant is_kept.size == @groups.size
    invariant is_kept.count(kept => kept) * whole
        + last.tickets
        + waiting[group..].sum(entrant => entrant.tickets)
      == @chances.count * whole
    invariant every i, tickets in @chances.tickets { is_kept[i] or tickets < whole }
    invariant is_undecided(last, is_kept, whole) and (last.tickets == 0 or @groups[last.at] < group)
    invariant every later in group..waiting.size { is_undecided(waiting[later], is_kept, whole) }

    if entrant.tickets == 0 { continue }
    outcome = meet(last, entrant, whole, n => rng.below(n))
    if outcome.kept is some(kept) { is_kept[kept] = true }
    last = outcome.waiting
  }

  positions_of(is_kept)
}

// `roll(n)` returns a random number below n.
fn meet(a: Entrant, b: Entrant, whole: Int, roll: fn(Int) -> Int) -> Outcome {
  pool = a.tickets + b.tickets
  if pool < whole {
    winner = if roll(pool) < a.tickets { a } else { b }
    return Outcome { kept: none, waiting: Entrant { at: winner.at, tickets: pool } }
  }

  (winner, loser) = if roll(2 * whole - pool) < whole - b.tickets { (a, b) } else { (b, a) }
  Outcome { kept: winner.at, waiting: Entrant { at: loser.at, tickets: pool - whole } }
}

spec fn is_undecided(entrant: Entrant, is_kept: [Bool], whole: Int) -> Bool {
  entrant.tickets == 0
    or (0 < entrant.tickets < whole and 0 <= entrant.at < is_kept.size and not is_kept[entrant.at])
}
