// How the refusals read.

import coreset { Points, Problem, cost, merge }
import random
import ./helpers { counting }

// Returns the text of the problem that this call fails with.
fn message_of<T: Owned>(call: fn() -> T fails Problem) -> Text {
  _ = call() catch problem { return "{problem}" }
  "it wasn't refused"
}

test "the refusals of points say what's wrong" {
  expect message_of(() => Points.weighted(1, [5.0], [0.0]))
    == "the weight of point 0 isn't positive and finite"
  expect message_of(() => Points(2, [5.0])) == "the coordinates end partway through a point"
}

test "the refusals of named points say what's wrong" {
  expect "{Problem.bad_position(-1)}" == "position -1 is named, but the data has no point there"
  expect "{Problem.too_many_named(3)}"
    == "the named points need 3 of the size limit's places, and leave none for others"
}

test "the refusal of an empty merge says what's wrong" {
  var rng = random.new(21)
  expect message_of(() => merge([], 2, 5, edit rng)) == "a merge needs at least one stand-in"
}

test "the refusal of a center with other dimensions says what's wrong" {
  expect message_of(() => cost(counting(3), [[0.0, 0.0]])) == "expected 1 dimensions, but found 2"
}

test "the refusal of the wrong data says which point differs" {
  expect "{Problem.wrong_point(2)}" == "point 2 of the data isn't the one that the stand-in kept"
}

test "the refusals of finding and improving say what's wrong" {
  expect "{Problem.no_tries}" == "the number of tries has to be at least 1"
  expect "{Problem.no_points}" == "there are no points to find centers in"
  expect "{Problem.negative_rounds}" == "the number of rounds can't be negative"
}
