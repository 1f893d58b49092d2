# coreset: small stand-ins for big data

This Stet package makes k-means clustering of millions of points fast. It draws a small weighted subset of your points, called a *stand-in*, and you find centers on that instead of on all the data.

The *cost* of some centers is the sum of each point's weight times its squared distance to the nearest one. Whichever centers you try, up to your cluster count, the stand-in's cost is meant to be close to the data's. Unlike a uniform sample, it favors remote points, so a small distant group is far likelier to survive.

It's proved that a stand-in only has your own points, and stays within your size limit. How close its cost comes is random, and is only tested. "What's proved" and "What's only tested" below have the details.

## Before your first call
You give a summary three things besides the points: a size limit, a cluster count and a random generator.

**Allow 100 points or more for each cluster when you choose the limit.** Allow 1,000 for each if much of the cost comes from scattered outliers. The error shrinks with about the square root of the limit, and `compare` measures it for you. If you name rows that have to be kept, raise the limit by their number.

**Count each distant group that you know of as a cluster when you summarize or merge,** even if you'll look for fewer centers. Rows with a code for a missing value, such as -9999, are such a group. A summary, a plan and a merge treat 1 cluster as 2.

**Make one generator, and pass it from call to call.** Starting a new one from the same seed for each call biases a chain of merges. For 1,000 chunks that were merged one by one, the cost came out 20% too high on average, while one generator gave no bias.

**Summarize chunks in the process that will merge them.** A stand-in lives in one process, and can't be saved and rebuilt.

## A first run
Make a project, and add the package to it under any scope you like. It needs no permissions.

```sh
stet new app tool empty
cd app
stet add PATH/TO/THIS/FOLDER acme/coreset
```

Save this program as src/main.stet. It summarizes 100,001 points, finds two centers on the stand-in, and labels every row.

```stet
import acme/coreset { Points }
import random

fn main() {
  var rng = random.new(1)  // The same seed gives the same stand-in.
  var data = Points(2)
  for _ in 0..100_000 { data.add([rng.normal(), rng.normal()]) }
  data.add([5000.0, 5000.0])

  stand_in = coreset.summarize(data, clusters: 2, limit: 1000, edit rng)
  Console.print("kept {stand_in.points.size()} points")
  Console.print("kept the remote one: {stand_in.positions.has(100_000)}")

  // Find centers on the stand-in, and see what they cost on all the data.
  found = coreset.find(stand_in.points, clusters: 2, edit rng)
  comparison = coreset.compare(stand_in, data, found.centers)
  Console.print("error: {(100.0 * comparison.relative_error()).to_fixed(1)}%")

  // Improve them on all the data if you like, and label every row.
  improved = coreset.improve(data, found.centers, rounds: 5)
  labeling = coreset.label(data, improved.centers)
  Console.print("cost: {improved.cost.to_fixed(0)}, counts: {labeling.counts}")
  Console.print("the remote one's label: {labeling.labels[100_000]}")
}
```

`stet run` then prints:

```text
kept 1000 points
kept the remote one: true
error: 4.5%
cost: 200083, counts: [100000, 1]
the remote one's label: 1
```

In this package's own folder, `stet run demo/main.stet` runs a longer example, which also merges chunks and compares with a uniform sample.

## The calls
| Call | What it does |
|-|-|
| `Points(dimensions, coordinates)` | Makes points that weigh 1 from a flat list. Leave the list out to start empty. `Points.weighted` also takes weights, and `add(point, weight)` adds one point. Read them with `size()`, `point(at)`, `coordinates` and `weights`. |
| `summarize(data, clusters, limit, edit rng, named = [])` | Returns a `StandIn`, which has weighted `points`, their `positions` in the data, the `named` positions, and the `data_size`. See "Naming rows". |
| `merge(stand_ins, clusters, limit, edit rng)` | Merges the stand-ins of separate chunks. Its positions count through the chunks, in the order given. Each merge that drops points adds some error, so merge many at once if you can. |
| `compare(stand_in, data, centers)` | Returns a `Comparison`, with `full_cost`, `stand_in_cost` and `relative_error()`. The data has to be the stand-in's own (see "Comparing with the right data"). For data in chunks, add up each one's `cost` and build the `Comparison` yourself. |
| `cost(points, centers)` | Returns what these centers cost on these points. |
| `find(points, clusters, edit rng, tries = 10)` | Returns a `Found`, with `centers` and their `cost`. See "Centers and labels" for this and the next two. |
| `improve(points, centers, rounds)` | Returns an `Improved`, with `centers`, their `cost`, and how many `rounds` it kept. |
| `label(points, centers)` | Returns a `Labeling`, with each point's center in `labels`, and each center's totals in `counts`, `weights` and `costs`. |
| `Plan(data, clusters, limit, edit rng, named = [])` | The first half of `summarize`. `chance(at)` is a point's chance of being kept, and `draw(edit rng)` draws a stand-in. |

A call that can't do its job fails with a `Problem`, which you can look up under "Refusals".

## Naming rows
To be sure that some rows are in the stand-in, give `summarize` or `Plan` their positions, counted from 0.

```stet
import acme/coreset { Points }
import random

fn main() {
  var rng = random.new(1), data = Points(2)
  for _ in 0..100_000 { data.add([rng.normal(), rng.normal()]) }

  stand_in = coreset.summarize(data, clusters: 2, limit: 1000, edit rng, named: [512, 3, 70_000])
  smaller = coreset.merge([stand_in], clusters: 2, limit: 100, edit rng)
  Console.print("kept {smaller.points.size()} points")
  Console.print("still named: {smaller.named}")
}
```

It prints:

```text
kept 100 points
still named: [3, 512, 70000]
```

- **Each named point is kept, with its own weight.** A plan gives its chance as one. The list's order makes no difference, a position that's given twice counts once, and an empty list is the same as none.
- **It stays named through every merge,** even if its chunk was returned whole. A stand-in's `named` lists those positions in ascending order. After a merge they count through the chunks, as its `positions` do.
- **Named points count towards the limit.** The others are drawn as if they were all of the data, in the places that are left. So wherever the limit sets the error or a distant group's chances below, take the named points off it first.
- **Naming nearly as many rows as the limit gives a poor stand-in,** so raise the limit by the number that you name. The advice on choosing the limit applies to the places that are left. With fewer than 5 of those, remote rows aren't reliably favored. With a limit of 1,000, naming 990 raised a typical error from 2% to 20%, and naming 996 lost a very remote point in 57 of 200 draws.
- **They have to leave at least one place,** unless all the points fit, since otherwise nothing would make up for the others' cost.

A call that names points needs memory for a copy of the others while it runs. That adds up to about half a second for 5 million points in 8 dimensions (test/large.stet).

## Centers and labels
These three calls work on any points, and respect their weights.
- **`label`** gives each point, in order, the index of its nearest center, counted from 0. It goes by the squared distances that `cost` uses, and the lowest index wins a tie. A center with no points has a count, a weight and a cost of 0.
- **`improve`** runs up to `rounds` rounds, which may be 0. A round labels the points, and moves each center to the weighted mean of its own. A center with none stays, and centers keep their order. A round that doesn't lower the cost is discarded, and ends the work. Nothing is random.
- **`find`** makes several tries, improves each for up to 100 rounds, and returns the cheapest. A try starts from centers that are spread by distance-weighted drawing, each the best of a few draws (greedy k-means++). You get exactly `clusters` centers, or if the points are in that many different places or fewer, exactly those places, at a cost of 0. They're in ascending order of their first coordinate, then their second, and so on, and each is the label of at least one point. The same points and seed give the same answer on any number of cores.

`label` and `improve` accept empty data.

When you read the answers:
- **The centers found needn't be the best possible.** More tries make a poor answer less likely. Take 16 groups of 5,000 points and two distant ones of 10, with a limit of 2,000. For at least 99 seeds of 100, the centers cost at most 5% more than the true ones, and each distant group gets its own (test/found_centers.stet).
- **Huge rows can stop ordinary centers from improving.** A round is discarded if its gain is too small to show in the total cost, so keeping no rounds doesn't always mean that the centers are at their means. On the points 0, 100, 1e12 and 2e12, the centers 30, 60 and 1.5e12 come back unchanged. Give each huge row a center of its own, or improve on the other rows without them.
- **The cost on the stand-in tends to flatter the centers that were fitted to it.** Measure them on the data, with `cost` or `compare`.
- **Counts from a stand-in aren't the data's.** They count the points that were kept, and remote points are kept far more often. A center's weight is only an estimate. Label the data to count its rows.

On four cores, for 5 million points in 8 dimensions and 50 centers, `cost` takes about 30 ms, `label` about 40 ms, and `improve` about 70 ms for one round, which includes measuring the centers that you gave. Finding those centers in a stand-in of 5,000 takes 0.05 to 0.15 s (test/large.stet). Each time grows with points × centers × dimensions.

## Comparing with the right data
`compare` refuses the data if any point of the stand-in, merged or not, isn't the data's point at the position that the stand-in gives. Points are the same when all their coordinates are equal as numbers, with no tolerance, so 0 equals -0. Apart from the data's size and dimensions, that's the whole check:
- Weights, and points that weren't kept, aren't looked at. Data that only differs in those is accepted.
- The right data in another order is refused if a kept point doesn't match, since the positions would lead to the wrong rows. So lay a merge's chunks end to end in the order that you merged them.

`cost` still measures any points.

## Refusals
A `Problem` prints as a sentence, such as "a merge needs at least one stand-in". Positions count from 0, and a `mismatch` has the `expected` number and the one that was `found`. What `Points` refuses, `Points.weighted` does too.

| Problem | From | What's wrong |
|-|-|-|
| `:no_dimensions` | `Points` | There's less than one dimension. |
| `:partial_point` | `Points` | The coordinates end partway through a point. |
| `:wrong_weight_count(mismatch)` | `Points.weighted` | There isn't one weight for each point. |
| `:bad_point(at)` | `Points`, `add` | This point has a coordinate that isn't finite. |
| `:bad_weight(at)` | `Points.weighted`, `add` | This point's weight isn't positive and finite. |
| `:wrong_dimensions(mismatch)` | `add`, `merge`, `cost`, `compare`, `label`, `improve` | A point, a center or a stand-in has other dimensions than the points that it's used with. |
| `:no_clusters` | `summarize`, `Plan`, `merge`, `find` | The cluster count is below 1. |
| `:no_room` | `summarize`, `Plan`, `merge` | The limit is below 1. |
| `:bad_position(at)` | `summarize`, `Plan` | This named position is negative or past the last point. It's the first such one in your list, and is refused even if the data fits. |
| `:too_many_named(count)` | `summarize`, `Plan`, `merge` | The points don't all fit, and this many are named, which leaves no place for the others. A merge counts the named points of all its parts. |
| `:nothing_to_merge` | `merge` | The list of stand-ins is empty. |
| `:too_much_data` | `merge` | The parts stand for more than 2^56 points in all. |
| `:no_centers` | `cost`, `compare`, `label`, `improve` | The list of centers is empty. |
| `:bad_center(at)` | `cost`, `compare`, `label`, `improve` | This center has a coordinate that isn't finite. |
| `:wrong_data(mismatch)` | `compare` | The data doesn't have as many points as the stand-in is for. |
| `:wrong_point(at)` | `compare` | The data has a different point where the stand-in kept one. This is the lowest such position. |
| `:bad_cost` | `relative_error` | A cost in the `Comparison` is negative or isn't finite. |
| `:negative_rounds` | `improve` | The number of rounds is negative. |
| `:no_tries` | `find` | The number of tries is below 1. |
| `:no_points` | `find` | There are no points to find centers in. |
| `:overflow` | `summarize`, `Plan`, `draw`, `merge`, `cost`, `compare`, `label`, `improve`, `find` | A squared distance, a cost or a weight is too large for an F64. |
| `:underflow` | `cost`, `compare`, `label`, `improve`, `find` | A cost or a squared distance is too small for an F64 to hold reliably. |

`label` also adds up each center's own weight and cost. So it can report an overflow or an underflow for centers that `cost` accepts, even ones from `find` or `improve`. NOTES.md has more on which huge and tiny numbers each call refuses.

If several things are wrong, you're told of the first in this order:
- `summarize` and `Plan` check the cluster count, the limit, the named positions, and then how many are named.
- `merge` checks that there are parts, then each part in turn, and then the cluster count, the limit and how many points are named.
- `compare` checks the data's size, the centers against the data, the data's dimensions, and then the kept points.
- `find` checks the cluster count, the tries, and then that there are points.
- In all of those, an overflow or an underflow comes last.
- `label` and `improve` first refuse whatever `cost` does, for the same reason. `improve` then checks the rounds.

## How it works
It sets any named points aside, and takes these steps on the rest.
1. It spreads rough centers by distance-weighted drawing (k-means++): one for each cluster and at least two, if the limit has room.
2. It bounds each point's share of any cost, from its distance to its center and the weight of its group. src/importance.stet has the formula.
3. It makes the chances proportional to those bounds, capped at one, and adding up to the limit.
4. It draws exactly that many different points (pivotal sampling), and divides each one's weight by its chance.

The error is random. These are the errors for the true centers of 50,000 points in 3 clusters (test/accuracy.stet):

| Data | Limit 300 | Limit 3,000 |
|-|-|-|
| Clusters alone | typically 3%, and over 9% in a tenth of draws | 1%, and 3% |
| 1% of the points stray 100 times as far | typically 10%, and over 23% in a tenth of draws | 1%, and 3% |

The time grows with points × clusters × dimensions. On four cores, 5 million points in 8 dimensions with 50 clusters take about 0.8 s to summarize (test/large.stet).

## Small distant groups
A group can be lost, if it's light or near and the limit is small. This is what you can count on, for any group of points (NOTES.md has one exception, for data that spans about 100 orders of magnitude):
- **A group whose chances add up to m is lost in at most e^-m of the draws,** which is under 1% for m = 5. More exactly, the risk is at most the product of `1 - chance(at)` over its points, so it's never lost if one of them has a chance of one. To check a group that you know of, make a `Plan`, read its chances, and draw from that plan.
- **Weight and distance earn those chances.** Say that the group weighs w in all, and is at least D from every other point. Unless one of its points has a chance of one, m is at least the smaller of `limit × w × D² / (6 × C)` and `limit / (2 × clusters)`, where 1 cluster counts as 2. C is the data's cost for the rough centers. That's random, but on average it's at most twice the cost of one center at the data's mean. If you name points, `limit` here is the places that they leave, and C is the cost of the points that aren't named.

So for the same promise, a group that's half as far away needs four times the limit. Take 50,000 points with a spread of 1, two groups of 5, and 3 clusters. These are the draws that lose at least one of the groups (test/distant_groups.stet):

| Distance from the crowd's center | Limit 30 | Limit 300 | Limit 3,000 |
|-|-|-|-|
| 20 | 99% | 24% | none of 1,000 |
| 100 | 5% | none of 1,000 | none of 1,000 |
| 700 | none of 1,000 | none of 1,000 | none of 1,000 |

A merge that drops points is another draw, from the points that went in, so it adds a risk of its own. It works out its own chances, and the limit comes first, so **a point that was certain in its chunk may be dropped by a merge,** unless you named it.

## What's proved
These rules hold for every input and seed, as long as memory doesn't run out. They say what's true of an answer when you get one, and which refusals are possible.

**They don't promise you an answer.** It's only tested that a call comes to an end, that it only reports an overflow for huge numbers, and that it only reports an underflow for tiny ones.

### Points, stand-ins and merges
- `Points` stores your coordinates and weights unchanged.
- Every point of a stand-in is the data's point at the position given. No position appears twice, and every weight is positive.
- That's still so after any number of merges, where the data is the chunks laid end to end in the order that you merged them. A merge only has points that its parts had.
- A stand-in or a merge has exactly as many points as the limit, or as went in if that's fewer.
- Data that fits is returned whole with its weights unchanged, and so are stand-ins that fit together. That's never refused as an overflow.
- Every point whose chance is one is kept, and each kept point weighs its own weight divided by its chance.
- A summary's chances are those of a `Plan` with the same arguments and the generator in the same state. A merge has new chances, from a `Plan` of its parts' points, with their weights and names.
- Every named point is kept with its own weight and stays named, after any number of merges. A plan gives it a chance of one. No other point becomes named.

The proofs don't say that the chances are good ones, or that the draw is fair. So all that's said about accuracy and distant groups is only tested.

### Centers, labels and costs
- Each point's label is its nearest center, and the lowest index wins a tie. That goes by the squared distances that `cost` adds up, so two that round to the same float are a tie.
- Each center's count is the number of points with its label.
- `improve` returns as many centers as it was given, and keeps no more rounds than you allow. If it kept a round they cost less, and if it didn't they're unchanged.
- `find` returns from 1 to `clusters` centers, in ascending order, and each is the label of at least one point.
- The cost that comes with found or improved centers is exactly what `cost` gives for them on the same points.
- A comparison's two costs are what `cost` gives for the data and for the stand-in.
- A relative error is never negative or NaN.

The proofs don't say where a round moves a center, that found centers are good ones, or that there are as many as you asked for. Those are only tested. So are each center's weight and cost, the last step of adding up a cost, and the formula for the relative error.

### Refusals and panics
- Each call refuses the input that the table under "Refusals" lists for it. It accepts all other input, unless it reports an overflow or an underflow, which only the calls in those two rows can.
- `summarize`, `Plan` and `find` report the very `Problem` that the table gives, in the order given there. So does `merge` for too many named points, `compare` for a wrong point, and `improve` for negative rounds.
- `label` and `improve` refuse whatever `cost` refuses, for the same reason. With 0 rounds, `improve` accepts whatever `cost` does.
- A stand-in's own data is never refused as the wrong data, after any number of merges.
- `point(at)` and `chance(at)` panic for a position that's out of range. Nothing else panics, apart from the check on importances that's described below.

For the other refusals, the proofs say that the call fails, and which `Problem` you get is only tested.

## What's only tested
### Checked on every call
- No weight, cost or center that's returned is infinite or NaN, and a cost is only 0 if every point is on a center.
- Each point's importance, which is its bound in step 2 of "How it works", is under 2, and they add up to at most 4. If they didn't, `summarize`, `merge` and `Plan` would panic. A test on floats from the smallest to the largest shows that they add up to 1, or to a half when there's no cost to share.

### Tested against plain versions
The tests work these out again in a slow and simple way, and compare the answers:
- costs and errors
- each center's weight and cost
- the rounds of `improve`
- the rough centers
- the bound on each point's share, and the chances that follow from it

### Tested over many draws
- Points are kept as often as their chances say, and no set of points is lost more often than its chances allow.
- The cost is right on average, with named points and without.
- The errors and the lost groups are no worse than the tables above say, allowing for luck.
- With 1 cluster, remote rows are kept and the error is small (test/one_cluster.stet).
- The found centers are as good as "Centers and labels" says.

### Tested on generated inputs
- A group's chances add up to what its weight and distance promise.
- A single very remote group keeps a row, if there are 5 places or more.
- 1 cluster gives the stand-ins that 2 do.
- `summarize` gives the very points that its plan's draw would.
- The points that aren't named are drawn as they would be by themselves. The order of the names and their repeats change nothing.
- `find` gives as many centers as it should, and the cheapest of its tries.
- Small units change no chance, and give no wrong cost.
- An overflow is only reported for huge numbers, and an underflow for tiny ones.

### Tested on fixed seeds
- For one seed, `find` gives the same answer on one core as on several.
- For two seeds, the stand-ins for 2 or more clusters match recorded answers, with names and without.

### Tested in new projects
test/callers.sh adds the package to new projects, and checks that each passes `stet prove` and `stet release`. They are the two examples above, a program for each call, one that makes all the calls, and one with claims of its own that rest on the package's.

## Working on the package
coreset.stet has the calls and their claims, and src/ has the code behind them, with each module's tests beside it. tests/ has the tests of the calls, in a file for each subject. test/ has the scripts, which measure accuracy and speed and release the programs in callers/.

A change has to pass `stet prove --thorough` and `stet test --thorough --scripts`. NOTES.md has the rules that it has to keep. Before you change a claim or a proof, read callers/README.md, since a user's release can fail where this project's own proofs pass.
