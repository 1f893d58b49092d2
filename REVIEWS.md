# Reviews

## 2027-01-09, at 3a077d3: no bug found

### What I tried
All of it was from a separate program that imports the package.
- 200,000 random jobs of named summaries, nested merges, `find`, `label`, `improve` and `compare`, checked against a plain cost and the known names and weights. They had ties, empty chunks, points all in one place or a last bit apart, 1.8e18 timestamps, 3.4e38 outliers, units of 1e-100 and 1e100, very uneven weights, and the largest Int as a count. None was refused, panicked or gave a wrong answer.
- The average cost over 100,000 draws, through named summaries and two levels of merges, on 18 datasets. There was no bias beyond rounding. Merging 1,000 chunks one by one was no worse than merging them at once.
- 3,000 jobs with no names, before the naming ticket (7b687d6) and now, on one core and on four. The answers and the generator's next number were identical.
- Times for 2 million points with limits from 1 to 1,999,999, 3 million repeated names, a merge of 300,000 parts, 20,000 dimensions, and about as many clusters as points. The slowest call took 3.6 s.
- Names at both ends of Int and in empty data, README's two examples, and its "99 seeds of 100" on 2,000 new seeds, which were all good.

### Known gaps that could hurt a user, for the owner to decide
README.md or NOTES.md allows each of these, so none is counted as a bug. The first two are NOTES.md's open questions.

1. **Naming nearly as many rows as the limit gives a poor stand-in, with no warning.** This is the ticket's case 5 (100,000 points, one more at (5000, 5000), 2 clusters, a limit of 1,000) with more rows named, over 300 seeds:

   | Rows named | 0 | 900 | 990 | 995 | 996 | 999 |
   |-|-|-|-|-|-|-|
   | Draws that lose the remote point | 0 | 0 | 0 | 1 | 93 | 247 |
   | Typical error for the true centers | 2% | 5% | 19% | 28% | 34% | 73% |

2. **Naming exactly as many rows as the limit is refused,** with `:too_many_named`, as for 1,000 there. So 999 gives a poor answer, and 1,000 gives none.
3. **`improve` can leave ordinary centers where they were if a few rows are huge.** Take 1,000 points around 0, 1,000 around 100, one at 1e12 and one at 2e12, with the centers 30, 60 and 1.5e12. It keeps no round and returns 30 and 60, since the gain is lost in the total's rounding. With 1e9 in place of 1e12, they move to about 0 and 100.

You've settled the rest already. They still behave as you were told:
- **A merge can drop a point that was certain in its chunk.** A point at (30, 30), in one of 100 chunks of 2,000 with a spread of 1, was dropped in 155 of 200 merges, with 2 clusters and every limit 300. Naming it prevents that.
- **`label` can refuse the centers that `find` just gave for the same points.** It's an underflow for (1, 1e-200), (1, 1e-180), (0.2, 0.8) and (0.1, 0.9) with 2 clusters. A classifier's probabilities can look like that.
- **`compare` doesn't look at weights.** With the data's weights doubled, it reported an error of 51%.
- **Extreme ranges.** Among 1,000 points that differ by 1e-170 beside a coordinate of 1, one that's a million times as far out was lost in 190 of 200 summaries of 50. The points -1e154, 0, 1 and 1e154, each weighing 0.1, were refused as an overflow in 52 of 100 summaries of 2.

## 2027-01-09, at 018489f: one bug found

### Bug: a program that calls `cost`, `compare`, `improve` or `find` can't be released
That includes README.md's first example.

**Input.** With stet 20270105-b000e3838:
1. Run `stet new app tool`, and in app, empty src/ and test/.
2. Run `stet add PATH/TO/THIS/FOLDER acme/coreset`, as README.md says.
3. Save README.md's first example as src/main.stet, and run `stet check --fix` and `stet release`.

A `main` that only makes four points and prints `coreset.cost(points, [[1.0]])` is enough too.

**The right answer** is a released out/main. SPEC.md asks for "a package that other programs import", and `stet release` is how a program ships. The caller has no claim or `must` line of its own.

**What it did.** `stet run` gives the example's right answers. But after about 85 s, the release fails and builds nothing:

```
deps/acme.coreset/src/chances.stet:29: not proved: it depends on `are_batches`, which isn't proved. The search got stuck at costs.stet:207.
  It couldn't prove `centers.size <= 1 << 48` for …
  45 more claims are held up by this one …
release: FAILED: the claim at deps/acme.coreset/src/chances.stet:29 isn't proved.
```

The caller's `stet prove` fails in the same way, with `--thorough` or without. The smaller programs name costs.stet:46 in place of chances.stet:29.
- Programs that call one of `cost`, `compare`, `improve` and `find` each fail. Those that only call `Points`, `summarize`, `merge` or `label` are released.
- The same program that calls `compare` is released with the package at 8bf6162. It fails with the next commit, 4f4441f, and at 7b687d6 and today. So it also stops callers from before the labeling ticket.
- This project's own checks don't show it. Its `stet prove --thorough` and `stet release` pass, and so does the caller's `stet prove deps`.
- I found no way around it for a caller. It still fails after `stet prove deps`, with `--fresh`, and with this project's proofs/found copied over.

### What else I tried
All of it was from separate programs that import the package, and none gave a wrong answer.
- 330 jobs against a Python model with exact means: labels, each center's totals, costs and a round of `improve`. They had sizes on both sides of 16, 4,096 and 8,192, up to 70 dimensions and 70 centers, ties, and weights over dozens of orders of magnitude. A development build, an optimized one and one core gave the same bits.
- Every set of points in 300 small plans, over 40,000 draws each. None was lost more often than its chances allow. In 20,000 plans, changing the units by powers of two changed no chance.
- Errors on ten shapes of data, such as heavy tails, one-hot rows, mostly zeros and 128 dimensions, for fitted centers and random ones. `find` on grids of up to 400 known groups, and with -0. Summaries whose costs are subnormal.
- 5,000 chunks of drifting data, merged at once, in pairs and one by one. Summaries inside a caller's parallel loop.
- Changing a stand-in, its points or a plan's data from outside, which doesn't compile.
- 20 million points in 8 dimensions (1.3 GB). The whole job took 8 s and 2.2 GB, or 9 s and 3.6 GB with one row named. Subnormal squared distances make `cost`, `label` and `improve` 20 to 30 times slower.

### More gaps that could hurt a user, for the owner to decide
Neither is counted as a bug. The first is the caller's use of the generator, and README.md's promise allows the second.

1. **Starting each merge from the same seed biases the cost, and README.md doesn't warn of it.** Take the points 0 to 999,999 in 1,000 chunks, merged one by one, with 2 clusters and every limit 500. Over 100 seeds, for the centers 250,000 and 750,000:

   | Generator | Typical error | Worst | Bias |
   |-|-|-|-|
   | One, passed from call to call | 1% | 5% | none |
   | A new `random.new(seed)` for each merge | 17% | 107% | +20% |

   Summarizing each chunk from the same seed, and merging them at once, did no harm there.
2. **With 1 cluster, README.md's 100 points for each cluster can be far too few.** Take 10,000 points around 0 with a spread of 1, of which a random 100 are -9999, as missing values often are. With a limit of 100, the error for the data's mean was typically 14%, but over 50% in 151 of 10,000 draws, and 44 lost all of those 100 points. With a limit of 1,000, 18 draws were still over 50%. With 2 clusters and a limit of 100, the worst was 0.1%.
