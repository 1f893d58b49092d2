# Reviews

## 2027-01-09, at 3a077d3: no bug found

### What I tried
All of it was from a separate program that imports the package.
- 200,000 random jobs of named summaries, nested merges, `find`, `label`, `improve` and `compare`, checked against a plain cost and the known names and weights. They had ties, empty chunks, points all in one place or a last bit apart, 1.8e18 timestamps, 3.4e38 outliers, units of 1e-100 and 1e100, very uneven weights, and the largest Int as a count. None was refused, panicked or gave a wrong answer.
- The average cost over 100,000 draws, through named summaries and two levels of merges, on 18 datasets. There was no bias beyond rounding. Merging 1,000 chunks one by one was no worse than merging them at once.
- 3,000 jobs with no names, before the naming ticket (7b687d6) and now, on one core and on four. The answers and the generator's next number were identical.
- Times for 2 million points with limits from 1 to 1,999,999, 3 million repeated names, a merge of 300,000 parts, 20,000 dimensions, and about as many clusters as points. The slowest call took 3.6 s.
- Names at both ends of Int and in empty data, README's two examples, and its "99 seeds of 100" on 2,000 new seeds, which were all good.

### Known gaps that could hurt a user, for the owner to decide
README.md or NOTES.md allows each of these, so none is counted as a bug. The first two are NOTES.md's open questions.

1. **Naming nearly as many rows as the limit gives a poor stand-in, with no warning.** This is the ticket's case 5 (100,000 points, one more at (5000, 5000), 2 clusters, a limit of 1,000) with more rows named, over 300 seeds:

   | Rows named | 0 | 900 | 990 | 995 | 996 | 999 |
   |-|-|-|-|-|-|-|
   | Draws that lose the remote point | 0 | 0 | 0 | 1 | 93 | 247 |
   | Typical error for the true centers | 2% | 5% | 19% | 28% | 34% | 73% |

2. **Naming exactly as many rows as the limit is refused,** with `:too_many_named`, as for 1,000 there. So 999 gives a poor answer, and 1,000 gives none.
3. **`improve` can leave ordinary centers where they were if a few rows are huge.** Take 1,000 points around 0, 1,000 around 100, one at 1e12 and one at 2e12, with the centers 30, 60 and 1.5e12. It keeps no round and returns 30 and 60, since the gain is lost in the total's rounding. With 1e9 in place of 1e12, they move to about 0 and 100.

You've settled the rest already. They still behave as you were told:
- **A merge can drop a point that was certain in its chunk.** A point at (30, 30), in one of 100 chunks of 2,000 with a spread of 1, was dropped in 155 of 200 merges, with 2 clusters and every limit 300. Naming it prevents that.
- **`label` can refuse the centers that `find` just gave for the same points.** It's an underflow for (1, 1e-200), (1, 1e-180), (0.2, 0.8) and (0.1, 0.9) with 2 clusters. A classifier's probabilities can look like that.
- **`compare` doesn't look at weights.** With the data's weights doubled, it reported an error of 51%.
- **Extreme ranges.** Among 1,000 points that differ by 1e-170 beside a coordinate of 1, one that's a million times as far out was lost in 190 of 200 summaries of 50. The points -1e154, 0, 1 and 1e154, each weighing 0.1, were refused as an overflow in 52 of 100 summaries of 2.
