# Notes

## Open questions about the spec
None.

## Rules that must always hold
1. Every point in my stand-in is one of my own points, and has a positive weight.
2. My stand-in never has more points than my size limit, even after a merge.
3. If my data already fits, I get all of it back, with its weights unchanged.
4. A point whose calculated chance reaches one is always kept.
5. The weights make up for what was left out: for any centers, my stand-in's cost is my data's cost on average.
6. However few points a group has, its weight and its distance from the rest earn it the chances that README.md gives under "Small distant groups". If they add up to m, it's lost in at most e^-m of the draws. The one exception is data that spans about 100 orders of magnitude, which is accepted. There a point's cost may count as nothing towards its chance, if it's under about 1e-200 of the largest weight times the square of the largest coordinate, as with points that only differ by 1e-170 beside a coordinate of 1.
7. Numbers that make no sense are refused, and never turned into a wrong answer.
8. I never get a comparison with data that has a different point where my stand-in kept one.
9. My stand-in's own data is never refused as the wrong data, after any number of merges.
10. No center is nearer to a point than the one it's labeled with.
11. Improving never gives me centers that cost more than the ones I gave.
12. The cost that comes with found or improved centers is exactly what I get by measuring them on the same points.
13. Every point that I name is in the stand-in that I get, with its own weight, after any number of merges.
14. For 2 or more clusters, a seed gives the same stand-in as it always has. If I name nothing, that's the one from before points could be named.
15. I can release a program that uses any of the package's calls.

## Other rules that a user would notice
- The number of rough centers is the cluster count, or 2 for 1 cluster. But it's kept under half of the places that named points leave, so that every rough group keeps a point, and so with fewer than 5 places there's just one. A cluster count above the limit or the number of points is accepted.
- `summarize` and `Plan` report the cluster count, then the limit, then a named position that's out of range, then too many named points, and then an overflow.
- Named points play no part in the others' chances, so however heavy or remote they are, they can't cause an overflow in a summary or a merge.
- A stand-in's points are in their original order. Points in the same place aren't combined.
- A stand-in's total weight matches the data's on average, and not exactly. It isn't rescaled, since that would bias the cost.
- Empty data is accepted, and gives an empty stand-in whose cost is 0.
- `compare` accepts any number of centers, though the chances are meant for up to the cluster count.
- If `compare` has several reasons to refuse, it gives the first of these: the data's size, centers that are missing or bad for the data, the data's dimensions, a wrong point, and an overflow or an underflow.
- Every call that returns a cost refuses one that's too small to be trusted, which is one under about 2e-308, or under that times the weight of a point that isn't on a center. A cost that's truly 0 is accepted.
- The relative error is 0 when both costs are 0, and infinite when only the full cost is.
- The chances don't depend on the units of the coordinates or the weights, however small those are. A kept weight under about 2e-308 has fewer digits, as any such float does.
- Data is refused as an overflow if a squared distance to the first rough center overflows, however light the point. That center is random, so data about 1e154 wide may be refused for only some seeds.
- `point(at)` and `chance(at)` panic for a position that's out of range, as a list's index does.
- `improve` reports what `cost` refuses before a negative number of rounds. `find` reports the cluster count, then the tries, then no points.
- `label` refuses a center whose total weight overflows, or whose cost overflows or is too small to be trusted, by the same measure as `cost`. That's so even if the total cost is fine, as for the points 1e-200 and 5 with the centers 0 and 4.
- `improve` refuses if a round needs a center's total weight and that overflows, if the moved centers' cost overflows, or if it's lower and too small to be trusted. Centers that cost 0 need no round.
- In `find`, a center that ends up with no points moves to the point that's farthest from any center, and the try goes on with the rounds that it has left. The first of equally cheap tries wins.
- `find` passes over a try that overflows, and is refused if they all do. A try starts on some of the points, so that can happen when the best centers' cost would just fit. An underflow in any try is refused, since that try may be the cheapest.
- `find` refuses, as an underflow, to return places so close that their squared distance rounds to 0, such as 0 and 1e-200 for 2 clusters. They couldn't each be some point's label.
- When `find` returns the points' own places, a coordinate of -0 is given as 0, and the generator isn't used.
