# Notes

## Open questions about the spec
None.

## Rules that must always hold
1. Every point in my stand-in is one of my own points, and has a positive weight.
2. My stand-in never has more points than my size limit, even after a merge.
3. If my data already fits, I get all of it back, with its weights unchanged.
4. A point whose calculated chance reaches one is always kept.
5. The weights make up for what was left out: for any centers, my stand-in's cost is my data's cost on average.
6. However few points a group has, its weight and its distance from the rest earn it the chances that README.md gives under "Small distant groups". If they add up to m, it's lost in at most e^-m of the draws. The one exception is data that spans about 100 orders of magnitude, which is accepted. There a point's cost may count as nothing towards its chance, if it's under about 1e-200 of the largest weight times the square of the largest coordinate, as with points that only differ by 1e-170 beside a coordinate of 1.
7. Numbers that make no sense are refused, and never turned into a wrong answer.
8. A comparison refuses data that has a different point where my stand-in kept one, and never calls my stand-in's own data wrong, after any number of merges.
9. No center is nearer to a point than the one it's labeled with.
10. Improving never gives me centers that cost more than the ones I gave.
11. The cost that comes with found or improved centers is exactly what I get by measuring them on the same points.
12. Every point that I name is in the stand-in that I get, with its own weight, after any number of merges.
13. I can release a program that uses any of the package's calls.

## Other rules that a user would notice
**Stand-ins**
- There are fewer rough centers than half of the places that named points leave, so that every rough group keeps a point, but there's always at least one. A cluster count above the limit or the number of points is accepted.
- A stand-in's points are in their original order. Points in the same place aren't combined.
- A stand-in's total weight matches the data's on average, and not exactly. It isn't rescaled, since that would bias the cost.
- Empty data is accepted, and gives an empty stand-in whose cost is 0.
- The chances don't depend on the units of the coordinates or the weights, however small those are. A kept weight under about 2e-308 has fewer digits, as any such float does.
- A summary or a merge whose points all fit doesn't use the generator, and a coordinate of -0 keeps its sign.

**Comparing and finding**
- `compare` accepts any number of centers, though the chances are meant for up to the cluster count.
- The relative error is 0 when both costs are 0, and infinite when only the full cost is.
- In `find`, a center that ends up with no points moves to the point that's farthest from any center, and the try goes on with the rounds that it has left. The first of equally cheap tries wins.
- When `find` returns the points' own places, it doesn't use the generator, and a coordinate of -0 is given as 0.

**Huge and tiny numbers**
- An overflow is refused wherever the call needs the number that overflowed:
  - A summary, a plan or a merge needs each point's squared distance to the first rough center, however light the point. That center is random, so data about 1e154 wide may be refused for only some seeds. Named points play no part, so they can't cause an overflow, however heavy or remote they are.
  - `label` needs each center's total weight and cost.
  - A round of `improve` needs each center's total weight, and the moved centers' cost. Centers that cost 0 need no round.
  - `find` passes over a try that overflows, and is refused if they all do. A try starts on some of the points, so that can happen when the best centers' cost would just fit.
- A cost that's too small to be trusted is refused as an underflow, by every call that returns a cost. That's one under about 2e-308, or under that times the weight of a point that isn't on a center. A cost that's truly 0 is accepted.
  - `label` holds each center's cost to this, even if the total is fine, as for the points 1e-200 and 5 with the centers 0 and 4.
  - `improve` holds a round's cost to it only if that cost is lower.
  - `find` holds every try to it, since that try may be the cheapest. It also refuses to return places so close that their squared distance rounds to 0, such as 0 and 1e-200 for 2 clusters, since they couldn't each be some point's label.
