# Notes

## Open questions about the spec
- **Which clustering cost?** SPEC.md doesn't say. It's taken to be that of k-means: each point's weight times its squared Euclidean distance to the nearest center, added up.
- **May a point have a weight of zero?** It couldn't be both "returned whole" and kept "with a positive weight", so it's refused on the way in.

## Rules that must always hold
1. Every point in my stand-in is one of my own points, and has a positive weight.
2. My stand-in never has more points than my size limit, even after a merge.
3. If my data already fits, I get all of it back, with its weights unchanged.
4. A point whose calculated chance reaches one is always kept.
5. The weights make up for what was left out: for any centers, my stand-in's cost is my data's cost on average.
6. A small group that's far from the rest isn't lost, as it would be from a uniform sample.
7. Numbers that make no sense are refused, and never turned into a wrong answer.
