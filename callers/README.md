# Keeping a user's release working

A user's `stet release` proves again the package's claims that their program depends on. It does that without our saved proofs, and it can fail where this project's own `stet prove` passes. So only test/callers.sh shows that a user can still release. It puts each program in this folder, and each example in the package's README.md, in a new project, and proves, releases and runs it there. Run it after you change a claim, a spec function or a proof step:

```sh
sh test/callers.sh
```

## Don't give a spec function's lists to ordinary code
Ordinary code only takes lists of up to 2^48 items, and a list in a proof has no such limit. If a spec function gives one to an ordinary function, even a library's such as `chunk`, a user's release may have to prove that it fits. It then fails with "It couldn't prove `centers.size <= 1 << 48`". Use a slice or another spec function instead, as `are_batches` in src/costs.stet does.

That's why `in_batches` repeats the formula of `center_in_lane`. Sharing one ordinary function between the code and the claims stops the release of any program that measures a cost.

Two spec functions of the cost do give a list to ordinary code, and releases pass with both:
- `total_cost` gives the blocks' costs to `sum_of_blocks`. There are no more blocks than points, so that list is bounded.
- `is_cost_of` gives its centers to `has_underflowed`. Nothing in `is_cost_of` bounds them, so only the script shows that this is accepted. Don't copy it.

## Keep the invariants that are there for users
One invariant in src/costs.stet and two in src/rough.stet aren't needed by this project's proofs. They're kept so that a user's release doesn't depend on the prover finding those facts by itself. Each has a comment, which is what stops `stet prove --prune` from removing it.

## Give each call a caller
What a release has to prove depends on what the program calls. So each function in coreset.stet has a program here with its name, and is also called in every_call.stet. The script fails if either is missing. A program's `// Prints:` lines say what it has to print.
