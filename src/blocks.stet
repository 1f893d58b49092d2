// Long lists of points are shared among the cores a block at a time. Each block's size is fixed, so
// that no answer depends on the number of cores.
//
// The three sizes needn't match each other. They differ in which answers they decide.

import math

// A cost is the sum of its blocks' costs. `cost`, `label` and `improve` all have to use this size,
// so that their totals agree to the last bit. Another size would change the last bits of costs,
// weights and means, and so could change which centers are found.
pub const cost_block_size = 4096

// A rough center is drawn by picking a block, and then a point in it. Another size would change
// which stand-in a seed gives, for data of more than one block.
pub const rough_block_size = 4096

// `compare` checks this many kept points at a time. Another size would only change its speed.
pub const check_block_size = 4096

// Adds up the blocks' costs, both in the code and in `total_cost`. It has its own name so that
// proofs needn't follow math.sum's order.
pub fn sum_of_blocks(sums: [F64]) -> F64 { math.sum(sums) }
