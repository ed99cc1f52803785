// A plan's cost is its moves, plus this much for the square of each split's distance from its
// target. So a few moves are spent to make the sizes exact, but not thousands to gain one example.
pub const distance_weight = 10

pub fn distance_cost(excess: Int) -> i128 { i128(excess) * excess * distance_weight }
