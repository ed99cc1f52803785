// A plan's cost is its moves, plus this much for the square of each distance from what's intended.
// So a few moves are spent to make the sizes exact, but not thousands to gain one example.
pub const distance_weight = 10

pub fn distance_cost(excess: Int) -> i128 { i128(excess) * excess * distance_weight }

// How much dearer it is to add a parcel to a split, for each example of excess that the split has.
// The 2 comes from the square of the split's distance, which grows by `2 * size * excess`, plus a
// `size * size` that's the same in every split.
pub fn cost_per_excess(size: Size) -> Int { 2 * distance_weight * size }
