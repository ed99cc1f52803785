// A 0/1 knapsack, which finds the cheapest subset of some items for each total size.
import bitset { BitSet }

pub data Item { size: Size, cost: Int }

pub type Subsets {
  pub readonly costs: List<Int?>,  // by total size, or none if no subset has that size
  items: List<Item>,
  improved: List<BitSet>,  // for each item, the totals that it made cheaper
}

pub fn Subsets.of(take items: List<Item>) -> Subsets {
  var costs: List<Int?> = [0], improved = List<BitSet>()
  for item in items {
    var totals = BitSet.new()
    costs.grow_by(item.size, none)
    for total in reverse item.size..costs.size {
      without = costs[total - item.size] else continue
      if costs[total] is some(known) and known <= without + item.cost { continue }
      costs[total] = without + item.cost
      totals.add(total)
    }

    improved.push(totals)
  }

  Subsets { costs, items, improved }
}

// Says of each item whether it's in the cheapest subset of this size.
pub fn Subsets.members(self, total: Size) -> List<Bool> {
  require total < @costs.size and @costs[total] is not none

  var is_member = List.filled(@items.size, false), left = total
  for at, item in reverse @items {
    is_member[at] = @improved[at].has(left)
    if is_member[at] { left -= item.size }
  }

  is_member
}

test "the cheaper of two ways to a total is chosen" {
  subsets =
    Subsets.of([Item { size: 2, cost: 5 }, Item { size: 3, cost: -1 }, Item { size: 5, cost: 6 }])
  expect subsets.costs == [0, none, 5, -1, none, 4, none, 11, 5, none, 10]
  expect subsets.members(5) == [true, true, false]
}
