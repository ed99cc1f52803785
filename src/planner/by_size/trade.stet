// The step of the search by size that moves several parcels at once, between two splits.
import ../cost { distance_cost }
import ../size_plan { SizePlan, are_movable, is_movable }
import ./subsets { Item, Subsets }

// A trade takes time in proportion to the number of parcels on offer, times their total size.
const shortlist_size = 64

// Moving one parcel at a time gets stuck when groups are large. So each pair of splits divides some
// of its parcels afresh, in the cheapest possible way, until no pair gains by that.
pub fn trade(edit plan: SizePlan) {
  var offers = List.filled_by(plan.targets.size, split => shortlist(plan, split)), has_gained = true
  while replace(edit has_gained, false) {
    for second in 1..offers.size {
      for first in 0..second {
        invariant every offer in offers { are_movable(plan.parcels, offer) }

        offered = offers[first] + offers[second]
        goes_first = cheaper_division(plan, offered, first, second) else continue
        for index, at in offered {
          plan.move(at, if goes_first[index] { first } else { second })
        }

        offers[first] = offered.filter(at => plan.homes[at] == first)
        offers[second] = offered.filter(at => plan.homes[at] == second)
        has_gained = true
      }
    }
  }
}

// The parcels that a split offers. Different sizes make more totals, so it takes one of each size
// before a second of any, and prefers those that have the fewest examples there today.
fn shortlist(plan: SizePlan, split: Size) -> List<Size> {
  claim are_movable(plan.parcels, result)

  var ranked = List<(Int, Size, Size)>()
  for size, same_size in plan.movable_in(split).group_by(at => plan.parcels[at].size) {
    invariant every each in ranked { is_movable(plan.parcels, each.2) }

    prove are_movable(plan.parcels, same_size)
    loosest_first = same_size.sorted_by(at => -plan.parcels[at].moves_to(split))
    for rank, at in loosest_first.first_items(shortlist_size) { ranked.push((rank, size, at)) }
  }

  ranked.sort()
  ranked.first_items(shortlist_size).map(((_, _, at)) => at)
}

// Says which of the offered parcels go to `first` in their cheapest division between two splits.
// Returns none if that's no cheaper than how they're divided now.
fn cheaper_division(plan: SizePlan, offered: [Size], first: Size, second: Size) -> List<Bool>? {
  var items = List<Item>(), size_now = 0, moves_now = 0
  for at in offered {
    parcel = plan.parcels[at]
    item = Item { size: parcel.size, cost: parcel.moves_to(first) - parcel.moves_to(second) }
    items.push(item)
    if plan.homes[at] == first {
      (size_now, moves_now) = (size_now + item.size, moves_now + item.cost)
    }
  }

  divisions = Subsets.of(items)
  var best_size: Size? = none
  var best_cost = distance_cost(plan.excess[first]) + distance_cost(plan.excess[second]) + moves_now
  for size, fewest_moves in divisions.costs {
    moves = fewest_moves else continue
    gain = size - size_now
    cost =
      distance_cost(plan.excess[first] + gain) + distance_cost(plan.excess[second] - gain) + moves
    if cost < best_cost { (best_size, best_cost) = (size, cost) }
  }

  divisions.members(try best_size)
}
