// Exchanges unpinned groups that have the same size and just one label each, until no exchange
// would lower the cost. That leaves each split with as many of each size, so it keeps the rule on
// sizes.
import ./label_plan { LabelPlan }

pub fn exchange_equals(edit plan: LabelPlan) {
  with_one_label = plan.movable().filter(at => plan.mixes[at].size == 1)
  var classes = with_one_label.group_by(at => plan.parcels[at].size).map((_, same_size) => {
    List.filled_by(plan.excess.size, split => same_size.filter(at => plan.homes[at] == split))
  })

  var has_gained = true
  while replace(edit has_gained, false) {
    for edit by_split in classes {
      for second in 1..by_split.size {
        for first in 0..second {
          if by_split[first].is_empty() or by_split[second].is_empty() { continue }
          offered = by_split[first] + by_split[second]
          if not divide_afresh(edit plan, offered, first, second) { continue }
          by_split[first] = offered.filter(at => plan.homes[at] == first)
          by_split[second] = offered.filter(at => plan.homes[at] == second)
          has_gained = true
        }
      }
    }
  }
}

// What it adds to the cost if a parcel is in the first of two splits, and not in the second.
data Bid { at: Size, label: Size, cost: Int, is_first: Bool }

// A tie leaves a parcel where it is, so nothing moves unless the cost falls.
fn Bid.rank(self) -> Int {
  2 * @cost + if @is_first { 0 } else { 1 }
}

// Divides parcels of one size between their two splits in the cheapest way that leaves each split
// as many. Returns whether any moved.
fn divide_afresh(edit plan: LabelPlan, offered: [Size], first: Size, second: Size) -> Bool {
  var bids = offered.map(at => Bid {
    at,
    label: plan.mixes[at][0].label,
    cost: plan.parcels[at].moves_to(first) - plan.parcels[at].moves_to(second),
    is_first: plan.homes[at] == first,
  })

  // Each further parcel of a label adds at least as much as the one before it did. So once the
  // bids include that, the lowest of them all are the cheapest choice.
  bids.sort_by(bid => (bid.label, bid.rank()))
  size = plan.parcels[offered[0]].size
  var ranked = List<Bid>()
  for run in bids.chunks_by(bid => bid.label) {
    var shifted = -size * run.count(bid => bid.is_first)
    for bid in run {
      added = plan.cost_of_shift(bid.label, second, first, shifted + size)
        - plan.cost_of_shift(bid.label, second, first, shifted)
      ranked.push(Bid { ..bid, cost: bid.cost + added })
      shifted += size
    }
  }

  ranked.sort_by_int(bid => bid.rank())
  places = ranked.count(bid => bid.is_first)
  var has_moved = false
  for place, bid in ranked {
    if bid.is_first == (place < places) { continue }
    plan.move(bid.at, if bid.is_first { second } else { first })
    has_moved = true
  }

  has_moved
}
