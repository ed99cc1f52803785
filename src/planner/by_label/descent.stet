// The steps of the search by label that move one parcel, or swap two, whenever the cost falls.
import ./label_plan { Prices, LabelPlan }

// Sends each parcel in turn to the split where it costs the least. Returns whether any moved.
pub fn sweep(edit plan: LabelPlan, prices: Prices) -> Bool {
  var costs = List.filled(plan.excess.size, 0.0), has_moved = false
  for at in 0..plan.homes.size {
    if plan.parcels[at].is_pinned { continue }
    best = plan.cheapest_home(at, prices, edit costs)
    if best == plan.homes[at] { continue }
    plan.move(at, best)
    has_moved = true
  }

  has_moved
}

// Later sweeps gain little, and some inputs would take thousands.
const max_sweeps = 12

// Moves parcels, and then swaps those that are alike.
pub fn descend(edit plan: LabelPlan, prices: Prices) {
  for _ in 0..max_sweeps {
    if not sweep(edit plan, prices) { break }
  }

  var alike_together = plan.movable()
  alike_together.sort_by(at => (plan.main_label(at), plan.parcels[at].size))
  swap_neighbors(edit plan, alike_together, prices, partners_for_each(plan))
}

// Only swaps parcels of the same size, which keeps the rule on sizes.
pub fn swap_equals(edit plan: LabelPlan) {
  allowance = partners_for_each(plan)
  for _, same_size in plan.movable().group_by(at => plan.parcels[at].size) {
    swap_neighbors(edit plan, same_size.sorted_by(at => plan.main_label(at)), Prices {}, allowance)
  }
}

// How many partners a parcel may try. A try takes time for each label that the parcel has, so the
// tries take under a tenth of a second in all, or in a large survey a few steps for each example.
fn partners_for_each(plan: LabelPlan) -> Int {
  4 + 4_000_000 / (1 + plan.mixes.sum(mix => mix.size))
}

// There may be too many pairs to try, so this begins with those that are near each other in
// `order`, and looks twice as far in each round.
fn swap_neighbors(edit plan: LabelPlan, order: [Size], prices: Prices, allowance: Int) {
  var reach = 4, left = allowance
  while left >= reach {
    var has_gained = false
    for place, at in order {
      partners = order[place + 1..].first_items(reach)
      if swap_with_any(edit plan, at, partners, prices) { has_gained = true }
    }

    if not has_gained and reach >= order.size { return }
    left -= reach
    reach = min(2 * reach, order.size)
  }
}

// Swaps a parcel with the first partner for which that lowers the cost, and returns whether any
// did.
fn swap_with_any(edit plan: LabelPlan, at: Size, partners: [Size], prices: Prices) -> Bool {
  from = plan.homes[at]
  for to in 0..plan.excess.size {
    if to == from or not partners.any(other => plan.homes[other] == to) { continue }
    change = plan.cost_of_move(at, to, prices)
    plan.move(at, to)
    for other in partners {
      if plan.homes[other] == to and change + plan.cost_of_move(other, from, prices) < 0.0 {
        plan.move(other, from)
        return true
      }
    }

    plan.move(at, from)
  }

  false
}
