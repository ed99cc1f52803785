// Brings any homes within the rules on sizes. Both searches end with this.
import ./parcels { Parcel, starting_homes }
import ./size_plan { SizePlan }
import ./size_rules { keeps_pins_and_sizes }

// Returns the homes that are suggested, except that the pinned parcels stay, and some others move
// on if the sizes would break their rules.
pub fn settle_near(parcels: [Parcel], suggested: [Size], targets: [Size]) -> List<Size> {
  require targets.sum() == parcels.sum(parcel => parcel.size)
  claim keeps_pins_and_sizes(parcels, result, targets)

  var plan = SizePlan.new(parcels, starting_homes(parcels), targets)
  for at, home in suggested {
    if not parcels[at].is_pinned { plan.move(at, home) }
  }

  settle(edit plan)
  plan.homes
}

// Moves parcels to the emptiest split for as long as any would narrow its gap from there, starting
// with the fullest split that has one. Each move lowers the sum of the squares of `excess`, so it
// ends.
pub fn settle(edit plan: SizePlan) {
  claim keeps_pins_and_sizes(plan.parcels, plan.homes, plan.targets)

  loop {
    to = plan.excess.find_min_by(excess => excess) else return
    best = plan.parcels_that_narrow_gap(to).min_by(at => {
      (-plan.excess[plan.homes[at]], plan.parcels[at].size, plan.extra_moves(at, to))
    }) else return

    from = plan.homes[best]
    if plan.parcels[best].size <= room(plan, from, to) {
      pour(edit plan, from, to)
    } else {
      plan.move(best, to)
    }
  }
}

// How much can move before one of the two splits passes its target. If neither is above its target,
// they share what they're short of.
fn room(plan: SizePlan, from: Size, to: Size) -> Int {
  if plan.excess[from] > 0 {
    min(plan.excess[from], -plan.excess[to])
  } else {
    (plan.excess[from] - plan.excess[to]) / 2
  }
}

// Fills the room between two splits, first with the parcels that add the fewest moves for their
// size.
fn pour(edit plan: SizePlan, from: Size, to: Size) {
  cheapest_first = plan.movable_in(from).sorted_by(at => {
    parcel = plan.parcels[at]
    (F64(plan.extra_moves(at, to)) / F64(parcel.size), -parcel.size)
  })

  var left = room(plan, from, to)
  for at in cheapest_first {
    if plan.parcels[at].size > left { continue }
    left -= plan.parcels[at].size
    plan.move(at, to)
  }
}
