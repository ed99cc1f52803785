// Decides, for both searches, whether to propose no moves after all.
import ./parcels { Parcel, starting_homes }
import ./size_plan { SizePlan }
import ./size_rules { are_whole, is_even, keeps_pins_and_sizes }

// Whether today's splits would do, and cost no more than the plan that was found. Each search works
// out the two costs in its own way.
pub fn should_stay(parcels: [Parcel], targets: [Size], today_cost: i128, found_cost: i128) -> Bool {
  today_cost <= found_cost and would_do(SizePlan.new(parcels, starting_homes(parcels), targets))
}

// Whether having no moves would divide no group, and keep the rules on sizes.
fn would_do(today: SizePlan) -> Bool {
  claim result == (are_whole(today.parcels) and is_even(today.parcels, today.homes, today.targets))
  claim if result {
    keeps_pins_and_sizes(today.parcels, today.homes, today.targets)
  }

  if today.parcels.any(parcel => parcel.shares.size != 1) { return false }
  emptiest = today.excess.find_min_by(excess => excess) else return true
  today.parcels_that_narrow_gap(emptiest).is_empty()
}
