// The search by size, which is the one without --by-label. It chooses a home for each parcel, so
// that the splits are near their intended sizes and few examples move. The best choice is NP-hard
// to find, so this is a local search.
import ./by_size/trade { trade }
import ./parcels { Parcel, starting_homes }
import ./settle { settle }
import ./size_plan { SizePlan }
import ./size_rules { are_whole, is_even, keeps_pins, keeps_pins_and_sizes }
import ./staying { should_stay }

// Returns a home for each parcel.
pub fn choose_homes(parcels: [Parcel], targets: [Size]) -> List<Size> {
  require targets.sum() == parcels.sum(parcel => parcel.size)
  claim keeps_pins_and_sizes(parcels, result, targets)

  // Splits that needn't change are only changed for a lower cost.
  claim if are_whole(parcels) and is_even(parcels, starting_homes(parcels), targets) {
    result == starting_homes(parcels)
      or SizePlan.new(parcels, result, targets).cost()
        < SizePlan.new(parcels, starting_homes(parcels), targets).cost()
  }

  today = SizePlan.new(parcels, starting_homes(parcels), targets)
  found = SizePlan.new(parcels, search_by_size(parcels, targets), targets)
  if should_stay(parcels, targets, today.cost(), found.cost()) { today.homes } else { found.homes }
}

fn search_by_size(parcels: [Parcel], targets: [Size]) -> List<Size> {
  claim keeps_pins_and_sizes(parcels, result, targets)

  var plan = SizePlan.new(parcels, settle_within_reach(parcels, targets), targets)
  improve(edit plan)
  if plan.excess.all(excess => excess == 0) { return plan.homes }

  // Small steps can't exchange a large parcel for hundreds of small ones, so try a fresh start too.
  var repacked = copy plan
  repack(edit repacked)
  settle(edit repacked)
  if repacked.cost() >= plan.cost() { return plan.homes }

  improve(edit repacked)
  repacked.homes
}

// Aiming at targets that the pins rule out would have a split give up too many examples, and then
// take others back. So the search starts from these homes.
fn settle_within_reach(parcels: [Parcel], targets: [Size]) -> List<Size> {
  claim keeps_pins(parcels, result)

  sizes = sizes_within_reach(parcels, targets)
  var plan = SizePlan.new(parcels, starting_homes(parcels), sizes)
  settle(edit plan)
  plan.homes
}

// The sizes nearest the targets that leave each split room for its pinned parcels.
fn sizes_within_reach(parcels: [Parcel], targets: [Size]) -> List<Size> {
  var pinned = List<Size>.filled(targets.size, 0)
  for parcel in parcels {
    if parcel.is_pinned { pinned[parcel.start] += parcel.size }
  }

  splits = List.filled_by(targets.size, split => split)
  var sizes: List<Size> = splits.map(split => max(targets[split], pinned[split]))
  for _ in targets.sum()..sizes.sum() {
    giver = splits.max_by(split => (sizes[split] > pinned[split], sizes[split] - targets[split]))
    sizes[giver else panic("there are splits")] -= 1
  }

  sizes
}

fn improve(edit plan: SizePlan) {
  claim keeps_pins_and_sizes(plan.parcels, plan.homes, plan.targets)

  settle(edit plan)
  trade(edit plan)
  settle(edit plan)  // A trade may have opened a gap that a parcel outside the shortlists fits.
}

// Fills the splits from empty, with the pinned parcels first and then the largest. Each stays where
// it is if it's pinned or there's still room for it, and otherwise goes where there's the most.
fn repack(edit plan: SizePlan) {
  var order: List<Size> = List.filled_by(plan.parcels.size, at => at)
  order.sort_by(at => {
    parcel = plan.parcels[at]
    (not parcel.is_pinned, -parcel.size, parcel.moves_to(plan.homes[at]))
  })

  var rooms: List<Int> = sizes_within_reach(plan.parcels, plan.targets).map(size => Int(size))
  for at in order {
    if not plan.parcels[at].is_pinned and plan.parcels[at].size > rooms[plan.homes[at]] {
      plan.move(at, rooms.find_max_by(room => room) else panic("the parcel is in a split"))
    }

    rooms[plan.homes[at]] -= plan.parcels[at].size
  }
}
