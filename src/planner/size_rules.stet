// The rules on sizes and pins, for the claims to refer to. None of this is ever run.
import ./parcels { Parcel }

// How many examples a split has, if each parcel is in its home.
pub spec fn load(parcels: [Parcel], homes: [Size], split: Int) -> Int {
  claim result == 0 or any at in 0..parcels.size { homes.get(at) == split }

  range_list(0, parcels.size).sum(at => if homes.get(at) == split { parcels[at].size } else { 0 })
}

// What both searches promise of the homes that they choose.
pub spec fn keeps_pins_and_sizes(parcels: [Parcel], homes: [Size], targets: [Size]) -> Bool {
  keeps_pins(parcels, homes)
    and is_even(parcels, homes, targets)
    and every split, target in targets {
      is_near_unless_pinned(load(parcels, homes, split) - target, parcels)
    }
}

// Whether each parcel has a home, and each pinned one is where it started.
pub spec fn keeps_pins(parcels: [Parcel], homes: [Size]) -> Bool {
  homes.size == parcels.size
    and every at, parcel in parcels { not parcel.is_pinned or homes[at] == parcel.start }
}

// Pins can hold a split at any distance from its target.
spec fn is_near_unless_pinned(excess: Int, parcels: [Parcel]) -> Bool {
  excess == 0
    or (any parcel in parcels { parcel.is_pinned })
    or any parcel in parcels { -parcel.size < excess < parcel.size }
}

// Whether no unpinned parcel could narrow the gap between its split's excess and another's by
// moving there.
pub spec fn is_even(parcels: [Parcel], homes: [Size], targets: [Size]) -> Bool {
  every from, from_target in targets {
    every to, to_target in targets {
      spec gap = (load(parcels, homes, from) - from_target) - (load(parcels, homes, to) - to_target)
      every at, parcel in parcels {
        parcel.is_pinned or homes.get(at) != from or gap <= parcel.size
      }
    }
  }
}

// Whether each parcel is all in one split today.
pub spec fn are_whole(parcels: [Parcel]) -> Bool {
  every parcel in parcels { parcel.shares.size == 1 }
}
