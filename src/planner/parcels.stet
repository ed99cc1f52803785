// The groups, reduced to what a search needs to know about them.

// How many of a group's examples are in one split today.
pub data Share { split: Size, count: Size }

// A group, as the planner sees it. No plan changes a parcel, but gives it a *home*, which is the
// split that it's to be in. Every search begins with `start`, and a pinned parcel never leaves it.
pub data Parcel { size: Size, shares: List<Share>, start: Size, is_pinned: Bool = false }
  where size > 0

// A parcel starts in the split that has most of it, or the earliest of those.
pub fn Parcel.new(take shares: List<Share>) -> Parcel {
  largest = shares.min_by(share => (-share.count, share.split)) else panic("a group has members")
  Parcel { size: shares.sum(share => share.count), start: largest.split, shares }
}

pub fn Parcel.pinned_to(take self, split: Size) -> Parcel {
  Parcel { ..self, start: split, is_pinned: true }
}

// How many examples have to move if the parcel's home is `split`.
pub fn Parcel.moves_to(self, split: Size) -> Int {
  @shares.sum(share => if share.split == split { 0 } else { share.count })
}

pub fn starting_homes(parcels: [Parcel]) -> List<Size> {
  claim result.size == parcels.size and every at, home in result { home == parcels[at].start }

  parcels.map(parcel => parcel.start)
}
