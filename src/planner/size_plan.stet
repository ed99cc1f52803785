// A home for each parcel, and how far that leaves each split from its intended size, or *target*.
import ./cost { distance_cost }
import ./parcels { Parcel }
import ./size_rules { keeps_pins, load }

pub type SizePlan {
  pub readonly parcels: [Parcel],
  pub readonly targets: [Size],
  pub readonly homes: List<Size>,  // for each parcel
  pub readonly excess: List<Int>,  // how far each split is above its target
}
  claim keeps_pins(@parcels, @homes)
  claim @excess.size == @targets.size and @excess.sum() == 0
  claim every split, excess in @excess { excess == load(@parcels, @homes, split) - @targets[split] }

pub spec fn is_movable(parcels: [Parcel], at: Int) -> Bool {
  0 <= at < parcels.size and not parcels[at].is_pinned
}

pub spec fn are_movable(parcels: [Parcel], positions: [Size]) -> Bool {
  every at in positions { is_movable(parcels, at) }
}

pub fn SizePlan.new(parcels: [Parcel], take homes: List<Size>, targets: [Size]) -> SizePlan {
  require targets.sum() == parcels.sum(parcel => parcel.size)
  proved require keeps_pins(parcels, homes)
  claim result.parcels == parcels and result.homes == old homes and result.targets == targets

  var excess: List<Int> = targets.map(target => -target)
  for at, parcel in parcels {
    invariant excess.sum() == parcels[..at].sum(done => done.size) - targets.sum()

    excess[homes[at]] += parcel.size
  }

  SizePlan { parcels, targets, homes, excess }
}

pub fn SizePlan.move(edit self, at: Size, to: Size) {
  proved require is_movable(@parcels, at)

  @excess[@homes[at]] -= @parcels[at].size
  @excess[to] += @parcels[at].size
  @homes[at] = to
}

// How many more examples would have to move if a parcel's home were `to`.
pub fn SizePlan.extra_moves(self, at: Size, to: Size) -> Int {
  @parcels[at].moves_to(to) - @parcels[at].moves_to(@homes[at])
}

pub fn SizePlan.movable_in(self, split: Size) -> List<Size> {
  claim are_movable(@parcels, result)

  var found = List<Size>()
  for at, parcel in @parcels {
    if @homes[at] == split and not parcel.is_pinned { found.push(at) }
  }

  found
}

pub fn SizePlan.parcels_that_narrow_gap(self, to: Size) -> List<Size> {
  claim are_movable(@parcels, result)
  claim result.is_empty() == every at, parcel in @parcels {
    @excess[@homes[at]] - @excess[to] <= parcel.size or parcel.is_pinned
  }

  var found = List<Size>()
  for at, parcel in @parcels {
    if parcel.size < @excess[@homes[at]] - @excess[to] and not parcel.is_pinned { found.push(at) }
  }

  found
}

pub fn SizePlan.cost(self) -> i128 {
  var cost = @excess.sum(excess => distance_cost(excess))
  for at, home in @homes { cost += @parcels[at].moves_to(home) }
  cost
}
