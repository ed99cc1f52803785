// Chooses a split for each group, so that the splits are near their intended sizes and few examples
// move. The best choice is NP-hard to find, so this is a local search.
import ./by_size/subsets { Item, Subsets }

// How many of a group's examples are in one split today.
pub data Share { split: Size, count: Size }

// A group, as the planner sees it. No plan changes a parcel, but gives it a *home*, which is the
// split that it's to be in. Every search begins with `start`, and a pinned parcel never leaves it.
pub data Parcel { size: Size, shares: List<Share>, start: Size, is_pinned: Bool = false }
  where size > 0

// A parcel starts in the split that has most of it, or the earliest of those.
pub fn Parcel.new(take shares: List<Share>) -> Parcel {
  largest = shares.min_by(share => (-share.count, share.split)) else panic("a group has members")
  Parcel { size: shares.sum(share => share.count), start: largest.split, shares }
}

pub fn Parcel.pinned_to(take self, split: Size) -> Parcel {
  Parcel { ..self, start: split, is_pinned: true }
}

// How many examples have to move if the parcel's home is `split`.
pub fn Parcel.moves_to(self, split: Size) -> Int {
  @shares.sum(share => if share.split == split { 0 } else { share.count })
}

pub fn starting_homes(parcels: [Parcel]) -> List<Size> { parcels.map(parcel => parcel.start) }

// How many examples a split has, if each parcel is in its home.
pub spec fn load(parcels: [Parcel], homes: [Size], split: Int) -> Int {
  claim result == 0 or any at in 0..parcels.size { homes.get(at) == split }

  range_list(0, parcels.size).sum(at => if homes.get(at) == split { parcels[at].size } else { 0 })
}

type SizePlan {
  parcels: [Parcel],
  targets: [Size],
  homes: List<Size>,  // for each parcel
  excess: List<Int>,  // how far each split is above its target
}
  claim keeps_pins(@parcels, @homes)
  claim @excess.size == @targets.size and @excess.sum() == 0
  claim every split, excess in @excess { excess == load(@parcels, @homes, split) - @targets[split] }

// Returns a home for each parcel.
pub fn choose_homes(parcels: [Parcel], targets: [Size]) -> List<Size> {
  require targets.sum() == parcels.sum(parcel => parcel.size)
  claim keeps_pins_and_sizes(parcels, result, targets)

  // Splits that needn't change are only changed for a lower cost.
  claim if are_whole(parcels) and is_even(parcels, starting_homes(parcels), targets) {
    result == starting_homes(parcels)
      or SizePlan.new(parcels, result, targets).cost()
        < SizePlan.new(parcels, starting_homes(parcels), targets).cost()
  }

  found = SizePlan.new(parcels, search_by_size(parcels, targets), targets)
  today = SizePlan.new(parcels, starting_homes(parcels), targets)
  if today.may_stay() and today.cost() <= found.cost() { today.homes } else { found.homes }
}

// Whether having no moves would divide no group, and keep the rules on sizes.
pub fn may_stay(parcels: [Parcel], targets: [Size]) -> Bool {
  SizePlan.new(parcels, starting_homes(parcels), targets).may_stay()
}

fn search_by_size(parcels: [Parcel], targets: [Size]) -> List<Size> {
  claim keeps_pins_and_sizes(parcels, result, targets)

  var plan = SizePlan.new(parcels, settle_within_reach(parcels, targets), targets)
  plan.improve()
  if plan.excess.all(excess => excess == 0) { return plan.homes }

  // Small steps can't exchange a large parcel for hundreds of small ones, so try a fresh start too.
  var repacked = copy plan
  repacked.repack()
  repacked.settle()
  if repacked.cost() >= plan.cost() { return plan.homes }

  repacked.improve()
  repacked.homes
}

// Returns the homes that are suggested, except that the pinned parcels stay, and some others move
// on if the sizes would break their rules.
pub fn settle_near(parcels: [Parcel], suggested: [Size], targets: [Size]) -> List<Size> {
  require targets.sum() == parcels.sum(parcel => parcel.size)
  claim keeps_pins_and_sizes(parcels, result, targets)

  var plan = SizePlan.new(parcels, starting_homes(parcels), targets)
  for at, home in suggested {
    if not parcels[at].is_pinned { plan.move(at, home) }
  }

  plan.settle()
  plan.homes
}

// Aiming at targets that the pins rule out would have a split give up too many examples, and then
// take others back. So the search starts from these homes.
fn settle_within_reach(parcels: [Parcel], targets: [Size]) -> List<Size> {
  claim keeps_pins(parcels, result)

  sizes = sizes_within_reach(parcels, targets)
  var plan = SizePlan.new(parcels, starting_homes(parcels), sizes)
  plan.settle()
  plan.homes
}

// The sizes nearest the targets that leave each split room for its pinned parcels.
fn sizes_within_reach(parcels: [Parcel], targets: [Size]) -> List<Size> {
  var pinned = List<Size>.filled(targets.size, 0)
  for parcel in parcels {
    if parcel.is_pinned { pinned[parcel.start] += parcel.size }
  }

  splits = List.filled_by(targets.size, split => split)
  var sizes: List<Size> = splits.map(split => max(targets[split], pinned[split]))
  for _ in targets.sum()..sizes.sum() {
    giver = splits.max_by(split => (sizes[split] > pinned[split], sizes[split] - targets[split]))
    sizes[giver else panic("there are splits")] -= 1
  }

  sizes
}

// What both searches promise of the homes that they choose.
pub spec fn keeps_pins_and_sizes(parcels: [Parcel], homes: [Size], targets: [Size]) -> Bool {
  keeps_pins(parcels, homes)
    and is_even(parcels, homes, targets)
    and every split, target in targets {
      is_near_unless_pinned(load(parcels, homes, split) - target, parcels)
    }
}

// Whether each parcel has a home, and each pinned one is where it started.
pub spec fn keeps_pins(parcels: [Parcel], homes: [Size]) -> Bool {
  homes.size == parcels.size
    and every at, parcel in parcels { not parcel.is_pinned or homes[at] == parcel.start }
}

// Pins can hold a split at any distance from its target.
spec fn is_near_unless_pinned(excess: Int, parcels: [Parcel]) -> Bool {
  excess == 0
    or (any parcel in parcels { parcel.is_pinned })
    or any parcel in parcels { -parcel.size < excess < parcel.size }
}

// Whether no unpinned parcel could narrow the gap between its split's excess and another's by
// moving there.
pub spec fn is_even(parcels: [Parcel], homes: [Size], targets: [Size]) -> Bool {
  every from, from_target in targets {
    every to, to_target in targets {
      spec gap = (load(parcels, homes, from) - from_target) - (load(parcels, homes, to) - to_target)
      every at, parcel in parcels {
        parcel.is_pinned or homes.get(at) != from or gap <= parcel.size
      }
    }
  }
}

// Whether each parcel is all in one split today.
spec fn are_whole(parcels: [Parcel]) -> Bool {
  every parcel in parcels { parcel.shares.size == 1 }
}

spec fn is_movable(parcels: [Parcel], at: Int) -> Bool {
  0 <= at < parcels.size and not parcels[at].is_pinned
}

spec fn are_movable(parcels: [Parcel], positions: [Size]) -> Bool {
  every at in positions { is_movable(parcels, at) }
}

fn SizePlan.new(parcels: [Parcel], take homes: List<Size>, targets: [Size]) -> SizePlan {
  require targets.sum() == parcels.sum(parcel => parcel.size)
  proved require keeps_pins(parcels, homes)
  claim result.parcels == parcels and result.homes == old homes and result.targets == targets

  var excess: List<Int> = targets.map(target => -target)
  for at, parcel in parcels {
    invariant excess.sum() == parcels[..at].sum(done => done.size) - targets.sum()

    excess[homes[at]] += parcel.size
  }

  SizePlan { parcels, targets, homes, excess }
}

fn SizePlan.may_stay(self) -> Bool {
  claim result == (are_whole(@parcels) and is_even(@parcels, @homes, @targets))
  claim if result { keeps_pins_and_sizes(@parcels, @homes, @targets) }

  if @parcels.any(parcel => parcel.shares.size != 1) { return false }
  emptiest = @excess.find_min_by(excess => excess) else return true
  @parcels_that_narrow_gap(emptiest).is_empty()
}

fn SizePlan.move(edit self, at: Size, to: Size) {
  proved require is_movable(@parcels, at)

  @excess[@homes[at]] -= @parcels[at].size
  @excess[to] += @parcels[at].size
  @homes[at] = to
}

// How many more examples would have to move if a parcel's home were `to`.
fn SizePlan.extra_moves(self, at: Size, to: Size) -> Int {
  @parcels[at].moves_to(to) - @parcels[at].moves_to(@homes[at])
}

fn SizePlan.movable_in(self, split: Size) -> List<Size> {
  claim are_movable(@parcels, result)

  var found = List<Size>()
  for at, parcel in @parcels {
    if @homes[at] == split and not parcel.is_pinned { found.push(at) }
  }

  found
}

fn SizePlan.improve(edit self) {
  claim keeps_pins_and_sizes(@parcels, @homes, @targets)

  @settle()
  @trade()
  @settle()  // A trade may have opened a gap that a parcel outside the shortlists fits.
}

// Fills the splits from empty, with the pinned parcels first and then the largest. Each stays where
// it is if it's pinned or there's still room for it, and otherwise goes where there's the most.
fn SizePlan.repack(edit self) {
  var order: List<Size> = List.filled_by(@parcels.size, at => at)
  order.sort_by(at => {
    parcel = @parcels[at]
    (not parcel.is_pinned, -parcel.size, parcel.moves_to(@homes[at]))
  })

  var rooms: List<Int> = sizes_within_reach(@parcels, @targets).map(size => Int(size))
  for at in order {
    if not @parcels[at].is_pinned and @parcels[at].size > rooms[@homes[at]] {
      @move(at, rooms.find_max_by(room => room) else panic("the parcel is in a split"))
    }

    rooms[@homes[at]] -= @parcels[at].size
  }
}

// Moves parcels to the emptiest split for as long as any would narrow its gap from there, starting
// with the fullest split that has one. Each move lowers the sum of the squares of `excess`, so it
// ends.
fn SizePlan.settle(edit self) {
  claim keeps_pins_and_sizes(@parcels, @homes, @targets)

  loop {
    to = @excess.find_min_by(excess => excess) else return
    best = @parcels_that_narrow_gap(to).min_by(at => {
      (-@excess[@homes[at]], @parcels[at].size, @extra_moves(at, to))
    }) else return

    from = @homes[best]
    if @parcels[best].size <= @room(from, to) { @pour(from, to) } else { @move(best, to) }
  }
}

fn SizePlan.parcels_that_narrow_gap(self, to: Size) -> List<Size> {
  claim are_movable(@parcels, result)
  claim result.is_empty() == every at, parcel in @parcels {
    @excess[@homes[at]] - @excess[to] <= parcel.size or parcel.is_pinned
  }

  var found = List<Size>()
  for at, parcel in @parcels {
    if parcel.size < @excess[@homes[at]] - @excess[to] and not parcel.is_pinned { found.push(at) }
  }

  found
}

// How much can move before one of the two splits passes its target. If neither is above its target,
// they share what they're short of.
fn SizePlan.room(self, from: Size, to: Size) -> Int {
  if @excess[from] > 0 {
    min(@excess[from], -@excess[to])
  } else {
    (@excess[from] - @excess[to]) / 2
  }
}

// Fills the room between two splits, first with the parcels that add the fewest moves for their
// size.
fn SizePlan.pour(edit self, from: Size, to: Size) {
  cheapest_first = @movable_in(from).sorted_by(at => {
    parcel = @parcels[at]
    (F64(@extra_moves(at, to)) / F64(parcel.size), -parcel.size)
  })

  var room = @room(from, to)
  for at in cheapest_first {
    if @parcels[at].size > room { continue }
    room -= @parcels[at].size
    @move(at, to)
  }
}

// A plan's cost is its moves, plus this much for the square of each split's distance from its
// target. So a few moves are spent to make the sizes exact, but not thousands to gain one example.
pub const distance_weight = 10

fn distance_cost(excess: Int) -> i128 { i128(excess) * excess * distance_weight }

fn SizePlan.cost(self) -> i128 {
  var cost = @excess.sum(excess => distance_cost(excess))
  for at, home in @homes { cost += @parcels[at].moves_to(home) }
  cost
}

// A trade takes time in proportion to the number of parcels on offer, times their total size.
const shortlist_size = 64

// Moving one parcel at a time gets stuck when groups are large. So each pair of splits divides some
// of its parcels afresh, in the cheapest possible way, until no pair gains by that.
fn SizePlan.trade(edit self) {
  var offers = List.filled_by(@targets.size, split => @shortlist(split)), has_gained = true
  while replace(edit has_gained, false) {
    for second in 1..offers.size {
      for first in 0..second {
        invariant every offer in offers { are_movable(@parcels, offer) }

        offered = offers[first] + offers[second]
        goes_first = @cheaper_division(offered, first, second) else continue
        for index, at in offered {
          @move(at, if goes_first[index] { first } else { second })
        }

        offers[first] = offered.filter(at => @homes[at] == first)
        offers[second] = offered.filter(at => @homes[at] == second)
        has_gained = true
      }
    }
  }
}

// The parcels that a split offers. Different sizes make more totals, so it takes one of each size
// before a second of any, and prefers those that have the fewest examples there today.
fn SizePlan.shortlist(self, split: Size) -> List<Size> {
  claim are_movable(@parcels, result)

  var ranked = List<(Int, Size, Size)>()
  for size, same_size in @movable_in(split).group_by(at => @parcels[at].size) {
    invariant every each in ranked { is_movable(@parcels, each.2) }

    prove are_movable(@parcels, same_size)
    loosest_first = same_size.sorted_by(at => -@parcels[at].moves_to(split))
    for rank, at in loosest_first.first_items(shortlist_size) { ranked.push((rank, size, at)) }
  }

  ranked.sort()
  ranked.first_items(shortlist_size).map(((_, _, at)) => at)
}

// Says which of the offered parcels go to `first` in their cheapest division between two splits.
// Returns none if that's no cheaper than how they're divided now.
fn SizePlan.cheaper_division(self, offered: [Size], first: Size, second: Size) -> List<Bool>? {
  var items = List<Item>(), size_now = 0, moves_now = 0
  for at in offered {
    parcel = @parcels[at]
    item = Item { size: parcel.size, cost: parcel.moves_to(first) - parcel.moves_to(second) }
    items.push(item)
    if @homes[at] == first {
      (size_now, moves_now) = (size_now + item.size, moves_now + item.cost)
    }
  }

  divisions = Subsets.of(items)
  var best_size: Size? = none
  var best_cost = distance_cost(@excess[first]) + distance_cost(@excess[second]) + moves_now
  for size, fewest_moves in divisions.costs {
    moves = fewest_moves else continue
    gain = size - size_now
    cost = distance_cost(@excess[first] + gain) + distance_cost(@excess[second] - gain) + moves
    if cost < best_cost { (best_size, best_cost) = (size, cost) }
  }

  divisions.members(try best_size)
}
