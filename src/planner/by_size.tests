import decimal
import random
import ../samples { Split, Weight }
import ./parcels { Share }
import ./settle { settle_near }

// `counts` says how many of the group's examples each split has.
fn parcel_of(counts: [Size]) -> Parcel {
  shares = List.filled_by(counts.size, split => Share { split, count: counts[split] })
  Parcel.new(shares.filter(share => share.count > 0))
}

fn homes(groups: [List<Size>], targets: [Size]) -> List<Size> {
  choose_homes(groups.map(counts => parcel_of(counts)), targets)
}

fn sizes_with(parcels: [Parcel], chosen: [Size], split_count: Size) -> List<Int> {
  var sizes = List.filled(split_count, 0)
  for at, parcel in parcels { sizes[chosen[at]] += parcel.size }
  sizes
}

fn sizes_after(groups: [List<Size>], targets: [Size]) -> List<Int> {
  parcels = groups.map(counts => parcel_of(counts))
  sizes_with(parcels, choose_homes(parcels, targets), targets.size)
}

// Examples that are connected to nothing, given how many of them each split has.
fn singles(counts: [Size]) -> List<List<Size>> {
  var groups = List<List<Size>>()
  for split, count in counts {
    groups.grow_by(count, List.filled_by(counts.size, at => if at == split { 1 } else { 0 }))
  }

  groups
}

test "clean splits of the right sizes are left alone" {
  expect homes([[3, 0], [0, 3], [1, 0], [0, 1]], [4, 4]) == [0, 1, 0, 1]
}

test "a group goes where most of it is, and a single example fills the gap" {
  expect homes([[3, 1], [4, 0], [1, 0], [0, 1]], [8, 2]) == [0, 0, 1, 1]
}

test "groups that have to move anyway are used before clean ones" {
  expect homes([[2, 0], [1, 1], [1, 1]], [4, 2]) == [0, 1, 0]
}

test "groups are swapped when no single move helps" {
  expect homes([[50, 0], [60, 0], [0, 40], [0, 50]], [110, 90]) == [0, 0, 1, 1]
  expect homes([[50, 0], [70, 0], [0, 40], [0, 55]], [110, 105]) == [1, 0, 0, 1]
}

test "thousands of examples aren't moved to gain one" {
  expect homes([[1000, 1], [0, 1000]], [1000, 1001]) == [0, 1]
}

test "a group that overfills one split doesn't keep the others from being evened out" {
  groups = singles([0, 100, 1400]) + [[8500, 0, 0]]
  expect sizes_after(groups, [8000, 1000, 1000]) == [8500, 750, 750]
}

test "a group that's too large for its split changes places with many single examples" {
  expect sizes_after(singles([5000, 0]) + [[400, 600]], [5400, 600]) == [5400, 600]
}

expect homes([], [0, 0]).is_empty()

type Count = Int where 0 <= it <= 12

fn targets_for(parcels: [Parcel], weights: [Int]) -> List<Size> {
  total = parcels.sum(parcel => parcel.size)
  shares = decimal.split_by_weights(total, weights) else panic("the weights are positive")
  shares.map(share => Size(share))
}

test "each parcel gets a home, and each split is near its target" (
  groups: List<(Count, Count, Count)>,
  weights: (Weight, Weight, Weight),
) {
  parcels = groups.filter(group => group != (0, 0, 0)).map(((a, b, c)) => parcel_of([a, b, c]))
  targets = targets_for(parcels, [weights.0, weights.1, weights.2])
  chosen = choose_homes(parcels, targets)
  expect chosen.size == parcels.size
  for split, size in sizes_with(parcels, chosen, 3) {
    distance = (size - targets[split]).abs()
    expect distance == 0 or parcels.any(parcel => distance < parcel.size)
  }
}

// The positions of the single examples that would leave their splits.
fn find_movers(parcels: [Parcel], chosen: [Size]) -> List<Size> {
  List
    .filled_by(parcels.size, at => Size(at))
    .filter(at => chosen[at] != parcels[at].shares[0].split)
}

type Crowd = Int where 0 <= it <= 600

test "single examples reach the exact sizes in the fewest moves" (
  counts: (Crowd, Crowd, Crowd),
  weights: (Weight, Weight, Weight),
) {
  now: List<Size> = [counts.0, counts.1, counts.2]
  parcels = singles(now).map(group => parcel_of(group))
  targets = targets_for(parcels, [weights.0, weights.1, weights.2])
  chosen = choose_homes(parcels, targets)
  movers = find_movers(parcels, chosen)
  for split, target in targets {
    expect chosen.count(home => home == split) == target
    expect now[split] - movers.count(at => parcels[at].shares[0].split == split)
      == min(now[split], target)
  }
}

// With twice as many singles as the largest group has examples, one of three splits always has room
// for the next group, and the singles fill what's left. That plan moves every example at worst.
test "where exact sizes are easy, a plan is only off if that's cheaper than moving everything" (
  drawn: [(Crowd, Crowd, Crowd); 3],
  split_with_singles: Split,
  weights: (Weight, Weight, Weight),
) {
  large: List<List<Size>> = drawn.filter(group => group != (0, 0, 0)).map(((a, b, c)) => [a, b, c])
  var counts = List<Size>.filled(3, 0)
  counts[split_with_singles] = 2 * (large.map(group => group.sum()).max() else 0)

  groups = large + singles(counts)
  targets = targets_for(groups.map(group => parcel_of(group)), [weights.0, weights.1, weights.2])
  var cost = 0
  for split, size in sizes_after(groups, targets) { cost += 10 * (size - targets[split]).pow(2) }
  expect cost <= targets.sum()
}

// The cost that README.md gives.
fn cost_of(groups: [List<Size>], targets: [Size], chosen: [Size]) -> Int {
  var sizes = List.filled(targets.size, 0), cost = 0
  for at, counts in groups {
    sizes[chosen[at]] += counts.sum()
    cost += counts.sum() - counts[chosen[at]]
  }

  for split, target in targets { cost += 10 * (sizes[split] - target).pow(2) }
  cost
}

// Every way to give the parcels homes in two splits, with the pinned ones staying.
fn assignments(parcels: [Parcel]) -> List<List<Size>> {
  List.filled_by(1 << parcels.size, bits => List.filled_by(parcels.size, at => {
    if parcels[at].is_pinned { parcels[at].start } else { Size((bits >> at) & 1) }
  }))
}

test "with two splits, trying every assignment finds none cheaper" (
  drawn: [(Count, Count); 8],
  weights: (Weight, Weight),
) {
  groups: List<List<Size>> = drawn.filter(group => group != (0, 0)).map(((a, b)) => [a, b])
  parcels = groups.map(counts => parcel_of(counts))
  targets = targets_for(parcels, [weights.0, weights.1])
  cost = cost_of(groups, targets, choose_homes(parcels, targets))
  for other in assignments(parcels) { expect cost <= cost_of(groups, targets, other) }
}

// Few inputs give two plans whose costs differ, so this draws many, and counts those that do.
test "of the two plans that the search finds, the cheaper is kept" {
  var rng = random.new(1), first_wins = 0, second_wins = 0
  for _ in 0..3000 {
    split_count = 3 + rng.below(2)
    groups = List
      .filled_by(3 + rng.below(5), _ => {
        List.filled_by(split_count, _ => Size(rng.below(2) * rng.below(12)))
      })
      .filter(counts => counts.sum() > 0)
    parcels = groups.map(counts => parcel_of(counts))
    targets = targets_for(parcels, List.filled_by(split_count, _ => 1 + rng.below(9)))
    kept = cost_of(groups, targets, choose_homes(parcels, targets))

    var plan = SizePlan.new(parcels, starting_homes(parcels), targets)
    improve(edit plan)
    first = cost_of(groups, targets, plan.homes)
    expect plan.cost() == first and kept <= first
    if plan.excess.all(excess => excess == 0) { continue }  // The search ends with exact sizes.

    repack(edit plan)
    settle(edit plan)
    second = cost_of(groups, targets, plan.homes)
    expect kept <= second
    if first < second { first_wins += 1 }
    if second < first { second_wins += 1 }
  }

  expect first_wins >= 20 and second_wins >= 20
}

// A group's examples in each split, and the split that it's pinned to if it has any there.
fn pinned_parcel(counts: [Size], pin: Size?) -> Parcel {
  parcel = parcel_of(counts)
  if pin is some(split) and counts[split] > 0 { parcel.pinned_to(split) } else { parcel }
}

test "pinned parcels stay, and moving any other wouldn't bring the sizes nearer" (
  drawn: List<([Count; 3], Split?, Split)>,
  weights: (Weight, Weight, Weight),
) {
  groups = drawn.filter(group => group.0.sum() > 0)
  parcels = groups.map(((counts, pin, _)) => pinned_parcel(counts.map(count => Size(count)), pin))
  targets = targets_for(parcels, [weights.0, weights.1, weights.2])
  suggested = groups.map(group => Size(group.2))
  for chosen in [choose_homes(parcels, targets), settle_near(parcels, suggested, targets)] {
    sizes = sizes_with(parcels, chosen, 3)
    excess = List.filled_by(3, split => sizes[split] - targets[split])
    for at, parcel in parcels {
      if parcel.is_pinned {
        expect chosen[at] == parcel.start
      } else {
        expect excess.all(other => excess[chosen[at]] - other <= parcel.size)
      }
    }
  }
}

test "with two splits, no assignment that keeps the pins is cheaper" (
  drawn: [(Count, Count, Split); 8],
  weights: (Weight, Weight),
) {
  kept = drawn.filter(((a, b, _)) => a + b > 0)
  groups: List<List<Size>> = kept.map(((a, b, _)) => [a, b])
  parcels = kept.map(((a, b, pin)) => pinned_parcel([a, b, 0], pin))
  targets = targets_for(parcels, [weights.0, weights.1])
  cost = cost_of(groups, targets, choose_homes(parcels, targets))
  for other in assignments(parcels) { expect cost <= cost_of(groups, targets, other) }
}

test "a large group changes places with the single examples that aren't pinned" {
  parcels = List.filled_by(5000, at => pinned_parcel([1, 0], if at < 700 { none } else { 0 }))
  chosen = choose_homes(parcels + [parcel_of([400, 600])], [5400, 600])
  expect chosen[..700].count(home => home == 1) == 600
  expect chosen[700..].all(home => home == 0)
}

test "where pins overfill a split, no other both gives and takes single examples" {
  var rng = random.new(2)
  for _ in 0..100 {
    now = List.filled_by(3 + rng.below(4), _ => Size(rng.below(600)))
    chances = now.map(_ => F64(rng.below(3)) / 2.0)
    parcels = singles(now).map(counts => {
      parcel = parcel_of(counts)
      if rng.chance(chances[parcel.start]) { parcel.pinned_to(parcel.start) } else { parcel }
    })

    chosen = choose_homes(parcels, targets_for(parcels, now.map(_ => 1 + rng.below(9))))
    movers = find_movers(parcels, chosen)
    givers = Set.of(movers.map(at => parcels[at].shares[0].split))
    expect movers.count(at => givers.has(chosen[at])) == 0
  }
}

test "three splits share what the pins leave them short of, in the fewest moves" {
  free = singles([0, 1000, 1000, 100]).map(counts => parcel_of(counts))
  parcels = List.filled(1900, pinned_parcel([1], 0)) + free
  chosen = choose_homes(parcels, [1000, 1000, 1000, 1000])
  expect sizes_with(parcels, chosen, 4) == [1900, 700, 700, 700]
  expect find_movers(parcels, chosen).size == 600
}
