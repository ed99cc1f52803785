// Proposes a split for every example.
import decimal
import ./balance { Parcel, Share }
import ./examples { Example }
import ./groups

// A split's size, in examples.
pub data Sizes { now: Size, intended: Size, proposed: Size }

// There's a destination for each example, and there are sizes for each split.
pub data Proposal { destinations: List<Size>, sizes: List<Sizes>, largest_group: Size }

// `weights` are the splits' intended proportions. With none, the splits keep their sizes.
pub fn propose(
  examples: [Example],
  leaders: [Size],
  split_count: Size,
  weights: [Int]?,
) -> Proposal {
  proved require groups.are_leaders(leaders, examples)
  claim groups.keeps_groups(result.destinations, examples)

  now = tally(examples.map(example => example.split), split_count)
  intended = if weights is some(given) { apportion(examples.size, given) } else { copy now }
  gathered = groups.gather(leaders)
  parcels = balance.balance(gathered.map(group => parcel_of(examples, group)), intended)

  var homes_by_leader: List<Size> = examples.map(example => example.split)
  for at, group in gathered { homes_by_leader[group[0]] = parcels[at].home }
  destinations: List<Size> = leaders.map(leader => homes_by_leader[leader])

  proposed = tally(destinations, split_count)
  Proposal {
    destinations,
    sizes: List.filled_by(split_count, split => {
      Sizes { now: now[split], intended: intended[split], proposed: proposed[split] }
    }),
    largest_group: parcels.map(parcel => parcel.size).max() else 0,
  }
}

fn tally(splits: [Size], split_count: Size) -> List<Size> {
  var counts = List<Size>.filled(split_count, 0)
  for split in splits { counts[split] += 1 }
  counts
}

fn apportion(total: Size, weights: [Int]) -> List<Size> {
  shares = decimal.split_by_weights(total, weights) else panic("the weights are positive")
  shares.map(share => Size(share))
}

fn parcel_of(examples: [Example], group: [Size]) -> Parcel {
  var counts = Map<Size, Int>()
  for at in group { counts.increment(examples[at].split) }
  Parcel.new(counts.map((split, count) => Share { split, count }))
}
