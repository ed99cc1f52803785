// Proposes a split for every example. This is the way into the planner, where each group becomes a
// parcel, one of two searches gives each parcel a home, and each example goes to its parcel's home.
//
// by_size.stet is the search without --by-label. It works on a SizePlan.
//   by_size/trade       divides some of two splits' parcels afresh
//   by_size/subsets     is the knapsack that a trade solves
//
// by_label.stet is the search with it. It works on a LabelPlan, and tries by_size's plan too.
//   by_label/label_plan is a SizePlan's counterpart, which also counts each label in each split
//   by_label/rounding   chooses one count to aim at from each of the quotas' ranges
//   by_label/descent    moves one parcel, or swaps two, whenever the cost falls
//   by_label/rearrange  tries every way to place a few parcels at a time
//   by_label/exchange   exchanges parcels of one size, until the rule on exchanges holds
//
// The other files serve both searches, or the proposal itself.
//   parcels             says what a search knows about a group
//   quotas              works out each label's intended counts
//   cost                says what a distance from an intended size costs
//   size_rules          states the rules on sizes and pins, which both searches are proved to keep
//   size_plan           has the SizePlan, which keeps the homes and the sizes in step
//   settle              moves parcels until the rules on sizes hold
//   staying             decides whether no moves would be better than the plan that was found
//   lemmas/proposal     carries the claims on parcels over to the examples
part lemmas/proposal

import decimal
import ../examples { Example }
import ../groups
import ../pins
import ./by_label
import ./by_size
import ./parcels { Parcel, Share }
import ./quotas { Label }
import ./size_rules

// A split's size, in examples.
pub data Sizes { now: Size, intended: Size, proposed: Size }

// There's a destination for each example, and there are sizes for each split.
pub data Proposal {
  destinations: List<Size>,
  sizes: List<Sizes>,
  largest_group: Size,
  labels: List<Label>?,  // only if it's by label
}

spec fn group_size(examples: [Example], at: Int) -> Int {
  range_list(0, examples.size).count(other => groups.are_connected(examples, at, other))
}

// Whether `size` is that of the largest group, or 0 if there are no examples.
spec fn is_largest_group(size: Int, examples: [Example]) -> Bool {
  (every at in 0..examples.size { group_size(examples, at) <= size })
    and (size == 0 or any at in 0..examples.size { group_size(examples, at) == size })
}

// Whether the sizes are true counts, and unless there are pins, each split is at its intended size,
// or off by less than the largest group.
pub spec fn Proposal.has_true_and_near_sizes(self, examples: [Example]) -> Bool {
  is_largest_group(@largest_group, examples)
    and (every destination in @destinations { destination < @sizes.size })
    and every split, sizes in @sizes {
      sizes.now == examples.count(example => example.split == split)
        and sizes.proposed == @destinations.count(destination => destination == split)
        and (sizes.proposed == sizes.intended
          or -@largest_group < sizes.proposed - sizes.intended < @largest_group
          or any example in examples { example.is_pinned })
    }
}

spec fn Sizes.excess(self) -> Int { @proposed - @intended }

spec fn is_group_pinned(examples: [Example], at: Int) -> Bool {
  any other, example in examples {
    example.is_pinned and groups.are_connected(examples, at, other)
  }
}

// Whether no group without a pin could even out its split and another by moving there. The bound
// above is loose when one group is huge, and this holds each of the others to its own size.
pub spec fn Proposal.has_even_sizes(self, examples: [Example]) -> Bool {
  every at, destination in @destinations {
    destination < @sizes.size and every other in @sizes {
      @sizes[destination].excess() - other.excess() <= group_size(examples, at)
        or is_group_pinned(examples, at)
    }
  }
}

// Whether each intended size is the split's share of `total`, rounded up or down, or with no
// weights its size today.
pub spec fn Proposal.intends(self, weights: [Int]?, total: Int) -> Bool {
  if weights is some(given) {
    given.size == @sizes.size and every split, sizes in @sizes {
      -given.sum() < sizes.intended * given.sum() - total * given[split] < given.sum()
    }
  } else {
    every sizes in @sizes { sizes.intended == sizes.now }
  }
}

// Whether every example's label is there, with a true quota for each split.
pub spec fn Proposal.has_right_labels(self, examples: [Example], has_weights: Bool) -> Bool {
  labels = @labels else return true
  intended = @sizes.map(sizes => sizes.intended)
  (every example in examples {
    any label in labels { label.name == example.label }
  })
    and every label in labels {
      label.quotas.size == @sizes.size
        and if has_weights {
          label.is_right(examples, intended)
        } else {
          label.is_right(examples, none)
        }
    }
}

// `weights` are the splits' intended proportions. With none, the splits keep their sizes.
pub fn propose(
  examples: [Example],
  leaders: [Size],
  split_count: Size,
  weights: [Int]?,
  is_by_label: Bool = false,
) -> Proposal {
  proved require groups.are_leaders(leaders, examples) and not pins.has_clash(examples)
  require if weights is some(given) { given.size == split_count }
  claim groups.keeps_groups(result.destinations, examples)
  claim pins.are_kept(result.destinations, examples)
  claim result.sizes.size == split_count and result.has_true_and_near_sizes(examples)
  claim result.has_even_sizes(examples)
  claim result.intends(weights, examples.size)
  claim (result.labels is not none) == is_by_label
  claim result.has_right_labels(examples, weights is not none)

  now = count_by_split(examples.map(example => example.split), split_count)
  intended = if weights is some(given) { apportion(examples.size, given) } else { copy now }
  labels = if is_by_label {
    quotas.find(examples, split_count, if weights is none { none } else { intended })
  } else {
    none
  }

  gathered = groups.gather(leaders)
  parcels = gathered.map(group => parcel_of(examples, group))
  homes = if labels is some(given) {
    by_label.choose_homes(parcels, gathered, given, intended)
  } else {
    by_size.choose_homes(parcels, intended)
  }

  destinations = destinations_of(leaders, gathered, parcels, homes)
  largest_group = parcels.map(parcel => parcel.size).max() else 0
  proof largest_parcel_is_largest_group(examples, leaders, gathered, largest_group)
  proof examples_have_parcels(examples, leaders, gathered, parcels, homes, destinations)
  proof pinned_examples_stay(examples, leaders, gathered, parcels, homes, destinations)

  proposed = count_by_split(destinations, split_count)
  proposal = Proposal {
    destinations,
    sizes: List.filled_by(split_count, split => {
      Sizes { now: now[split], intended: intended[split], proposed: proposed[split] }
    }),
    largest_group,
    labels,
  }

  // Without this, the proof only just passes.
  proof even_parcels_make_even_proposal(proposal, examples, parcels, homes, intended)
  proposal
}

// Sends each example to the home of its group's parcel.
fn destinations_of(
  leaders: [Size],
  gathered: [List<Size>],
  parcels: [Parcel],
  homes: [Size],
) -> List<Size> {
  proved require groups.are_all_groups(gathered, leaders), groups.count_each_once(gathered, leaders)
  proved require parcels.size == gathered.size, homes.size == gathered.size
  proved require every index, group in gathered { parcels[index].size == group.size }
  claim result.size == leaders.size
  claim every index, group in gathered {
    every at in group { result[at] == homes[index] }
  }

  claim every split: Size {
    result.count(each => each == split) == size_rules.load(parcels, homes, split)
  }

  claim every a in 0..leaders.size {
    every b in 0..leaders.size {
      if leaders[a] == leaders[b] { result[a] == result[b] }
    }
  }

  var homes_by_leader = List<Size>.filled(leaders.size, 0)
  for index, group in gathered { homes_by_leader[leaders[group[0]]] = homes[index] }

  destinations: List<Size> = leaders.map(leader => homes_by_leader[leader])
  prove every split: Size {
    destinations.count(each => each == split) == size_rules.load(parcels, homes, split)
  } by {
    loads_are_counts(destinations, gathered, parcels, homes, split)
  }

  destinations
}

fn count_by_split(splits: [Size], split_count: Size) -> List<Size> {
  claim result.size == split_count
    and every split, count in result { count == splits.count(each => each == split) }
  claim every split in splits { split < split_count }

  var counts = List<Size>.filled(split_count, 0)
  for split in splits { counts[split] += 1 }
  counts
}

fn apportion(total: Size, weights: [Int]) -> List<Size> {
  shares = decimal.split_by_weights(total, weights) else panic("the weights are positive")
  shares.map(share => Size(share))
}

// Whether the parcel is pinned just if one of the group's examples is, and to such a one's split.
spec fn has_pin_of(parcel: Parcel, group: [Size], examples: [Example]) -> Bool {
  (every at in group { at < examples.size })
    and if parcel.is_pinned {
      any at in group {
        examples[at].is_pinned and examples[at].split == parcel.start
      }
    } else {
      every at in group { not examples[at].is_pinned }
    }
}

fn parcel_of(examples: [Example], group: [Size]) -> Parcel {
  claim result.size == group.size
  claim has_pin_of(result, group, examples)

  var counts = Map<Size, Int>()
  for done, at in group {
    invariant counts.values().sum() == done and every _, count in counts { 0 <= count <= done }

    counts.increment(examples[at].split)
  }

  parcel = Parcel.new(counts.map((split, count) => Share { split, count }))
  pinned = group.first_where(at => examples[at].is_pinned) else return parcel
  parcel.pinned_to(examples[pinned].split)
}
