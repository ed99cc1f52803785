// The lemmas that carry the searches' claims on parcels over to the proposal's examples.
part of proposal

proof fn group_size_by_leader(examples: [Example], leaders: [Size], at: Int) {
  require groups.are_leaders(leaders, examples), 0 <= at < examples.size
  claim group_size(examples, at) == leaders.count(leader => leader == leaders[at])
}

proof fn largest_parcel_is_largest_group(
  examples: [Example],
  leaders: [Size],
  gathered: [List<Size>],
  largest: Int,
) {
  require groups.are_leaders(leaders, examples),
    groups.are_all_groups(gathered, leaders),
    groups.count_each_once(gathered, leaders)
  require every group in gathered { group.size <= largest }
  require largest == 0 or any group in gathered { group.size == largest }
  claim is_largest_group(largest, examples)

  prove every at in 0..examples.size {
    group_size(examples, at) == leaders.count(leader => leader == leaders[at])
  } by {
    group_size_by_leader(examples, leaders, at)
  }

  prove every group in gathered { group_size(examples, group[0]) == group.size }
}

proof fn examples_have_parcels(
  examples: [Example],
  leaders: [Size],
  gathered: [List<Size>],
  parcels: [Parcel],
  homes: [Size],
  destinations: [Size],
) {
  require groups.are_leaders(leaders, examples),
    groups.are_all_groups(gathered, leaders),
    groups.count_each_once(gathered, leaders)
  require parcels.size == gathered.size,
    homes.size == gathered.size,
    destinations.size == examples.size
  require every index, group in gathered {
    parcels[index].size == group.size
      and has_pin_of(parcels[index], group, examples)
      and every at in group { destinations[at] == homes[index] }
  }

  claim every at, destination in destinations {
    any index, parcel in parcels {
      homes.get(index) == destination
        and parcel.size == group_size(examples, at)
        and (not parcel.is_pinned or is_group_pinned(examples, at))
    }
  }

  prove every at in 0..examples.size {
    group_size(examples, at) == leaders.count(leader => leader == leaders[at])
  }
}

proof fn even_parcels_make_even_proposal(
  proposal: Proposal,
  examples: [Example],
  parcels: [Parcel],
  homes: [Size],
  intended: [Size],
) {
  require size_rules.is_even(parcels, homes, intended), proposal.sizes.size == intended.size
  require every split, sizes in proposal.sizes {
    sizes.excess() == size_rules.load(parcels, homes, split) - intended[split]
  }

  require every at, destination in proposal.destinations {
    destination < intended.size and any index, parcel in parcels {
      homes.get(index) == destination
        and parcel.size == group_size(examples, at)
        and (not parcel.is_pinned or is_group_pinned(examples, at))
    }
  }

  claim proposal.has_even_sizes(examples)
}

proof fn pinned_examples_stay(
  examples: [Example],
  leaders: [Size],
  gathered: [List<Size>],
  parcels: [Parcel],
  homes: [Size],
  destinations: [Size],
) {
  require groups.are_leaders(leaders, examples), groups.are_all_groups(gathered, leaders)
  require not pins.has_clash(examples), size_rules.keeps_pins(parcels, homes)
  require parcels.size == gathered.size, destinations.size == examples.size
  require every index, group in gathered {
    has_pin_of(parcels[index], group, examples)
      and every at in group { destinations[at] == homes[index] }
  }

  claim pins.are_kept(destinations, examples)
  claim every parcel in parcels {
    not parcel.is_pinned or any example in examples { example.is_pinned }
  }
}

proof fn loads_are_counts(
  destinations: [Size],
  gathered: [List<Size>],
  parcels: [Parcel],
  homes: [Size],
  split: Int,
) {
  require parcels.size == gathered.size, homes.size == gathered.size
  require every index, group in gathered {
    parcels[index].size == group.size and every at in group { destinations.get(at) == homes[index] }
  }

  claim gathered.sum(group => groups.count_in(group, destinations, split))
    == size_rules.load(parcels, homes, split)

  if parcels.size > 0 {
    last = parcels.size - 1
    loads_are_counts(destinations, gathered[..last], parcels[..last], homes[..last], split)
  }
}
