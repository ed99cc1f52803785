import ../samples { Few, Sample, Weight, distances, example, examples_of }

test "groups stay whole, and the sizes are true and near those intended" (
  samples: List<Sample>,
  weights: [Weight; 3],
) {
  examples = examples_of(samples)
  proposal = propose(examples, groups.find_leaders(examples), 3, weights.map(each => Int(each)))
  var largest = 0
  for at, destination in proposal.destinations {
    group = distances(examples, at)
    expect group.all((other, _) => proposal.destinations[other] == destination)
    largest = max(largest, group.size)
  }

  expect proposal.largest_group == largest
  for split, sizes in proposal.sizes {
    expect sizes.now == examples.count(each => each.split == split)
    expect sizes.proposed == proposal.destinations.count(destination => destination == split)
    expect (sizes.intended * weights.sum() - examples.size * weights[split]).abs() < weights.sum()
    expect (sizes.proposed - sizes.intended).abs() < max(largest, 1)
  }
}

test "a divided group goes where most of it is, so that the fewest examples move" {
  (early, late) = each(("a", "b"), ("b", "a"))
  examples = [
    example(0, 1, 1, "a"),
    example(0, 2, 2, "b"),
    example(0, 3, 3, early),
    example(1, 4, 4, "a"),
    example(1, 5, 5, "b"),
    example(1, 6, 6, late),
  ]
  for at, to in propose(examples, groups.find_leaders(examples), 2, none).destinations {
    expect to == if examples[at].source == early { 0 } else { 1 }
  }
}

test "once a proposal is carried out, a new survey moves nothing" (samples: List<Sample>) {
  var examples = examples_of(samples)
  leaders = groups.find_leaders(examples)
  destinations = propose(examples, leaders, 3, none).destinations
  for at, destination in destinations { examples[at].split = destination }
  expect propose(examples, leaders, 3, none).destinations == destinations
}

test "a group goes to its pinned example, however little of it is there" {
  examples = [
    example(0, 1, 1, "a"),
    example(0, 2, 2, "a"),
    example(0, 3, 3, "a"),
    Example { ..example(1, 4, 3), is_pinned: true },
  ]
  expect propose(examples, groups.find_leaders(examples), 2, none, each(false, true)).destinations
    == [1, 1, 1, 1]
}

test "either two pins clash, or groups stay whole and no pinned example moves" (
  drawn: List<(Sample, Few)>,
  weights: [Weight; 3],
) {
  var examples = examples_of(drawn.map(each => each.0))
  for at, (_, number) in drawn { examples[at].is_pinned = number == 0 }
  leaders = groups.find_leaders(examples)
  pinned = List.filled_by(examples.size, at => at).filter(at => examples[at].is_pinned)
  has_clash = pinned.any(at => distances(examples, at).any((other, _) => {
    examples[other].is_pinned and examples[other].split != examples[at].split
  }))

  expect pins.find_clashes(examples, leaders).is_empty() == not has_clash
  if has_clash { return }

  destinations = propose(examples, leaders, 3, weights.map(each => Int(each))).destinations
  expect pinned.all(at => destinations[at] == examples[at].split)
  for at, destination in destinations {
    expect distances(examples, at).all((other, _) => destinations[other] == destination)
  }
}
