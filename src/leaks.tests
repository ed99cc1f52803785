import ./groups as grouping
import ./samples { Sample, distances, example, examples_of }

fn contaminated(examples: [Example]) -> List<Contaminated> {
  find_contaminated(examples, grouping.find_leaders(examples))
}

test "a chain gives each file and each reason on the way to the earlier split" {
  examples = [example(0, 1, 1, "a"), example(1, 1, 1, "b"), example(1, 2, 2, "b"), example(1, 3, 2)]
  group = contaminated(examples)[0]
  expect group.leaks() == [1, 2, 3]
  expect group.chain(3) == [
    Step { reason: :same_contents, to: 2 },
    Step { reason: :same_source, to: 1 },
    Step { reason: :same_file, to: 0 },
  ]
}

test "copies inside one split aren't a leak" {
  expect contaminated([example(0, 1, 1), example(0, 2, 1), example(1, 3, 3)]).is_empty()
}

test "an example leaks when it reaches an earlier split, and no chain is shorter" (
  samples: List<Sample>,
) {
  examples = examples_of(samples)
  var expected = Map<Text, (Int, Int)>(), found = Map<Text, (Int, Int)>()
  for at, start in examples {
    nearest = distances(examples, at).map((to, steps) => (Int(examples[to].split), steps)).min()
      else panic("an example reaches itself")
    if nearest.0 < start.split { expected[start.path] = nearest }
  }

  for group in contaminated(examples) {
    for leak in group.leaks() {
      chain = group.chain(leak)
      end = group.members[chain[chain.size - 1].to]
      found[group.members[leak].path] = (end.split, chain.size)
    }
  }

  expect found == expected
}
