import ./samples { Sample, distances, example, examples_of }

test "connections of different kinds are followed through several steps" {
  examples = [
    example(0, 1, 1, "a"),
    example(0, 2, 2, "b"),
    example(1, 3, 3, "a"),
    example(1, 4, 3, "c"),
    example(2, 5, 5, "c"),
  ]
  expect find_leaders(examples) == [0, 1, 0, 0, 0]
}

test "having no source isn't a shared source" {
  expect find_leaders([example(0, 1, 1), example(1, 2, 2)]) == [0, 1]
}

expect find_leaders([]).is_empty()

test "a group has just the examples that a plain search reaches" (samples: List<Sample>) {
  examples = examples_of(samples)
  for at, leader in find_leaders(examples) { expect distances(examples, at).keys().min() == leader }
}

expect gather([0, 1, 0, 3, 1]) == [[0, 2], [1, 4], [3]]
