import ./samples { Few, example }

type Animal = cat | dog

fn labeled(rows: [(Few, Animal?)]) -> List<Example> {
  List.filled_by(rows.size, at => {
    (contents, animal) = rows[at]
    Example { ..example(0, at, contents, "one source"), label: animal.map(each => "{each.name}") }
  })
}

test "only identical examples with different labels conflict" {
  examples = labeled([(0, :cat), (1, :cat), (2, :dog), (0, :dog), (1, none), (2, :dog), (0, :cat)])
  expect find_conflicts(examples) == [[0, 3, 6]]
}

test "agrees with comparing every pair" (rows: List<(Few, Animal?)>) {
  conflicts = find_conflicts(labeled(rows))
  expect conflicts.all(set => set.all(at => rows[at].0 == rows[set[0]].0))
  for at, (contents, label) in rows {
    disagrees = rows.any(other => other.0 == contents and other.1 is not none and other.1 != label)
    expect conflicts.count(set => set.has(at))
      == if label is not none and disagrees { 1 } else { 0 }
  }
}
