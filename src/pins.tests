import ./samples { example }

// Each example is given by its source, its split and whether it's pinned.
fn clashes(given: [(Str, Size, Bool)]) -> List<(Size, Size)> {
  examples = List.filled_by(given.size, at => {
    (source, split, is_pinned) = given[at]
    Example { ..example(split, at, at, source), is_pinned }
  })

  find_clashes(examples, groups.find_leaders(examples))
}

test "pins don't clash within one split, or between groups" {
  expect clashes([("a", 0, false), ("a", 1, true), ("a", 1, true), ("b", 0, true)]).is_empty()
}

test "each group that's pinned in several splits has one clash" {
  expect clashes([("a", 0, false), ("a", 1, true), ("a", 2, true), ("a", 3, true)]) == [(1, 2)]
  expect clashes([("a", 0, true), ("b", 0, true), ("a", 1, true), ("b", 1, true)])
    == [(0, 2), (1, 3)]
}
