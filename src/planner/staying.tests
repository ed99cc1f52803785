// Neither search proposes moves that cost more than they gain.
import random
import ../examples { Example }
import ../samples { example }
import ./outcomes { Outcome, draw, with_pins }

// The splits as they are today, to set beside the proposal.
fn Outcome.staying(self) -> Outcome { Outcome { ..self, homes: @examples.map(each => each.split) } }

// Whether the proposal has no moves, or costs less than having none.
fn Outcome.is_worth_its_moves(self) -> Bool {
  @homes == @staying().homes or @cost() < @staying().cost()
}

// What the same command proposes once its moves have been made.
fn second_outcome(take examples: List<Example>, weights: [Int], is_by_label: Bool) -> Outcome {
  for at, home in Outcome.of(examples, weights.size, weights, is_by_label).homes {
    examples[at].split = home
  }

  Outcome.of(examples, weights.size, weights, is_by_label)
}

test "once the moves are made, any further moves cost less than staying" {
  set_time_limit(120s)
  (is_by_label, chance_of_pin) = (each(true, false), each(0.0, 0.2))
  var rng = random.new(7)
  for _ in 0..if is_by_label { 150 } else { 1500 } {
    weights = List.filled_by(4 + rng.below(4), _ => 1 + rng.below(9))
    drawn = draw(edit rng, 8 + rng.below(30), 2 + rng.below(12), weights.size)
    outcome = second_outcome(with_pins(drawn, chance_of_pin), weights, is_by_label)
    expect outcome.staying().keeps_rule_on_sizes() and outcome.is_worth_its_moves()
    expect outcome.keeps_rule_on_sizes() and outcome.keeps_pins()
    cost = outcome.cost()
    expect not is_by_label or outcome.exchanges().all(exchanged => exchanged.cost() >= cost)
  }
}

// Each group is given by its split, its size and whether it's pinned.
fn whole_groups(given: [(Size, Size, Bool)]) -> List<Example> {
  var examples = List<Example>()
  for source, (split, size, is_pinned) in given {
    for _ in 0..size {
      at = examples.size
      examples.push(Example { ..example(split, at, at, "{source}"), is_pinned })
    }
  }

  examples
}

test "without labels, clean splits that pins overfill aren't moved for a tie or a dearer plan" {
  tie = whole_groups([
    (1, 1, true),
    (2, 3, false),
    (2, 7, false),
    (0, 1, false),
    (0, 8, false),
    (0, 1, false),
    (1, 1, true),
  ])
  dearer = whole_groups([
    (4, 4, true),
    (0, 4, false),
    (1, 3, false),
    (1, 3, false),
    (0, 2, false),
    (0, 9, false),
    (1, 4, false),
    (5, 2, false),
    (2, 2, false),
  ])
  (examples, weights) =
    each<(List<Example>, List<Int>)>((tie, [10, 1, 9, 1, 1]), (dearer, [15, 10, 2, 1, 1, 4]))
  outcome = Outcome.of(examples, weights.size, weights, is_by_label: false)
  expect outcome.staying().keeps_rule_on_sizes() and outcome.is_worth_its_moves()
}

// The search finds nothing cheaper than staying here, but one exchange is.
test "clean splits aren't left alone if an exchange would lower the cost" {
  // Each group is given by its split, and a letter for each example's label.
  given: List<(Size, Str)> = [
    (0, "cc"),
    (3, "ccccccccc"),
    (2, "cc"),
    (1, "dncccn"),
    (5, "n"),
    (0, "nnnc"),
    (3, "c"),
    (0, "cc"),
    (4, "ddddddd"),
    (5, "ddcn"),
    (4, "cccccc"),
  ]
  var examples = whole_groups(given.map(((split, letters)) => (split, letters.size, false)))
  for at, letter in given.flat_map(group => group.1.char_list()) { examples[at].label = "{letter}" }

  outcome = Outcome.of(examples, 6, [5, 4, 1, 6, 7, 3])
  expect outcome.staying().keeps_rule_on_sizes() and outcome.cost() < outcome.staying().cost()
  expect outcome.exchanges().all(exchanged => exchanged.cost() >= outcome.cost())
}
