// These tests go through `propose`, and hold the plan to the model in outcomes.tests.
import random
import ../examples { Example }
import ../groups
import ../samples { Few, Weight, example, labeled_singles }
import ./outcomes { Outcome, draw, with_pins }
import ./proposal { propose }

fn draw_outcome(
  edit rng: random.Rng,
  group_count: Size,
  largest: Size,
  split_count: Size,
  chance_of_pin: F64,
) -> Outcome {
  examples = with_pins(draw(edit rng, group_count, largest, split_count), chance_of_pin)
  weights = List.filled_by(split_count, _ => 1 + rng.below(9))
  Outcome.of(examples, split_count, if rng.chance(0.5) { weights } else { none })
}

type SplitCount = Size where 2 <= it <= 12

test "if no two examples are connected, every distance is 0" (
  now: List<[Few; 12]>,
  weights: [Weight; 12],
  split_count: SplitCount,
) {
  examples = labeled_singles(now.map(row => row[..split_count].map(count => Size(count))))
  outcome = Outcome.of(examples, split_count, weights[..split_count].map(weight => Int(weight)))
  expect outcome.distances().all(distance => distance == 0)
  expect Outcome.of(examples, split_count).homes == examples.map(each => each.split)
}

test "500 videos with every fifth frame in test leave each class its share there" {
  examples = List.filled_by(10_000, at => Example {
    ..example(if at % 5 == 4 { 1 } else { 0 }, at, at, "video {at / 20}"),
    label: "{at / 2000}",
  })

  homes = Outcome.of(examples, 2).homes
  expect homes.chunks(2000).map(class => class.count(home => home == 1))
    == [400, 400, 400, 400, 400]
}

test "exchanging two unpinned groups of one size, each with one label, never lowers the cost" {
  set_time_limit(120s)
  (chance_of_pin, rounds) = each((0.0, 150), (0.3, 300))
  var rng = random.new(1), tried = 0
  for _ in 0..rounds {
    outcome =
      draw_outcome(edit rng, 2 + rng.below(40), 1 + rng.below(5), 2 + rng.below(4), chance_of_pin)
    (cost, exchanges) = (outcome.cost(), outcome.exchanges())
    expect exchanges.all(exchanged => exchanged.cost() >= cost)
    tried += exchanges.size
  }

  expect tried > 5000
}

// Drawn cases seldom leave anything for the search's last exchanges to do, but this one does.
test "no exchange lowers the cost where there are many labels with few examples" {
  // Each patient is given by a label, and the split of each scan.
  given: List<(Str, List<Size>)> = [
    ("c9", [1, 0]),
    ("c12", [0, 0]),
    ("c15", [1]),
    ("c4", [1, 0]),
    ("c15", [1, 0]),
    ("c17", [1]),
    ("c4", [1]),
    ("c16", [0]),
    ("c17", [2]),
    ("c6", [0]),
    ("c16", [0]),
    ("c2", [0]),
    ("c4", [0, 0]),
    ("c9", [0, 1]),
    ("c10", [0]),
    ("c1", [0, 2]),
    ("c6", [0]),
    ("c3", [0, 0]),
    ("c4", [0]),
    ("c9", [1]),
    ("c12", [0, 0]),
    ("c15", [0, 1]),
    ("c15", [0, 0]),
    ("c10", [0]),
    ("c10", [0]),
  ]
  var examples = List<Example>()
  for patient, (label, splits) in given {
    for split in splits {
      at = examples.size
      examples.push(Example { ..example(split, at, at, "p{patient}_"), label })
    }
  }

  examples.sort_by(each => (each.split, each.label else "", each.source else ""))  // as if listed
  outcome = Outcome.of(examples, 3, [2, 1, 1])
  expect outcome.exchanges().all(exchanged => exchanged.cost() >= outcome.cost())
  expect outcome.cost() == 58
}

// The chances are that a scan has another label than its patient's, and is in another split.
fn patients(
  edit rng: random.Rng,
  chance_of_other_label: F64,
  chance_of_leak: F64,
) -> List<Example> {
  (label_odds, split_odds) = ([70.0, 20.0, 8.0, 2.0], [8.0, 1.0, 1.0])
  var examples = List<Example>()
  for patient in 0..2000 {
    (usual_label, usual_split) = (pick(edit rng, label_odds), pick(edit rng, split_odds))
    for _ in 0..rng.between(1, 19) {
      label = if rng.chance(chance_of_other_label) {
        pick(edit rng, label_odds)
      } else {
        usual_label
      }

      split = if rng.chance(chance_of_leak) { pick(edit rng, split_odds) } else { usual_split }
      at = examples.size
      examples.push(Example { ..example(split, at, at, "{patient}"), label: "{label}" })
    }
  }

  examples
}

fn pick(edit rng: random.Rng, odds: [F64]) -> Size {
  rng.weighted(odds) else panic("there are odds")
}

test "with 2,000 patients of 1 to 19 scans, no distance exceeds 2" {
  var rng = random.new(2)
  examples = patients(edit rng, each(0.0, 0.2, 1.0), each(0.1, 1.0))
  weights: List<Int>? = each(none, [70, 15, 15])
  expect Outcome.of(examples, 3, weights).distances().all(distance => distance <= 2)
}

test "many labels share what their large groups leave the splits short of" {
  examples = List.filled_by(3000, at => Example {
    ..example(0, at, at, "video {at / 10}"),
    label: "{at / 30}",
  })

  // Each label's three videos would be nearest its counts if they all stayed in the first split.
  outcome = Outcome.of(examples, 3, [8, 1, 1])
  expect outcome.homes.count(home => home == 1) == 300
  expect outcome.homes.chunks(30).all(label => label.count(home => home == 0) >= 20)
}

test "with a few groups, no plan that keeps the pins and the rule on sizes is cheaper" {
  chance_of_pin = each(0.0, 0.3, 1.0)
  var rng = random.new(3)
  for _ in 0..100 {
    outcome =
      draw_outcome(edit rng, 1 + rng.below(6), 1 + rng.below(8), 2 + rng.below(2), chance_of_pin)
    expect outcome.keeps_rule_on_sizes() and outcome.keeps_pins()

    (all, cost) = (outcome.unpinned_groups(), outcome.cost())
    var other = copy outcome
    for code in 0..outcome.split_count.pow(all.size) {
      for digit, group in all {
        home = code / outcome.split_count.pow(digit) % outcome.split_count
        for at in group { other.homes[at] = home }
      }

      expect not other.keeps_rule_on_sizes() or cost <= other.cost()
    }
  }
}

test "a group that's too large for its label's share changes places with many single examples" {
  var examples = labeled_singles([[5000, 0], [5000, 5000]])
  for frame in 0..1000 {
    (split, at) = (if frame < 400 { 0 } else { 1 }, examples.size)
    examples.push(Example { ..example(split, at, at, "video"), label: "0" })
  }

  expect Outcome.of(examples, 2).cost() == 600 + 600
}

test "the plan keeps the rule on sizes, and costs no more than the one that ignores labels" {
  chance_of_pin = each(0.0, 0.5)
  var rng = random.new(4)
  for _ in 0..60 {
    split_count = 2 + rng.below(4)
    drawn = draw(edit rng, 15 + rng.below(40), 2 + rng.below(60), split_count)
    examples = with_pins(drawn, chance_of_pin)
    outcome = Outcome.of(examples, split_count)
    plain = propose(examples, groups.find_leaders(examples), split_count, none).destinations
    expect outcome.keeps_rule_on_sizes() and outcome.keeps_pins()
    expect outcome.cost() <= Outcome { ..outcome, homes: plain }.cost()
  }
}

// The rare label has 30 in the second split, and needs 34. No one move or swap brings it nearer.
test "a rare label gets its counts where that takes several groups at once" {
  var examples = labeled_singles([[500, 500]])
  for source, (in_first, in_second) in [(0, 30), (13, 4), (17, 0), (60, 0)] {
    for frame in 0..in_first + in_second {
      (split, at) = (if frame < in_first { 0 } else { 1 }, examples.size)
      examples.push(Example { ..example(split, at, at, "{source}"), label: "rare" })
    }
  }

  expect Outcome.of(examples, 2).distances() == [0, 0, 0, 0]
}

test "where pins keep one label of single examples from its counts, the others make up the sizes" {
  var examples = labeled_singles([[400, 0], [400, 0], [400, 0]])
  for at in 0..400 { examples[at].is_pinned = true }
  homes = Outcome.of(examples, 2, [1, 1]).homes
  expect homes.chunks(400).map(label => label.count(home => home == 1)) == [0, 300, 300]
}

test "single examples get their counts if the pins only hold those that would stay anyway" {
  var rng = random.new(5)
  for _ in 0..20 {
    split_count = 2 + rng.below(4)
    weights = List.filled_by(split_count, _ => 1 + rng.below(9))
    var examples = labeled_singles(List.filled_by(1 + rng.below(20), _ => {
      weights.map(_ => Size(rng.below(12)))
    }))

    for at, home in Outcome.of(examples, split_count, weights).homes {
      examples[at].is_pinned = home == examples[at].split and rng.chance(0.8)
    }

    expect Outcome.of(examples, split_count, weights).distances().all(distance => distance == 0)
  }
}

test "with a tenth of 2,000 patients pinned, no distance exceeds 2" {
  var rng = random.new(6)
  examples = with_pins(patients(edit rng, each(0.0, 0.2), 0.1), 0.1)
  outcome = Outcome.of(examples, 3, [70, 15, 15])
  expect outcome.keeps_pins() and outcome.distances().all(distance => distance <= 2)
}
