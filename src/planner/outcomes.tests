// A slow model that the tests of both searches share. It runs `propose`, and then works out the
// counts, the cost and the rules for itself, as README.md gives them.
import random
import ../examples { Example }
import ../groups
import ../samples { example }
import ./proposal { propose }

// Examples, the splits' intended sizes if the user chose them, and the proposal.
pub data Outcome {
  examples: List<Example>,
  split_count: Size,
  sizes: List<Size>?,
  is_by_label: Bool,
  homes: List<Size>,
}

pub fn Outcome.of(
  take examples: List<Example>,
  split_count: Size,
  weights: [Int]? = none,
  is_by_label: Bool = true,
) -> Outcome {
  proposed = propose(examples, groups.find_leaders(examples), split_count, weights, is_by_label)
  sizes = weights.map(_ => proposed.sizes.map(each => each.intended))
  Outcome { examples, split_count, sizes, is_by_label, homes: proposed.destinations }
}

// How far each label's count in each split lies outside what's intended.
pub fn Outcome.distances(self) -> List<Int> {
  var counts = Map<Text?, List<(Int, Int)>>(), distances = List<Int>()
  for at, example in @examples {
    edit row = counts.get_or_insert(example.label, List.filled(@split_count, (0, 0)))
    row[example.split].0 += 1
    row[@homes[at]].1 += 1
  }

  for _, row in counts {
    for split, (now, proposed) in row {
      share = if @sizes is some(sizes) {
        F64(row.sum(each => each.0) * sizes[split]) / F64(@examples.size)
      } else {
        F64(now)
      }

      // 2.4 means 2 or 3, so the distance from the nearer of those drops the fraction.
      distances.push((F64(proposed) - share).abs().floor().to_int() else panic("it's finite"))
    }
  }

  distances
}

pub fn Outcome.cost(self) -> Int {
  distances = if @is_by_label { @distances() + @excess() } else { @excess() }
  var cost = 10 * distances.sum(distance => distance * distance)
  for at, example in @examples {
    if @homes[at] != example.split { cost += 1 }
  }

  cost
}

// How far each split is above its intended size.
fn Outcome.excess(self) -> List<Int> {
  List.filled_by(@split_count, split => {
    now = @examples.count(each => each.split == split)
    @homes.count(home => home == split) - if @sizes is some(sizes) { sizes[split] } else { now }
  })
}

// The positions of each source's examples.
fn Outcome.groups(self) -> List<List<Size>> {
  List.filled_by(@examples.size, at => Size(at)).group_by(at => @examples[at].source).values()
}

pub fn Outcome.unpinned_groups(self) -> List<List<Size>> {
  @groups().filter(group => not group.any(at => @examples[at].is_pinned))
}

// The rule on sizes: unless there are pins, each split is off by less than the largest group, and
// moving any one unpinned group wouldn't bring the sizes nearer.
pub fn Outcome.keeps_rule_on_sizes(self) -> Bool {
  (excess, all) = (@excess(), @unpinned_groups())
  is_near = excess.all(each => all.any(group => each.abs() < group.size))
  all.all(group => {
    from = excess[@homes[group[0]]]
    excess.all(to => {
      (from - group.size).pow(2) + (to + group.size).pow(2) >= from.pow(2) + to.pow(2)
    })
  }) and (is_near or @examples.any(each => each.is_pinned))
}

pub fn Outcome.keeps_pins(self) -> Bool {
  for at, example in @examples {
    if example.is_pinned and @homes[at] != example.split { return false }
  }

  true
}

// The plans that exchange two unpinned groups of one size, each with one label.
pub fn Outcome.exchanges(self) -> List<Outcome> {
  with_one_label = @unpinned_groups()
    .filter(group => group.all(at => @examples[at].label == @examples[group[0]].label))
  var found = List<Outcome>()
  for a in with_one_label {
    for b in with_one_label {
      if a.size != b.size or @homes[a[0]] >= @homes[b[0]] { continue }
      var exchanged = copy self
      for at in a { exchanged.homes[at] = @homes[b[0]] }
      for at in b { exchanged.homes[at] = @homes[a[0]] }
      found.push(exchanged)
    }
  }

  found
}

// Pins one example in each of some groups. It has its own generator, so that the same groups are
// drawn with pins as without.
pub fn with_pins(take examples: List<Example>, chance: F64) -> List<Example> {
  var rng = random.new(examples.size)
  for group in List
      .filled_by(examples.size, at => at)
      .group_by(at => examples[at].source)
      .values() {
    examples[group[rng.below(group.size)]].is_pinned = rng.chance(chance)
  }

  examples
}

// Draws groups of up to `largest` examples. Some are divided today, and some have several labels.
pub fn draw(
  edit rng: random.Rng,
  group_count: Size,
  largest: Size,
  split_count: Size,
) -> List<Example> {
  names: List<Text?> = ["cat", "dog", none, "owl"]
  label_count = 1 + rng.below(names.size)
  var examples = List<Example>()
  for source in 0..group_count {
    var split = rng.below(split_count), label = rng.below(label_count)
    (is_divided, is_mixed) = (rng.chance(0.5), rng.chance(0.25))
    for _ in 0..=rng.below(largest) {
      if is_divided { split = rng.below(split_count) }
      if is_mixed { label = rng.below(label_count) }
      at = examples.size
      examples.push(Example { ..example(split, at, at, "{source}"), label: names[label] })
    }
  }

  examples
}
