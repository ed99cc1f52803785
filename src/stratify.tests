// These tests go through `propose`, and work out the ticket's counts and cost for themselves.
import ./examples { Example }
import ./groups
import ./proposal { propose }
import ./samples { Few, example, labeled_singles }

// Examples, the splits' intended sizes if the user chose them, and the proposal by label.
data Outcome { examples: List<Example>, split_count: Size, sizes: List<Size>?, homes: List<Size> }

fn Outcome.of(take examples: List<Example>, split_count: Size, weights: [Int]? = none) -> Outcome {
  proposed = propose(examples, groups.find_leaders(examples), split_count, weights, true)
  sizes = weights.map(_ => proposed.sizes.map(each => each.intended))
  Outcome { examples, split_count, sizes, homes: proposed.destinations }
}

// How far each label's count in each split lies outside what's intended.
fn Outcome.distances(self) -> List<Int> {
  var counts = Map<Text?, List<(Int, Int)>>(), distances = List<Int>()
  for at, example in @examples {
    edit row = counts.get_or_insert(example.label, List.filled(@split_count, (0, 0)))
    row[example.split].0 += 1
    row[@homes[at]].1 += 1
  }

  for _, row in counts {
    for split, (now, proposed) in row {
      share = if @sizes is some(sizes) {
        F64(row.sum(each => each.0) * sizes[split]) / F64(@examples.size)
      } else {
        F64(now)
      }

      // 2.4 means 2 or 3, so the distance from the nearer of those drops the fraction.
      distances.push((F64(proposed) - share).abs().floor().to_int() else panic("it's finite"))
    }
  }

  distances
}

type Weight = Int where 1 <= it <= 9
type SplitCount = Size where 2 <= it <= 12

test "if no two examples are connected, every distance is 0" (
  now: List<[Few; 12]>,
  weights: [Weight; 12],
  split_count: SplitCount,
) {
  examples = labeled_singles(now.map(row => row[..split_count].map(count => Size(count))))
  outcome = Outcome.of(examples, split_count, weights[..split_count].map(weight => Int(weight)))
  expect outcome.distances().all(distance => distance == 0)
  expect Outcome.of(examples, split_count).homes == examples.map(each => each.split)
}

test "500 videos with every fifth frame in test leave each class its share there" {
  examples = List.filled_by(10_000, at => Example {
    ..example(if at % 5 == 4 { 1 } else { 0 }, at, at, "video {at / 20}"),
    label: "{at / 2000}",
  })

  homes = Outcome.of(examples, 2).homes
  expect homes.chunks(2000).map(class => class.count(home => home == 1))
    == [400, 400, 400, 400, 400]
}
