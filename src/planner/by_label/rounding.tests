import decimal
import ../../samples { Few, Weight, labeled_singles }

fn moves_to(counts: [List<Size>], labels: [Label]) -> Int {
  var moves = 0
  for at, label in labels {
    for split, quota in label.quotas { moves += max(quota.now - counts[at][split], 0) }
  }

  moves
}

fn is_rounding(counts: [List<Size>], labels: [Label], sizes: [Size]) -> Bool {
  for at, label in labels {
    if counts[at].sum() != label.members.size { return false }
    for split, quota in label.quotas {
      if not (quota.least <= counts[at][split] <= quota.most) { return false }
    }
  }

  List.filled_by(sizes.size, split => counts.sum(row => row[split])) == sizes
}

fn labels_and_sizes(now: [List<Size>], weights: [Int]) -> (List<Label>, List<Size>) {
  examples = labeled_singles(now)
  shares = decimal.split_by_weights(examples.size, weights) else panic("the weights are positive")
  sizes = shares.map(share => Size(share))
  (quotas.find(examples, sizes.size, sizes), sizes)
}

test "the counts are in range, and add up both ways" (now: List<[Few; 5]>, weights: [Weight; 5]) {
  (labels, sizes) = labels_and_sizes(
    now.map(row => row.map(count => Size(count))),
    weights.map(weight => Int(weight)),
  )
  expect is_rounding(round(labels, sizes), labels, sizes)
}

test "trying every rounding finds none with fewer moves" (
  now: [[Few; 3]; 3],
  weights: [Weight; 3],
) {
  (labels, sizes) = labels_and_sizes(
    now.map(row => row.map(count => Size(count))),
    weights.map(weight => Int(weight)),
  )
  moves = moves_to(round(labels, sizes), labels)
  for bits in 0..(1 << 9) {
    counts: List<List<Size>> = List.filled_by(labels.size, at => {
      List.filled_by(3, split => labels[at].quotas[split].least + ((bits >> (3 * at + split)) & 1))
    })

    expect not is_rounding(counts, labels, sizes) or moves <= moves_to(counts, labels)
  }
}
