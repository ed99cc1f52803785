// Chooses a split for each group, so that each label is near its intended counts too. The search
// only suggests homes, and balance has the last word on the sizes.
import ./balance { Parcel }
import ./descent
import ./exchange
import ./quotas { Label }
import ./rearrange
import ./rounding
import ./tally { Portion, Prices, Tally }

// Returns a home for each parcel. `groups` has the positions of each parcel's examples.
pub fn choose_homes(
  parcels: [Parcel],
  groups: [List<Size>],
  labels: [Label],
  targets: [Size],
) -> List<Size> {
  mixes = mixes_of(groups, labels)

  // Counts that are right by label and add up to the targets make the sizes right too. So the
  // sizes can be left out at first, and don't hold back a label that needs a move.
  var draft = Tally.new(parcels, mixes, labels, targets)
  draft.aim_at(rounding.round(labels, targets))
  spread_labels(edit draft)

  var plan = Tally.new(parcels, mixes, labels, targets)
  plan.move_all(draft.homes)
  approach_sizes(edit plan, labels.size)

  // From here on the plan keeps the rule on sizes.
  plan.move_all(balance.settle_near(parcels, plan.homes, targets).map(parcel => parcel.home))
  descent.swap_equals(edit plan)
  rearrange.rearrange(edit plan)
  exchange.exchange_equals(edit plan)
  plan.homes
}

fn mixes_of(groups: [List<Size>], labels: [Label]) -> List<List<Portion>> {
  var numbers = List<Size>.filled(groups.sum(group => group.size), 0)
  for number, label in labels {
    for at in label.members { numbers[at] = number }
  }

  groups.map(group => {
    runs = group.map(at => numbers[at]).sorted()
    runs.chunks_by(number => number).map(run => Portion { label: run[0], count: run.size })
  })
}

// Moves are dear at first, and then ever cheaper, so that those that do the most good come first.
fn spread_labels(edit plan: Tally) {
  var price = 4 * plan.label_cost().isqrt()
  while price > 1 {
    _ = descent.sweep(edit plan, Prices { moves: F64(price), sizes: 0.0 })
    price /= 2
  }

  descent.descend(edit plan, Prices { sizes: 0.0 })
}

// The sizes count for little at first, or the first labels that are met would make up all the gap.
fn approach_sizes(edit plan: Tally, label_count: Size) {
  var discount = label_count
  while discount > 1 and plan.excess.any(excess => excess != 0) {
    _ = descent.sweep(edit plan, Prices { sizes: 1.0 / F64(discount) })
    discount /= 2
  }

  descent.descend(edit plan, Prices {})
}
