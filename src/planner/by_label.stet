// The search by label, which is the one for --by-label. It chooses a home for each parcel, so that
// each label is near its intended counts too.
import ./by_label/descent
import ./by_label/exchange
import ./by_label/label_plan { LabelPlan, Portion, Prices }
import ./by_label/rearrange
import ./by_label/rounding
import ./by_size
import ./parcels { Parcel }
import ./quotas { Label }
import ./settle { settle_near }
import ./size_rules { keeps_pins_and_sizes }
import ./staying { should_stay }

// Returns a home for each parcel. `groups` has the positions of each parcel's examples.
pub fn choose_homes(
  parcels: [Parcel],
  groups: [List<Size>],
  labels: [Label],
  targets: [Size],
) -> List<Size> {
  require targets.sum() == parcels.sum(parcel => parcel.size)
  claim keeps_pins_and_sizes(parcels, result, targets)

  // Nothing is proved about the search itself, so settling has the last word on the sizes.
  settle_near(parcels, suggest_homes(parcels, mixes_of(groups, labels), labels, targets), targets)
}

fn suggest_homes(
  parcels: [Parcel],
  mixes: [List<Portion>],
  labels: [Label],
  targets: [Size],
) -> List<Size> {
  var plan = LabelPlan.new(parcels, mixes, labels, targets)
  counts = rounding.round(labels, targets)

  // Single examples reach any counts in one sweep, and the exchanges undo its needless moves. The
  // steps below would be wasted, and with many splits might give up a count to save moves. But pins
  // can put the counts out of reach, and then the sizes need those steps.
  if parcels.all(parcel => parcel.size == 1 and not parcel.is_pinned) {
    plan.aim_at(counts)
    _ = descent.sweep(edit plan, Prices { sizes: 0.0 })
    exchange.exchange_equals(edit plan)
    return plan.homes
  }

  found = search_by_label(plan, counts, targets)
  if not should_stay(parcels, targets, plan.cost(), found.cost()) { return found.homes }

  // The search did no better than staying, but no plan may leave an exchange that lowers the cost.
  exchange.exchange_equals(edit plan)
  plan.homes
}

fn search_by_label(take plan: LabelPlan, counts: [List<Size>], targets: [Size]) -> LabelPlan {
  plan.move_all(draft(plan, counts))
  approach_sizes(edit plan, counts.size)
  plan.move_all(settle_near(plan.parcels, plan.homes, targets))
  polish(edit plan)

  // The search that ignores labels is better at exact sizes, and sometimes that's worth more.
  var plain = copy plan
  plain.move_all(by_size.choose_homes(plan.parcels, targets))
  if plain.cost() >= plan.cost() { return plan }

  polish(edit plain)
  plain
}

fn mixes_of(groups: [List<Size>], labels: [Label]) -> List<List<Portion>> {
  var numbers = List<Size>.filled(groups.sum(group => group.size), 0)
  for number, label in labels {
    for at in label.members { numbers[at] = number }
  }

  groups.map(group => {
    runs = group.map(at => numbers[at]).sorted()
    runs.chunks_by(number => number).map(run => Portion { label: run[0], count: run.size })
  })
}

// Returns homes that bring each label near its `counts`. Those add up to the splits' sizes, so the
// sizes can be left out here, where they'd hold back a label that needs a move.
fn draft(today: LabelPlan, counts: [List<Size>]) -> List<Size> {
  var plan = copy today
  plan.aim_at(counts)
  spread_labels(edit plan)
  if plan.label_cost() == 0 { return plan.homes }

  // Small steps can't exchange a large parcel for hundreds of small ones, so try a fresh start too.
  var repacked = copy plan
  repacked.repack()
  if repacked.label_cost() >= plan.label_cost() { return plan.homes }

  spread_labels(edit repacked)
  if repacked.cost() < plan.cost() { repacked.homes } else { plan.homes }
}

// Moves are dear at first, and then ever cheaper, so that those that do the most good come first.
fn spread_labels(edit plan: LabelPlan) {
  var price = 4 * plan.label_cost().isqrt()
  while price > 1 {
    _ = descent.sweep(edit plan, Prices { moves: F64(price), sizes: 0.0 })
    price /= 2
  }

  descent.descend(edit plan, Prices { sizes: 0.0 })
}

// The sizes count for little at first, or the first labels that are met would make up all the gap.
fn approach_sizes(edit plan: LabelPlan, label_count: Size) {
  var discount = label_count
  while discount > 1 and plan.excess.any(excess => excess != 0) {
    _ = descent.sweep(edit plan, Prices { sizes: 1.0 / F64(discount) })
    discount /= 2
  }

  descent.descend(edit plan, Prices {})
}

// Each of these steps keeps the rule on sizes. The exchanges have to come last, so that none is
// left that would lower the cost.
fn polish(edit plan: LabelPlan) {
  descent.swap_equals(edit plan)
  rearrange.rearrange(edit plan)
  exchange.exchange_equals(edit plan)
}
