// Tries every way to place a few parcels at a time. Where groups are few and large, the best plan
// is often several steps away, through plans that are dearer or break the rule on sizes.
import random
import ./label_plan { LabelPlan }

// How many placements are tried, where each parcel has one label.
const budget = 600_000

// How many placements a sample may have, if there are too many parcels to try them all together.
const ways_for_sample = 1000

// The plan has to keep the rule on sizes, and still does afterward.
pub fn rearrange(edit plan: LabelPlan) {
  (positions, split_count) = (plan.movable(), plan.excess.size)
  if positions.is_empty() or split_count < 2 { return }
  portions = plan.mixes.sum(mix => mix.size)
  labels_each = positions.sum(at => plan.mixes[at].size) / positions.size
  if positions.size <= parcels_within(budget / labels_each, split_count) {
    return place_afresh(edit plan, positions)
  }

  var rng = random.new(0)  // The seed is fixed, so that the same input gives the same plan.
  sample_size = min(parcels_within(ways_for_sample, split_count), positions.size)

  // A round also scans all the parcels, at about a tenth of a placement for each of their labels.
  for _ in 0..budget / (labels_each * ways_for_sample + portions / 10) {
    place_afresh(edit plan, draw_sample(plan, positions, sample_size, edit rng))
  }
}

// About half of a sample has one label that's off its counts, or a rare label would never be
// mended.
fn draw_sample(plan: LabelPlan, positions: [Size], size: Size, edit rng: random.Rng) -> List<Size> {
  var sample = List<Size>()
  if rng.weighted(plan.label_costs().map(cost => F64(cost))) is some(label) {
    with_label = positions.filter(at => plan.mixes[at].any(portion => portion.label == label))
    sample = rng.sample(with_label, size / 2)
  }

  while sample.size < size { sample.push_unique(positions[rng.below(positions.size)]) }
  sample
}

// The most parcels that can be placed in no more than this many ways.
fn parcels_within(ways: Int, split_count: Size) -> Size {
  require split_count >= 2

  if ways < split_count { 0 } else { 1 + parcels_within(ways / split_count, split_count) }
}

// Gives the chosen parcels their cheapest homes that keep the rule on sizes.
fn place_afresh(edit plan: LabelPlan, chosen: [Size]) {
  var smallest = List.filled(plan.excess.size, Int.max_value())
  for at, home in plan.homes {
    if plan.parcels[at].is_pinned or chosen.has(at) { continue }
    smallest[home] = min(smallest[home], plan.parcels[at].size)
  }

  start = chosen.map(at => plan.homes[at])
  var best = copy start, best_change = 0.0, change = 0.0, digit = 0

  // The homes turn like the wheels of a counter, until they're all back where they started.
  while digit < chosen.size {
    at = chosen[digit]
    to = (plan.homes[at] + 1) % plan.excess.size
    change += plan.cost_of_move(at, to)
    plan.move(at, to)
    digit = if to == start[digit] { digit + 1 } else { 0 }
    if change < best_change and keeps_rule_on_sizes(plan, chosen, smallest) {
      (best, best_change) = (chosen.map(each => plan.homes[each]), change)
    }
  }

  for place, at in chosen { plan.move(at, best[place]) }
}

// Whether moving one parcel couldn't bring the sizes nearer. `smallest` has the size of each
// split's smallest parcel, apart from the chosen and the pinned ones.
fn keeps_rule_on_sizes(plan: LabelPlan, chosen: [Size], smallest: [Int]) -> Bool {
  lowest = plan.excess.min() else panic("there are splits")
  for split, excess in plan.excess {
    if excess - lowest > smallest[split] { return false }
  }

  chosen.all(at => plan.excess[plan.homes[at]] - lowest <= plan.parcels[at].size)
}
