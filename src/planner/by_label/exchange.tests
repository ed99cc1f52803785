import random
import ../parcels { Parcel, Share }
import ../quotas { Label, Quota }
import ./label_plan { Portion }

fn draw_parcel(edit rng: random.Rng, split_count: Size) -> Parcel {
  splits: List<Size> = List.filled_by(1 + rng.below(4), _ => rng.below(split_count))
  Parcel.new(splits.group_by(split => split).map((split, all) => Share { split, count: all.size }))
}

fn draw_label(edit rng: random.Rng, split_count: Size) -> Label {
  quotas = List.filled_by(split_count, _ => {
    least = rng.below(20)
    Quota { now: 0, least, most: least + rng.below(2) }
  })

  Label { name: none, members: [], quotas }
}

// The search's earlier steps leave little to exchange unless there are very many groups, so this
// starts from homes that are drawn.
test "from any homes, no exchange is left that lowers the cost, and no split's size changes" {
  var rng = random.new(1)
  for _ in 0..200 {
    split_count = 2 + rng.below(4)
    labels = List.filled_by(1 + rng.below(5), _ => draw_label(edit rng, split_count))
    parcels = List.filled_by(rng.below(60), _ => draw_parcel(edit rng, split_count))
    mixes: List<List<Portion>> =
      parcels.map(parcel => [Portion { label: rng.below(labels.size), count: parcel.size }])
    var plan = LabelPlan.new(parcels, mixes, labels, List<Size>.filled(split_count, 0))
    plan.move_all(parcels.map(_ => Size(rng.below(split_count))))

    (excess, before) = (plan.excess, plan.cost())
    exchange_equals(edit plan)
    (homes, cost) = (plan.homes, plan.cost())
    expect plan.excess == excess and cost <= before
    for a, first in parcels {
      for b, second in parcels[..a] {
        if first.size != second.size { continue }
        plan.move(a, homes[b])
        plan.move(b, homes[a])
        expect plan.cost() >= cost
        plan.move_all(homes)
      }
    }
  }
}
