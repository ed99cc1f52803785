import ../parcels { Share }
import ../quotas { Quota }
import ../../samples { Few, Split }

// A group's examples, each with its split and label, besides one that keeps it from being empty.
data Group { first: (Split, Split), others: List<(Split, Split)> }

fn counts_of(numbers: [Split]) -> List<(Size, Size)> {
  numbers.group_by(number => number).map((number, all) => (Size(number), all.size))
}

test "a move changes the cost by what was foretold, and the cheapest home is the cheapest" (
  groups: List<Group>,
  ranges: [[(Few, Bool); 3]; 3],
  targets: [Few; 3],
) {
  members = groups.map(group => group.others + [group.first])
  parcels = members.map(group => {
    Parcel.new(counts_of(group.map(each => each.0)).map(((split, count)) => Share { split, count }))
  })

  mixes = members.map(group => {
    counts_of(group.map(each => each.1)).map(((label, count)) => Portion { label, count })
  })

  labels = ranges[..].map(row => Label {
    name: none,
    members: [],
    quotas: row[..].map(((least, is_wide)) => Quota { now: 0, least, most: least + Int(is_wide) }),
  })

  var plan = LabelPlan.new(parcels, mixes, labels, targets.map(target => Size(target)))
  var costs = List.filled(3, 0.0)
  for at in plan.movable() {
    (home, before) = (plan.homes[at], plan.cost())
    cheapest = plan.cheapest_home(at, Prices {}, edit costs)
    changes = List.filled_by(3, to => if to == home { 0.0 } else { plan.cost_of_move(at, to) })
    for to, change in changes {
      plan.move(at, to)
      expect F64(plan.cost() - before) == change and changes[cheapest] <= change
    }

    expect cheapest == home or changes[cheapest] < 0.0
  }
}
