// Chooses one count from each quota's range, so that every label and every split has its total.
// Rounding one label at a time can get stuck, so this finds a flow from the labels to the splits.
import graph { Network }
import ../quotas { Label, Quota }

// A label's choice: how many of its counts to round up, and what each would cost.
data Choice { spare: Size, costs: List<u32?> }

// The moves that rounding up adds, or none if the range has just one count.
fn cost_of_rounding_up(quota: Quota) -> u32? {
  if quota.least == quota.most { return none }
  if quota.now >= quota.most { 0 } else { 1 }
}

fn Choice.of(label: Label) -> Choice {
  Choice {
    spare: label.members.size - label.quotas.sum(quota => quota.least),
    costs: label.quotas.map(quota => cost_of_rounding_up(quota)),
  }
}

// Returns each label's count in each split. Of the tables whose columns add up to `sizes`, it's one
// that's the fewest moves from today's. There always is such a table, since the exact shares add
// up.
pub fn round(labels: [Label], sizes: [Size]) -> List<List<Size>> {
  var counts = labels.map(label => label.quotas.map(quota => quota.least))
  rooms: List<Size> = List.filled_by(sizes.size, at => sizes[at] - counts.sum(row => row[at]))

  // Labels that have the same choice share a node, which keeps the network small.
  alike = List.filled_by(labels.size, at => at).group_by(at => Choice.of(labels[at])).entry_list()
  flows = flow_to_splits(alike.map(each => (each.key, each.value.size)), rooms)
  for node, each in alike {
    // No split gets more than one from each label, so dealing in turn gives none of them two.
    var dealt = 0
    for split, flow in flows[node] {
      for turn in dealt..dealt + flow { counts[each.value[turn % each.value.size]][split] += 1 }
      dealt += flow
    }
  }

  counts
}

// Given each choice and how many labels have it, returns how many of them round up in each split.
fn flow_to_splits(choices: [(Choice, Size)], rooms: [Size]) -> List<List<u32>> {
  (first_split, source) = (choices.size, choices.size + rooms.size)
  sink = source + 1

  // The edges from the choices to the splits come first, in rows.
  var edges = List<Edge>()
  for node, (choice, count) in choices {
    for split, cost in choice.costs {
      capacity = if cost is none { 0 } else { count }
      edges.push(Edge { ends: (node, first_split + split), capacity, cost: cost else 0 })
    }
  }

  for node, (choice, count) in choices {
    edges.push(Edge { ends: (source, node), capacity: choice.spare * count })
  }

  for split, room in rooms {
    edges.push(Edge { ends: (first_split + split, sink), capacity: room })
  }

  network = Network.from_edges(sink + 1, edges.map(edge => edge.ends)) else panic("the nodes exist")
  capacities = edges.map(edge => u32(edge.capacity))
  flow = network.min_cost_flow(source, sink, capacities, edges.map(edge => edge.cost), rooms.sum())
  List.filled_by(choices.size, node => copy flow.edge_flows[node * rooms.size..][..rooms.size])
}

data Edge { ends: (Int, Int), capacity: Size, cost: u32 = 0 }
