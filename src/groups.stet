// Joins examples into groups, following their connections through any number of steps.
import ./examples { Example, Reason, Tie, connects }

// A union-find forest. The graph library has one, but it claims nothing that a proof could use.
type Forest { parents: List<Size>, roots: ProofOnly<List<Size>> }
  claim @roots.size == @parents.size
  claim every node, parent in @parents {
    parent <= node and @roots[parent] == @roots[node] and (parent != node or @roots[node] == node)
  }

fn Forest.new(size: Size) -> Forest {
  claim result.parents.size == size and every node, root in result.roots { root == node }

  parents: List<Size> = List.filled_by(size, node => node)
  Forest { parents, roots: proof_only(parents) }
}

fn Forest.root(edit self, start: Size) -> Size {
  require start < @parents.size
  claim @roots == old @roots
  claim result == @roots[start] and result <= start and @parents[result] == result

  var node = start
  while @parents[node] != node {
    @parents[node] = @parents[@parents[node]]
    node = @parents[node]
  }

  node
}

fn Forest.join(edit self, a: Size, b: Size) {
  require a < @parents.size, b < @parents.size
  claim keeps_together(old @roots, @roots) and @roots[a] == @roots[b]
  claim every node, root in @roots {
    spec before = old @roots
    root == before[node]
      or (root == before[a] and before[node] == before[b])
      or (root == before[b] and before[node] == before[a])
  }

  (root_a, root_b) = (@root(a), @root(b))
  (low, high) = (min(root_a, root_b), max(root_a, root_b))
  @parents[high] = low
  @roots = proof_only(@roots.map(root => if root == high { low } else { root }))
}

spec fn keeps_together(before: [Size], after: [Size]) -> Bool {
  after.size == before.size and every a in 0..before.size {
    every b in 0..before.size {
      if before[a] == before[b] { after[a] == after[b] }
    }
  }
}

// Whether any two examples that `reason` connects have the same place, which is a group or a split.
spec fn respects(places: [Size], examples: [Example], reason: Reason) -> Bool {
  places.size == examples.size and every a in 0..examples.size {
    every b in 0..examples.size {
      if connects(reason, examples[a], examples[b]) { places[a] == places[b] }
    }
  }
}

spec fn keeps_neighbors(places: [Size], examples: [Example]) -> Bool {
  respects(places, examples, :same_file)
    and respects(places, examples, :same_contents)
    and respects(places, examples, :same_source)
}

// Whether two examples are connected, through any number of steps: nothing can part them without
// parting two neighbors.
pub spec fn are_connected(examples: [Example], a: Int, b: Int) -> Bool {
  opaque

  0 <= a < examples.size and 0 <= b < examples.size and every places: List<Size> {
    if keeps_neighbors(places, examples) { places[a] == places[b] }
  }
}

// This holds that definition to SPEC.md: the ends of a route of any length are connected.
pub proof fn routes_connect(examples: [Example], route: [Size]) {
  require route.size > 0, every at in route { at < examples.size }
  require every step in 1..route.size {
    any reason: Reason {
      connects(reason, examples[route[step - 1]], examples[route[step]])
    }
  }

  claim are_connected(examples, route[0], route[route.size - 1])

  if route.size > 1 { routes_connect(examples, route[..route.size - 1]) }
}

// Whether two examples have the same leader exactly when they're connected.
pub spec fn are_leaders(leaders: [Size], examples: [Example]) -> Bool {
  keeps_neighbors(leaders, examples) and every a in 0..examples.size {
    every b in 0..examples.size { (leaders[a] == leaders[b]) == are_connected(examples, a, b) }
  }
}

// Whether any two connected examples have the same place.
pub spec fn keeps_groups(places: [Size], examples: [Example]) -> Bool {
  keeps_neighbors(places, examples) and every a in 0..examples.size {
    every b in 0..examples.size {
      if are_connected(examples, a, b) { places[a] == places[b] }
    }
  }
}

// Whether each example's root is one that it's connected to.
spec fn joins_only_connected(roots: [Size], examples: [Example]) -> Bool {
  every places: List<Size> {
    if keeps_neighbors(places, examples) {
      every node, root in roots {
        root < places.size and node < places.size and places[root] == places[node]
      }
    }
  }
}

// Returns the position where each tie first appears. A none appears only at its own position.
fn first_positions(ties: [Tie?]) -> List<Size> {
  claim result.size == ties.size and every at, first in result { first <= at }
  claim every at, first in result {
    first == at or (ties[at] is not none and ties[first] == ties[at])
  }

  claim every a in 0..ties.size {
    every b in 0..ties.size {
      if ties[a] is not none and ties[a] == ties[b] { result[a] == result[b] }
    }
  }

  var firsts = List<Size>(), seen = Map<Tie?, Size>()
  for at, tie in ties {
    invariant firsts.size == at and every done, first in firsts { first <= done }
    invariant every key, first in seen { first < at and ties[first] == key }
    invariant every done in 0..at { ties[done] is none or seen.get(ties[done]) == firsts[done] }

    firsts.push(if tie is none { at } else { seen.get_or_insert(tie, at) })
  }

  firsts
}

fn Forest.join_by(edit self, examples: [Example], reason: Reason) {
  require @parents.size == examples.size
  claim keeps_together(old @roots, @roots) and respects(@roots, examples, reason)
  claim if joins_only_connected(old @roots, examples) { joins_only_connected(@roots, examples) }

  firsts = first_positions(examples.map(example => example.tie(reason)))
  prove respects(firsts, examples, reason)
  prove every at, first in firsts {
    connects(reason, examples[first], examples[at]) or first == at
  }

  for at, first in firsts {
    invariant every done in 0..at { @roots[done] == @roots[firsts[done]] }

    @join(first, at)
  }
}

// Returns each example's leader, which is the first example of its group.
pub fn find_leaders(examples: [Example]) -> List<Size> {
  claim are_leaders(result, examples)

  var forest = Forest.new(examples.size)
  forest.join_by(examples, :same_file)
  forest.join_by(examples, :same_contents)
  forest.join_by(examples, :same_source)

  var leaders = List<Size>()
  for at in 0..examples.size { leaders.push(forest.root(at)) }
  prove leaders == forest.roots

  // So no group is too large, and none is too small.
  prove joins_only_connected(leaders, examples) and keeps_neighbors(leaders, examples)
  leaders
}

// Whether `group` has the positions of all the examples with one leader, and no others.
pub spec fn is_group(group: [Size], leaders: [Size]) -> Bool {
  group.size > 0
    and (every at in group { at < leaders.size and leaders[at] == leaders[group[0]] })
    and every at, leader in leaders {
      if leader == leaders[group[0]] { group.has(at) }
    }
}

pub spec fn are_all_groups(groups: [List<Size>], leaders: [Size]) -> Bool {
  (every group in groups { is_group(group, leaders) }) and every at in 0..leaders.size {
    any group in groups { group.has(at) }
  }
}

pub spec fn count_in(group: [Size], places: [Size], place: Int) -> Int {
  group.count(at => places.get(at) == place)
}

// Whether no example is in the groups twice, so that counting group by group gives true totals.
pub spec fn count_each_once(groups: [List<Size>], leaders: [Size]) -> Bool {
  (every group in groups {
    group.size > 0
      and group[0] < leaders.size
      and group.size == leaders.count(leader => leader == leaders[group[0]])
  })
    and (every a, first in groups {
      every b, second in groups { a == b or leaders[first[0]] != leaders[second[0]] }
    })
    and every places: List<Size> {
      every place: Size {
        groups.sum(group => count_in(group, places, place))
          == range_list(0, leaders.size).count(at => places.get(at) == place)
      }
    }
}

// Returns the positions of each group's examples, in order, so that its leader is first.
pub fn gather(leaders: [Size]) -> List<List<Size>> {
  claim are_all_groups(result, leaders) and count_each_once(result, leaders)

  var groups = Map<Size, List<Size>>()
  for at, leader in leaders {
    invariant every key, group in groups {
      group.size > 0 and every done in group { done < at and leaders[done] == key }
    }

    invariant every done in 0..at { groups.get(leaders[done]) is some(group) and group.has(done) }

    invariant every key, group in groups { group.size == leaders[..at].count(each => each == key) }
    invariant every places: List<Size> {
      every place: Size {
        groups.values().sum(group => count_in(group, places, place))
          == range_list(0, at).count(done => places.get(done) == place)
      }
    }

    groups.get_or_insert(leader, []).push(at)
  }

  groups.values()
}
