// Joins examples into groups, following their connections through any number of steps.
import ./examples { Example, Reason, Tie, connects }

// A union-find forest. The graph library has one, but it claims nothing that a proof could use.
type Forest { parents: List<Size>, roots: ProofOnly<List<Size>> }
  claim @roots.size == @parents.size
  claim every node, parent in @parents {
    parent <= node and @roots[parent] == @roots[node] and (parent != node or @roots[node] == node)
  }

fn Forest.new(size: Size) -> Forest {
  claim result.parents.size == size

  parents: List<Size> = List.filled_by(size, node => node)
  Forest { parents, roots: proof_only(parents) }
}

fn Forest.root(edit self, start: Size) -> Size {
  require start < @parents.size
  claim @roots == old @roots
  claim result == @roots[start] and result <= start and @parents[result] == result

  var node = start
  while @parents[node] != node {
    @parents[node] = @parents[@parents[node]]
    node = @parents[node]
  }

  node
}

fn Forest.join(edit self, a: Size, b: Size) {
  require a < @parents.size, b < @parents.size
  claim keeps_together(old @roots, @roots) and @roots[a] == @roots[b]

  (root_a, root_b) = (@root(a), @root(b))
  (low, high) = (min(root_a, root_b), max(root_a, root_b))
  @parents[high] = low
  @roots = proof_only(@roots.map(root => if root == high { low } else { root }))
}

spec fn keeps_together(before: [Size], after: [Size]) -> Bool {
  after.size == before.size and every a in 0..before.size {
    every b in 0..before.size {
      if before[a] == before[b] { after[a] == after[b] }
    }
  }
}

// Whether any two examples that `reason` connects have the same place, which is a group or a split.
pub spec fn respects(places: [Size], examples: [Example], reason: Reason) -> Bool {
  places.size == examples.size and every a in 0..examples.size {
    every b in 0..examples.size {
      if connects(reason, examples[a], examples[b]) { places[a] == places[b] }
    }
  }
}

// Returns the position where each tie first appears. A none appears only at its own position.
fn first_positions(ties: [Tie?]) -> List<Size> {
  claim result.size == ties.size and every at, first in result { first <= at }
  claim every a in 0..ties.size {
    every b in 0..ties.size {
      if ties[a] is not none and ties[a] == ties[b] { result[a] == result[b] }
    }
  }

  var firsts = List<Size>(), seen = Map<Tie?, Size>()
  for at, tie in ties {
    invariant firsts.size == at and every done, first in firsts { first <= done }
    invariant every _, first in seen { first < at }
    invariant every done in 0..at { ties[done] is none or seen.get(ties[done]) == firsts[done] }

    firsts.push(if tie is none { at } else { seen.get_or_insert(tie, at) })
  }

  firsts
}

fn Forest.join_by(edit self, examples: [Example], reason: Reason) {
  require @parents.size == examples.size
  claim keeps_together(old @roots, @roots) and respects(@roots, examples, reason)

  firsts = first_positions(examples.map(example => example.tie(reason)))
  prove respects(firsts, examples, reason)
  for at, first in firsts {
    invariant every done in 0..at { @roots[done] == @roots[firsts[done]] }

    @join(first, at)
  }
}

// Returns each example's leader, which is the first example of its group.
pub fn find_leaders(examples: [Example]) -> List<Size> {
  claim result.size == examples.size
  claim every reason: Reason { respects(result, examples, reason) }

  var forest = Forest.new(examples.size)
  forest.join_by(examples, :same_file)
  forest.join_by(examples, :same_contents)
  forest.join_by(examples, :same_source)

  var leaders = List<Size>()
  for at in 0..examples.size { leaders.push(forest.root(at)) }
  leaders
}

// Returns the positions of each group's examples, in order, so that its leader is first.
pub fn gather(leaders: [Size]) -> List<List<Size>> {
  var groups = Map<Size, List<Size>>()
  for at, leader in leaders { groups.get_or_insert(leader, []).push(at) }
  groups.values()
}
