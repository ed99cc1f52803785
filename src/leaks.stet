// Explains a contaminated group, with a shortest chain from each leaked example to the other side.
import ./examples { Example, Reason, Tie, connects }
import ./groups { are_connected, are_leaders, gather }

// One link of a chain. `to` is a position among the group's members.
pub data Step { reason: Reason, to: Size }

// A group that lies in several splits, of which `origin` is the earliest. Each member outside that
// split is a leak. Only its first step is kept, since all the chains together can be quadratic.
pub type Contaminated {
  pub readonly members: List<Example>,
  pub readonly origin: Size,
  first_steps: List<Step?>,
}
  claim lead_to_origin(@first_steps, @members, @origin)
  claim every member in @members { member.split >= @origin }
  claim any member in @members { member.split == @origin }

spec fn is_true_step(members: [Example], from: Int, step: Step) -> Bool {
  0 <= from < members.size
    and step.to < members.size
    and connects(step.reason, members[from], members[step.to])
}

spec fn lead_to_origin(steps: [Step?], members: [Example], origin: Size) -> Bool {
  steps.size == members.size and every from in 0..steps.size {
    if steps[from] is some(step) {
      is_true_step(members, from, step)
        and members[from].split != origin
        and (steps[step.to] is not none or members[step.to].split == origin)
    }
  }
}

// Whether two examples are connected across the divide.
pub spec fn is_leak(examples: [Example], a: Int, b: Int) -> Bool {
  0 <= a < examples.size
    and 0 <= b < examples.size
    and examples[a].split != examples[b].split
    and are_connected(examples, a, b)
}

pub spec fn has_leak(examples: [Example]) -> Bool {
  any a in 0..examples.size {
    any b in 0..examples.size { is_leak(examples, a, b) }
  }
}

// Whether both ends of every leak are members of one of the groups.
pub spec fn cover_every_leak(found: [Contaminated], examples: [Example]) -> Bool {
  every a in 0..examples.size {
    every b in 0..examples.size {
      if is_leak(examples, a, b) {
        any group in found {
          group.members.has(examples[a]) and group.members.has(examples[b])
        }
      }
    }
  }
}

// Returns the groups that lie in more than one split.
pub fn find_contaminated(examples: [Example], leaders: [Size]) -> List<Contaminated> {
  proved require are_leaders(leaders, examples)
  claim cover_every_leak(result, examples)
  claim result.is_empty() == not has_leak(examples)
  claim every group in result {
    every member in group.members { examples.has(member) }
  }

  var found = List<Contaminated>()
  gathered = gather(leaders)
  for index, group in gathered {
    invariant found.is_empty() or has_leak(examples)
    invariant every done in 0..index { is_covered(found, gathered[done], examples) }

    if group.any(at => examples[at].split != examples[group[0]].split) {
      found.push(Contaminated.new(group.map(at => examples[at])))
      prove every at in group { found[found.size - 1].members.has(examples[at]) }
    }
  }

  found
}

// Whether a group lies in one split, or else is among those found.
spec fn is_covered(found: [Contaminated], group: [Size], examples: [Example]) -> Bool {
  (every at in group { at < examples.size })
    and ((every at in group { examples[at].split == examples[group[0]].split })
      or any each in found {
        every at in group { each.members.has(examples[at]) }
      })
}

fn Contaminated.new(take members: List<Example>) -> Contaminated {
  claim result.members == old members

  origin = members.map(member => member.split).min() else panic("a group has members")
  first_steps = search_from(origin, members)
  Contaminated { members, origin, first_steps }
}

// Returns the positions of the members that have each tie.
fn index_by_tie(members: [Example]) -> Map<Tie, List<Size>> {
  claim is_index_of(result, members)

  var index = Map<Tie, List<Size>>()
  for at, member in members {
    for reason in Reason.all {
      tie = member.tie(reason) else continue
      index.get_or_insert(tie, []).push(at)
    }
  }

  index
}

spec fn has_tie(example: Example, tie: Tie) -> Bool {
  match tie {
    :file(file) => example.file == file
    :contents(contents) => example.contents == contents
    :source(source) => example.source == source
  }
}

spec fn is_index_of(index: Map<Tie, List<Size>>, members: [Example]) -> Bool {
  every tie, sharers in index {
    every at in sharers { at < members.size and has_tie(members[at], tie) }
  }
}

spec fn are_reached(reached: [Size], steps: [Step?], members: [Example], origin: Size) -> Bool {
  steps.size == members.size and every at in reached {
    at < members.size and (steps[at] is not none or members[at].split == origin)
  }
}

// A breadth-first search from all of the origin's members at once. A tie is removed when it's first
// followed, so a source with many files costs no more than their number.
fn search_from(origin: Size, members: [Example]) -> List<Step?> {
  claim lead_to_origin(result, members, origin)

  var steps = List<Step?>.filled(members.size, none)
  var unfollowed = index_by_tie(members), reached = List<Size>(), next = 0
  for at, member in members {
    if member.split == origin { reached.push(at) }
  }

  while next < reached.size {
    invariant is_index_of(unfollowed, members) and lead_to_origin(steps, members, origin)
    invariant are_reached(reached, steps, members, origin)

    to = reached[next]
    next += 1
    for reason in Reason.all {
      tie = members[to].tie(reason) else continue
      sharers = unfollowed.swap_remove(tie) else continue
      for from in sharers {
        if members[from].split == origin or steps[from] is not none { continue }
        steps[from] = Step { reason, to }
        reached.push(from)
      }
    }
  }

  steps
}

// Returns the positions of the members that have leaked.
pub fn Contaminated.leaks(self) -> List<Size> {
  claim result == range_list(0, @members.size).filter(at => @members[at].split > @origin)

  var leaks = List<Size>()
  for at, member in @members {
    if member.split != @origin { leaks.push(at) }
  }

  leaks
}

// Where a chain has got to after `count` of its steps.
spec fn position_after(start: Int, chain: [Step], count: Int) -> Int {
  if 0 < count <= chain.size { chain[count - 1].to } else { start }
}

// Returns the steps from a leak to the nearest member in the origin.
pub fn Contaminated.chain(self, leak: Size) -> List<Step> {
  require leak < @members.size
  claim every at, step in result {
    is_true_step(@members, position_after(leak, result, at), step)
  }

  claim result.last() is some(end) and @members[end.to].split == @origin
  claim @members[leak].split > @origin

  if @first_steps[leak] is none { panic("the search reaches every leak of a connected group") }

  var chain = List<Step>(), from = leak
  while @first_steps[from] is some(step) {
    invariant from == position_after(leak, chain, chain.size) and from < @members.size

    chain.push(step)
    from = step.to
  }

  chain
}
