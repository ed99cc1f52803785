// Finds the groups that are pinned in two splits. No proposal could keep such a group whole without
// moving a pinned example.
import ./examples { Example }
import ./groups

// Whether two examples are connected, and pinned in different splits.
pub spec fn clash(examples: [Example], a: Int, b: Int) -> Bool {
  examples.get(a) is some(first)
    and examples.get(b) is some(second)
    and first.is_pinned
    and second.is_pinned
    and first.split != second.split
    and groups.are_connected(examples, a, b)
}

pub spec fn has_clash(examples: [Example]) -> Bool {
  any a in 0..examples.size {
    any b in 0..examples.size { clash(examples, a, b) }
  }
}

// Whether each pinned example's place is the split that it's in.
pub spec fn are_kept(places: [Size], examples: [Example]) -> Bool {
  places.size == examples.size and every at, example in examples {
    if example.is_pinned { places[at] == example.split }
  }
}

// Returns the positions of two examples that clash, for each group that has any.
pub fn find_clashes(examples: [Example], leaders: [Size]) -> List<(Size, Size)> {
  proved require groups.are_leaders(leaders, examples)
  claim every pair in result { clash(examples, pair.0, pair.1) }
  claim result.is_empty() == not has_clash(examples)

  var first_pinned = Map<Size, Size>(), clashes = Map<Size, (Size, Size)>()
  for at, example in examples {
    invariant every leader, first in first_pinned {
      first < at and leaders[first] == leader and examples[first].is_pinned
    }

    invariant every _, pair in clashes { clash(examples, pair.0, pair.1) }
    invariant every done in 0..at {
      if examples[done].is_pinned and clashes.is_empty() {
        first_pinned.get(leaders[done]) is some(first)
          and examples[first].split == examples[done].split
      }
    }

    if not example.is_pinned { continue }
    first: Size = first_pinned.get_or_insert(leaders[at], at)
    if examples[first].split != example.split and not clashes.has(leaders[at]) {
      clashes[leaders[at]] = (first, at)
    }
  }

  clashes.values()
}
