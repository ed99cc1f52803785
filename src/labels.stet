// Finds identical examples whose labels disagree, and labels that a split would lose.
import ./examples { Example }

spec fn disagree(a: Example, b: Example) -> Bool {
  a.contents == b.contents and a.label is not none and b.label is not none and a.label != b.label
}

pub spec fn has_conflict(examples: [Example]) -> Bool {
  any a in examples {
    any b in examples { disagree(a, b) }
  }
}

pub spec fn cover_every_conflict(sets: [List<Size>], examples: [Example]) -> Bool {
  every a, first in examples {
    every b, second in examples {
      if disagree(first, second) {
        any set in sets { set.has(a) and set.has(b) }
      }
    }
  }
}

// Returns the positions of each set of identical examples that has two labels or more. An example
// with no label disagrees with nothing, and is left out.
pub fn find_conflicts(examples: [Example]) -> List<List<Size>> {
  claim result.is_empty() == not has_conflict(examples)
  claim cover_every_conflict(result, examples)

  var labeled = Map<Size, List<Size>>()
  for at, example in examples {
    invariant every contents, set in labeled {
      every done in set {
        done < at and examples[done].contents == contents and examples[done].label is not none
      }
    }

    invariant every done in 0..at {
      examples[done].label is none
        or (labeled.get(examples[done].contents) is some(set) and set.has(done))
    }

    if example.label is not none { labeled.get_or_insert(example.contents, []).push(at) }
  }

  labeled.retain((_, set) => set.any(at => examples[at].label != examples[set[0]].label))
  labeled.values()
}

// Whether one of the first `count` examples has this label, and would leave this split.
spec fn leaves(examples: [Example], destinations: [Size], count: Int, place: (Size, Text)) -> Bool {
  any at, example in examples {
    at < count
      and example.label == place.1
      and example.split == place.0
      and destinations.get(at) != place.0
  }
}

// Whether one of the first `count` examples has this label, and would end in this split.
spec fn ends_in(
  examples: [Example],
  destinations: [Size],
  count: Int,
  place: (Size, Text),
) -> Bool {
  any at, example in examples {
    at < count and example.label == place.1 and destinations.get(at) == place.0
  }
}

// Returns each split and label such that the split has examples of the label now, and would have
// none if each example went to its destination.
pub fn find_lost(examples: [Example], destinations: [Size]) -> Set<(Size, Text)> {
  require destinations.size == examples.size
  claim every place: (Size, Text) {
    spec has_now = any example in examples { example.split == place.0 and example.label == place.1 }
    result.has(place) == (has_now and not ends_in(examples, destinations, examples.size, place))
  }

  var lost = Set<(Size, Text)>()
  for at, example in examples {
    invariant every place: (Size, Text) {
      lost.has(place) == leaves(examples, destinations, at, place)
    }

    if destinations[at] != example.split and example.label is some(label) {
      lost.add((example.split, label))
    }
  }

  if lost.is_empty() { return lost }
  spec left = lost
  for at, example in examples {
    invariant every place: (Size, Text) {
      lost.has(place) == (left.has(place) and not ends_in(examples, destinations, at, place))
    }

    if example.label is some(label) { lost.swap_remove((destinations[at], label)) }
  }

  lost
}
