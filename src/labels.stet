// Finds identical examples whose labels disagree.
import ./examples { Example }

// Returns the positions of each set of identical examples that has two labels or more. An example
// with no label disagrees with nothing, and is left out.
pub fn find_conflicts(examples: [Example]) -> List<List<Size>> {
  var labeled = Map<Size, List<Size>>()
  for at, example in examples {
    if example.label is not none { labeled.get_or_insert(example.contents, []).push(at) }
  }

  labeled.retain((_, set) => set.any(at => examples[at].label != examples[set[0]].label))
  labeled.values()
}
