// Works out how many examples of each label are intended for each split.
import ./examples { Example }

// A label's count in one split today, and the range that's intended.
pub data Quota { now: Size, least: Size, most: Size }

// The examples without a label are one more label, which has no name.
pub data Label {
  name: Text?,
  members: List<Size>,  // positions in the examples
  quotas: List<Quota>,  // for each split
}

// Returns the labels in order, with the nameless one last. `intended` has the splits' sizes, if
// the user chose them.
pub fn find(examples: [Example], split_count: Size, intended: [Size]?) -> List<Label> {
  positions: List<Size> = List.filled_by(examples.size, at => at)
  var labels = positions.group_by(at => examples[at].label).map((name, members) => {
    quotas = List.filled_by(split_count, split => {
      now = members.count(at => examples[at].split == split)
      sizes = intended else return Quota { now, least: now, most: now }
      product = members.size * sizes[split]
      Quota { now, least: product / examples.size, most: product.ceil_div(examples.size) }
    })

    Label { name, members, quotas }
  })

  labels.sort_by(label => (label.name is none, label.name else ""))
  labels
}
