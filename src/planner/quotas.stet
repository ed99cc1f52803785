// Works out how many examples of each label are intended for each split.
import ../examples { Example }

// A label's count in one split today, and the range that's intended.
pub data Quota { now: Size, least: Size, most: Size }

// The examples without a label are one more label, which has no name.
pub data Label {
  name: Text?,
  members: List<Size>,  // positions in the examples
  quotas: List<Quota>,  // for each split
}

// Whether the range is `product` divided by `divisor`, rounded down and up.
spec fn Quota.surrounds(self, product: Int, divisor: Int) -> Bool {
  @least * divisor <= product < (@least + 1) * divisor
    and (@most - 1) * divisor < product <= @most * divisor
}

// How many of the first `count` examples have this label, and have this split among the `places`.
pub spec fn count_placed(
  examples: [Example],
  count: Int,
  name: Text?,
  places: [Size],
  split: Int,
) -> Int {
  range_list(0, count).count(
    at => examples.get(at) is some(example) and example.label == name and places.get(at) == split
  )
}

// Whether counting among `members` is the same as counting the label among the first `count`
// examples.
spec fn are_members(members: [Size], name: Text?, examples: [Example], count: Int) -> Bool {
  0 <= count <= examples.size
    and members.size == examples[..count].count(example => example.label == name)
    and (every split: Size {
      members.count(at => examples.get(at)?.split == split)
        == examples[..count].count(example => example.label == name and example.split == split)
    })
    and every places: List<Size> {
      every split: Size {
        members.count(at => places.get(at) == split)
          == count_placed(examples, count, name, places, split)
      }
    }
}

pub spec fn Label.has_its_members(self, examples: [Example]) -> Bool {
  are_members(@members, @name, examples, examples.size)
}

// Whether the label has just its own examples, their true counts, and the ranges that the user asks
// for.
pub spec fn Label.is_right(self, examples: [Example], intended: [Size]?) -> Bool {
  @has_its_members(examples) and every split, quota in @quotas {
    quota.now == examples.count(example => example.label == @name and example.split == split)
      and if intended is some(sizes) {
        split < sizes.size and quota.surrounds(@members.size * sizes[split], examples.size)
      } else {
        quota.least == quota.now and quota.most == quota.now
      }
  }
}

// Returns the labels in order, with the nameless one last. `intended` has the splits' sizes, if
// the user chose them.
pub fn find(examples: [Example], split_count: Size, intended: [Size]?) -> List<Label> {
  claim every example in examples {
    any label in result { label.name == example.label }
  }

  claim every label in result {
    label.quotas.size == split_count and label.is_right(examples, intended)
  }

  var labels = gather(examples).map((name, members) => {
    quotas = List.filled_by(split_count, split => {
      now = members.count(at => examples[at].split == split)
      sizes = intended else return Quota { now, least: now, most: now }
      Quota.around(now, members.size * sizes[split], examples.size)
    })

    Label { name, members, quotas }
  })

  labels.sort_by(label => (label.name is none, label.name else ""))
  labels
}

fn Quota.around(now: Size, product: Int, divisor: Size) -> Quota {
  claim result.now == now and result.surrounds(product, divisor)

  Quota { now, least: product.floor_div(divisor), most: product.ceil_div(divisor) }
}

// Returns the positions of each label's examples.
fn gather(examples: [Example]) -> Map<Text?, List<Size>> {
  claim every example in examples { result.has(example.label) }
  claim every name, members in result { are_members(members, name, examples, examples.size) }

  var labels = Map<Text?, List<Size>>()
  for at, example in examples {
    invariant every done in examples[..at] { labels.has(done.label) }
    invariant every name, members in labels { are_members(members, name, examples, at) }
    invariant every name: Text? { labels.has(name) or are_members([], name, examples, at) }

    labels.get_or_insert(example.label, []).push(at)
  }

  labels
}
