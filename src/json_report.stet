// The report for programs. It's one object, which is written a leak at a time, since the chains
// together may not fit in memory.
import io
import json { Json }
import ./examples { Reason }
import ./label_rows
import ./leaks { Contaminated }
import ./moves
import ./survey { Survey }

data Split is Json { name: Text, now: Size, intended: Size, proposed: Size }
data Member is Json { path: Text, split: Text }
data Labeled is Json { path: Text, label: Text? }
data Leak is Json { path: Text, chain: List<Link> }
data Link is Json { path: Text, reason: Reason, source: Text? }

pub fn write(survey: Survey, max_leaks: Size?, add: fn([u8]) fails io.Error) {
  add(`{"verdict":` + json.quote(survey.verdict().name))
  add(member("splits", json.encode(splits(survey))))
  if label_rows.list(survey) is some(rows) { add(member("labels", json.encode(rows))) }
  add(member("largest_group", "{survey.proposal.largest_group}"))
  add(member("without_source", "{survey.count_without_source()}"))
  pinned = survey.count_pinned()
  if pinned > 0 { add(member("pinned", "{pinned}")) }

  add(member("contaminated_groups", "["))
  for at, group in survey.contaminated {
    if at > 0 { add(",") }
    write_group(group, survey.splits, max_leaks, add)
  }

  add("]")
  add(member("label_conflicts", json.encode(conflicts(survey))))
  add(member("moves", json.encode(moves.list(survey))))
  add(member("ignored", json.encode(survey.ignored)))
  add(member("unread", json.encode(survey.unread)))
  add(member("no_source", json.encode(survey.no_source)))
  add(member("no_label", json.encode(survey.no_label)))
  add("}\n")
}

// A member of an object, other than its first.
fn member(name: Str, value: Str) -> Text { ",\"{name}\":{value}" }

fn splits(survey: Survey) -> List<Split> {
  List.filled_by(survey.splits.size, at => {
    sizes = survey.proposal.sizes[at]
    Split {
      name: survey.splits[at],
      now: sizes.now,
      intended: sizes.intended,
      proposed: sizes.proposed,
    }
  })
}

fn conflicts(survey: Survey) -> List<List<Labeled>> {
  examples = survey.examples
  survey.conflicts.map(set => set.map(at => Labeled {
    path: examples[at].path,
    label: examples[at].label,
  }))
}

fn write_group(
  group: Contaminated,
  splits: [Text],
  max_leaks: Size?,
  add: fn([u8]) fails io.Error,
) {
  members = group.members.map(each => Member { path: each.path, split: splits[each.split] })
  leaks = group.leaks()
  add(`{"members":` + json.encode(members))
  add(member("leak_count", "{leaks.size}"))
  add(member("leaks", "["))
  for at, leak in leaks.first_items(max_leaks else leaks.size) {
    if at > 0 { add(",") }
    add(json.encode(explain(group, leak)))
  }

  add("]}")
}

fn explain(group: Contaminated, leak: Size) -> Leak {
  chain = group.chain(leak).map(step => {
    to = group.members[step.to]
    Link {
      path: to.path,
      reason: step.reason,
      source: if step.reason is :same_source { to.source } else { none },
    }
  })

  Leak { path: group.members[leak].path, chain }
}
