// Runs the steps of a survey, and holds all that a report needs.
import ./cautions { Caution }
import ./contents
import ./examples { Example }
import ./groups
import ./labels
import ./leaks { Contaminated }
import ./pattern { Pattern, PatternSet }
import ./pins
import ./planner/proposal { Proposal, propose }
import ./refusal { Refusal }
import ./rules { Rules, cause_to_refuse_pins }
import ./scan { Found, Omission }

pub type Survey {
  pub readonly splits: List<Text>,
  pub readonly examples: List<Example>,
  pub readonly contaminated: List<Contaminated>,
  pub readonly conflicts: List<List<Size>>,  // positions in `examples`
  pub readonly proposal: Proposal,
  pub readonly cautions: List<Caution?>,  // for each example's move
  pub readonly no_source: List<Text>,     // the paths of the examples that the user's rules missed
  pub readonly no_label: List<Text>,
  pub readonly ignored: List<Omission>,
  pub readonly unread: List<Omission>,
}
  // No leak is missed, and without a leak there's no contaminated group.
  claim leaks.cover_every_leak(@contaminated, @examples)
  claim @contaminated.is_empty() == not leaks.has_leak(@examples)
  claim labels.cover_every_conflict(@conflicts, @examples)
  claim @conflicts.is_empty() == not labels.has_conflict(@examples)
  // The proposal never divides a group, however many steps it spans.
  claim groups.keeps_groups(@proposal.destinations, @examples)
  claim pins.are_kept(@proposal.destinations, @examples)
  claim @cautions.size == @examples.size
    and cautions.are_marked_by_group(@cautions, @examples, @proposal.destinations)
  claim @proposal.sizes.size == @splits.size and @proposal.has_true_and_near_sizes(@examples)
  claim @proposal.has_even_sizes(@examples)
  claim every label in (@proposal.labels else []) { label.has_its_members(@examples) }

pub table Verdict | exit_code: u8 {
  clean           | 0
  faulty          | 1
  incomplete      | 3
}

pub spec fn Survey.has_fault(self) -> Bool {
  leaks.has_leak(@examples) or labels.has_conflict(@examples)
}

pub fn Survey.verdict(self) -> Verdict {
  claim (result is :incomplete) == (@unread.size > 0)
  claim (result is :clean) == (@unread.size == 0 and not @has_fault())

  if not @unread.is_empty() { return :incomplete }
  if @contaminated.is_empty() and @conflicts.is_empty() { :clean } else { :faulty }
}

pub fn Survey.count_without_source(self) -> Size { @examples.count(each => each.source is none) }

// This is 0 only if no pins were given, since a pin that fits no example is refused.
pub fn Survey.count_pinned(self) -> Size { @examples.count(each => each.is_pinned) }

pub fn Survey.of(folders: [Path], rules: Rules) -> Survey {
  claim if succeeds {
    result.splits.size == folders.size
      and result.proposal.intends(rules.weights, result.examples.size)
      and (result.proposal.labels is not none) == rules.is_by_label
      and result.proposal.has_right_labels(result.examples, rules.weights is not none)
  }

  // The rules on sizes only give way to pins that the user asked for.
  claim if succeeds and rules.pins.is_empty() {
    every example in result.examples { not example.is_pinned }
  }

  // Every file that was listed is an example, with the path, split and identity that it was found
  // to have, and with the contents that the comparison gave it.
  claim if succeeds {
    any scan.list_splits(listed) returned listing {
      listed == folders and any contents.compare(files) returned comparison {
        files == listing.files and are_examples_of(result.examples, files, comparison.originals)
      }
    }
  }

  // Nothing that either step couldn't read is forgotten, even if the run is refused.
  claim if succeeds {
    any scan.list_splits(_) returned listing {
      any contents.compare(_) returned comparison {
        listing.unread.is_prefix_of(result.unread)
          and result.unread.size == listing.unread.size + comparison.unread.size
      }
    }
  }

  claim if fails Refusal(refusal) {
    every scan.list_splits(_) returned listing {
      listing.unread.is_prefix_of(refusal.unread)
        and every contents.compare(_) returned comparison {
          refusal.unread.size == listing.unread.size + comparison.unread.size
        }
    }
  }

  listing = scan.list_splits(folders)
  if rules.cause_to_refuse(listing.files) is some(cause) {
    fail Refusal { cause, unread: listing.unread }
  }

  comparison = contents.compare(listing.files)
  unread = listing.unread
    + comparison.unread.map(each => listing.files[each.file].place.omitted("{each.reason}"))
  pinned = PatternSet.of(rules.pins)
  examples = List.filled_by(listing.files.size, at => {
    example_of(listing.files[at], comparison.originals[at], rules, pinned)
  })

  leaders = groups.find_leaders(examples)
  if cause_to_refuse_pins(examples, leaders) is some(cause) { fail Refusal { cause, unread } }

  proposal = propose(examples, leaders, folders.size, rules.weights, rules.is_by_label)
  own_cautions = cautions.find(folders, listing.files, proposal.destinations)
  Survey {
    splits: folders.map(folder => split_name(folder)),
    contaminated: leaks.find_contaminated(examples, leaders),
    conflicts: labels.find_conflicts(examples),
    cautions: cautions.with_rest_of_groups(own_cautions, examples, leaders, proposal.destinations),
    proposal,
    no_source: missed_by(rules.sources, examples, example => example.source is none),
    no_label: missed_by(rules.labels, examples, example => example.label is none),
    examples,
    ignored: listing.ignored,
    unread,
  }
}

spec fn are_examples_of(examples: [Example], files: [Found], originals: [Size]) -> Bool {
  examples.size == files.size and originals.size == files.size and every at, example in examples {
    example.path == files[at].place.path.display()
      and (example.split, example.file, example.contents)
        == (files[at].place.split, files[at].stamp.file, originals[at])
  }
}

// A rule that wasn't given misses nothing.
fn missed_by(
  patterns: [Pattern],
  examples: [Example],
  is_missed: fn(Example) -> Bool,
) -> List<Text> {
  if patterns.is_empty() { return [] }
  examples.filter_map(example => if is_missed(example) { example.path } else { none })
}

fn split_name(folder: Path) -> Text { folder.display().trim_suffix("/") }

fn example_of(found: Found, original: Size, rules: Rules, pinned: PatternSet) -> Example {
  Example {
    path: found.place.path.display(),
    split: found.place.split,
    file: found.stamp.file,
    contents: original,
    source: pattern.read_first(rules.sources, found.place.below_split),
    label: rules.label(found.place.below_split),
    is_through_link: found.place.is_through_link,
    is_pinned: pinned.fits(found.place.below_split),
  }
}
