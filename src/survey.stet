// Runs the steps of a survey, and holds all that a report needs.
import json { Json }
import ./contents
import ./examples { Example, Reason }
import ./groups
import ./labels
import ./leaks { Contaminated }
import ./pattern { Pattern }
import ./proposal { Proposal, propose }
import ./scan { Found, Omission }

// What the user has said about the data.
pub data Rules { sources: List<Pattern>, labels: List<Pattern>, weights: List<Int>? }

// With no rule, the label is the first folder below the split, as in train/cat/1.png.
fn Rules.label(self, below_split: Str) -> Text? {
  if not @labels.is_empty() { return pattern.read_first(@labels, below_split) }
  (folder, some(_)) = below_split.cut('/') else return none
  folder
}

// Rules that fit no file are likely mistyped, and would make leaking data look clean.
pub table UnfitRule | message: Str {
  source            | "--source fits no example's name"
  label             | "--label fits no example's name"
}

pub type Survey {
  pub readonly splits: List<Text>,
  pub readonly examples: List<Example>,
  pub readonly contaminated: List<Contaminated>,
  pub readonly conflicts: List<List<Size>>,  // positions in `examples`
  pub readonly proposal: Proposal,
  pub readonly ignored: List<Omission>,
  pub readonly unread: List<Omission>,
}
  // No leak is missed, and without a leak there's no contaminated group.
  claim leaks.cover_every_leak(@contaminated, @examples)
  claim @contaminated.is_empty() == not leaks.has_leak(@examples)
  claim @conflicts.is_empty() == not labels.has_conflict(@examples)

pub table Verdict | exit_code: u8 {
  clean           | 0
  faulty          | 1
  incomplete      | 3
}

pub spec fn Survey.has_fault(self) -> Bool {
  leaks.has_leak(@examples) or labels.has_conflict(@examples)
}

pub fn Survey.verdict(self) -> Verdict {
  claim (result is :incomplete) == (@unread.size > 0)
  claim (result is :clean) == (@unread.size == 0 and not @has_fault())

  if not @unread.is_empty() { return :incomplete }
  if @contaminated.is_empty() and @conflicts.is_empty() { :clean } else { :faulty }
}

pub fn Survey.count_without_source(self) -> Size { @examples.count(each => each.source is none) }

pub data Move is Json { path: Text, from: Text, to: Text }

pub fn Survey.moves(self) -> List<Move> {
  var moves = List<Move>()
  for at, example in @examples {
    to = @proposal.destinations[at]
    if to != example.split {
      moves.push(Move { path: example.path, from: @splits[example.split], to: @splits[to] })
    }
  }

  moves
}

pub fn Survey.of(folders: [Path], rules: Rules) -> Survey {
  // Neighbors share a destination, and so a whole group does, however many steps it spans.
  claim if succeeds {
    every reason: Reason {
      groups.respects(result.proposal.destinations, result.examples, reason)
    }
  }

  // Every file that was listed is an example, with the split and the identity that it was found to
  // have, and with the contents that the comparison gave it.
  claim if succeeds {
    any scan.list_splits(listed) returned listing {
      listed == folders and any contents.compare(files) returned comparison {
        files == listing.files and are_examples_of(result.examples, files, comparison.originals)
      }
    }
  }

  // Nothing that either step couldn't read is forgotten.
  claim if succeeds {
    any scan.list_splits(_) returned listing {
      any contents.compare(_) returned comparison {
        listing.unread.is_prefix_of(result.unread)
          and result.unread.size == listing.unread.size + comparison.unread.size
      }
    }
  }

  listing = scan.list_splits(folders)
  if fits_no_file(rules.sources, listing.files) { fail UnfitRule.source }
  if fits_no_file(rules.labels, listing.files) { fail UnfitRule.label }

  comparison = contents.compare(listing.files)
  examples = List.filled_by(listing.files.size, at => {
    example_of(listing.files[at], comparison.originals[at], rules)
  })

  leaders = groups.find_leaders(examples)
  uncompared =
    comparison.unread.map(each => listing.files[each.file].place.omitted("{each.reason}"))
  Survey {
    splits: folders.map(folder => split_name(folder)),
    contaminated: leaks.find_contaminated(examples, leaders),
    conflicts: labels.find_conflicts(examples),
    proposal: propose(examples, leaders, folders.size, rules.weights),
    examples,
    ignored: listing.ignored,
    unread: listing.unread + uncompared,
  }
}

spec fn are_examples_of(examples: [Example], files: [Found], originals: [Size]) -> Bool {
  examples.size == files.size and originals.size == files.size and every at, example in examples {
    (example.split, example.file, example.contents)
      == (files[at].place.split, files[at].stamp.file, originals[at])
  }
}

fn fits_no_file(patterns: [Pattern], files: [Found]) -> Bool {
  if patterns.is_empty() or files.is_empty() { return false }
  files.all(file => pattern.read_first(patterns, file.place.below_split) is none)
}

fn split_name(folder: Path) -> Text { folder.display().trim_suffix("/") }

fn example_of(found: Found, original: Size, rules: Rules) -> Example {
  Example {
    path: found.place.path.display(),
    split: found.place.split,
    file: found.stamp.file,
    contents: original,
    source: pattern.read_first(rules.sources, found.place.below_split),
    label: rules.label(found.place.below_split),
    is_through_link: found.place.is_through_link,
  }
}
