// Runs the steps of a survey, and holds all that a report needs.
part lemmas/survey

import json { Json }
import ./cautions { Caution }
import ./contents
import ./examples { Example }
import ./groups
import ./labels
import ./leaks { Contaminated }
import ./pattern { Pattern, PatternSet }
import ./pins
import ./planner/proposal { Proposal, propose }
import ./planner/quotas { Label, count_placed }
import ./scan { Found, Omission }

// What the user has said about the data.
pub data Rules {
  sources: List<Pattern>,
  labels: List<Pattern>,
  weights: List<Int>?,
  is_by_label: Bool = false,
  pins: List<Pattern> = [],
}

// With no rule, the label is the first folder below the split, as in train/cat/1.png.
fn Rules.label(self, below_split: Str) -> Text? {
  if not @labels.is_empty() { return pattern.read_first(@labels, below_split) }
  (folder, some(_)) = below_split.cut('/') else return none
  folder
}

// Rules that fit no file are likely mistyped, and would make leaking data look clean.
pub table UnfitRule | message: Str {
  source            | "--source fits no example's name"
  label             | "--label fits no example's name"
  by_label          | "--by-label needs labels, but no example has one"
}

// Why the rules don't suit the files.
pub type Objection =
  | unfit_rule(UnfitRule)
  | unfit_pin(Size)                    // the position of a pattern that fits no example
  | clashing_pins(List<(Text, Text)>)  // two examples from each group that's pinned apart

// A refusal after the splits were listed. What couldn't be read may be its real cause.
pub data LateRefusal { objection: Objection, unread: List<Omission> }

pub type Survey {
  pub readonly splits: List<Text>,
  pub readonly examples: List<Example>,
  pub readonly contaminated: List<Contaminated>,
  pub readonly conflicts: List<List<Size>>,  // positions in `examples`
  pub readonly proposal: Proposal,
  cautions: List<Caution?>,            // for each example's move
  pub readonly no_source: List<Text>,  // the paths of the examples that the user's rules missed
  pub readonly no_label: List<Text>,
  pub readonly ignored: List<Omission>,
  pub readonly unread: List<Omission>,
}
  // No leak is missed, and without a leak there's no contaminated group.
  claim leaks.cover_every_leak(@contaminated, @examples)
  claim @contaminated.is_empty() == not leaks.has_leak(@examples)
  claim labels.cover_every_conflict(@conflicts, @examples)
  claim @conflicts.is_empty() == not labels.has_conflict(@examples)
  // The proposal never divides a group, however many steps it spans.
  claim groups.keeps_groups(@proposal.destinations, @examples)
  claim pins.are_kept(@proposal.destinations, @examples)
  claim @cautions.size == @examples.size
    and cautions.are_marked_by_group(@cautions, @examples, @proposal.destinations)
  claim @proposal.sizes.size == @splits.size and @proposal.has_true_and_near_sizes(@examples)
  claim @proposal.has_even_sizes(@examples)
  claim every label in (@proposal.labels else []) { label.has_its_members(@examples) }

pub table Verdict | exit_code: u8 {
  clean           | 0
  faulty          | 1
  incomplete      | 3
}

pub spec fn Survey.has_fault(self) -> Bool {
  leaks.has_leak(@examples) or labels.has_conflict(@examples)
}

pub fn Survey.verdict(self) -> Verdict {
  claim (result is :incomplete) == (@unread.size > 0)
  claim (result is :clean) == (@unread.size == 0 and not @has_fault())

  if not @unread.is_empty() { return :incomplete }
  if @contaminated.is_empty() and @conflicts.is_empty() { :clean } else { :faulty }
}

pub fn Survey.count_without_source(self) -> Size { @examples.count(each => each.source is none) }

// This is 0 only if no pins were given, since a pin that fits no example is refused.
pub fn Survey.count_pinned(self) -> Size { @examples.count(each => each.is_pinned) }

// How many examples of one label a split has, is intended to have, and would have.
pub data LabelRow is Json {
  label: Text?,
  split: Text,
  now: Size,
  least: Size,
  most: Size,
  proposed: Size,
}

// Whether the row has the label's quota in that split, and its true count in the proposal.
spec fn Survey.is_row_of(self, row: LabelRow, label: Label, split: Int) -> Bool {
  label.quotas.get(split) is some(quota)
    and row.label == label.name
    and @splits.get(split) == row.split
    and (row.now, row.least, row.most) == (quota.now, quota.least, quota.most)
    and row.proposed
      == count_placed(@examples, @examples.size, label.name, @proposal.destinations, split)
}

// Returns none unless the proposal is by label.
pub fn Survey.label_rows(self) -> List<LabelRow>? {
  claim (result is none) == (@proposal.labels is none)
  claim every row in (result else []) {
    any label in (@proposal.labels else []) {
      any split in 0..label.quotas.size { @is_row_of(row, label, split) }
    }
  }

  labels_found = try @proposal.labels
  labels_found.flat_map(label => List.filled_by(label.quotas.size, split => @row_of(label, split)))
}

fn Survey.row_of(self, label: Label, split: Size) -> LabelRow {
  proved require label.has_its_members(@examples)
  claim @is_row_of(result, label, split)

  quota = label.quotas[split]
  LabelRow {
    label: label.name,
    split: @splits[split],
    now: quota.now,
    least: quota.least,
    most: quota.most,
    proposed: label.members.count(at => @proposal.destinations[at] == split),
  }
}

pub data Move is Json { path: Text, from: Text, to: Text, caution: Caution? }

// The name of the split that an example is in, once the user has carried out `moves`.
spec fn Survey.split_after(self, moves: [Move], example: Example) -> Text? {
  if moves.first_where(move => move.path == example.path) is some(move) { return move.to }
  @splits.get(example.split)
}

// The same, if the user leaves out the marked moves.
spec fn Survey.split_after_unmarked(self, moves: [Move], example: Example) -> Text? {
  if moves.first_where(move => move.path == example.path) is some(move) and move.caution is none {
    return move.to
  }

  @splits.get(example.split)
}

// Moves name examples by their paths, so they'd be ambiguous without this.
spec fn Survey.has_one_file_per_path(self) -> Bool {
  every a in @examples {
    every b in @examples {
      if a.path == b.path { a.file == b.file }
    }
  }
}

spec fn Survey.is_move_of(self, move: Move, at: Int) -> Bool {
  0 <= at < @examples.size
    and at < @proposal.destinations.size
    and move.path == @examples[at].path
    and @splits.get(@examples[at].split) == move.from
    and @splits.get(@proposal.destinations[at]) == move.to
    and @proposal.destinations[at] != @examples[at].split
    and @cautions.get(at) is some(caution)
    and move.caution == caution
}

pub fn Survey.moves(self) -> List<Move> {
  claim every move in result {
    any at in 0..@examples.size { @is_move_of(move, at) and not @examples[at].is_pinned }
  }

  claim if @has_one_file_per_path() {
    every at, example in @examples {
      @split_after(result, example) == @splits.get(@proposal.destinations[at])
    }
  }

  // Carried out as they're given, the moves never divide a group.
  claim if @has_one_file_per_path() {
    every a, first in @examples {
      every b, second in @examples {
        if groups.are_connected(@examples, a, b) {
          @split_after(result, first) == @split_after(result, second)
        }
      }
    }
  }

  // Making just the unmarked ones parts no connected examples that share a split today.
  claim if @has_one_file_per_path() {
    every a, first in @examples {
      every b, second in @examples {
        if groups.are_connected(@examples, a, b) and first.split == second.split {
          @split_after_unmarked(result, first) == @split_after_unmarked(result, second)
        }
      }
    }
  }

  // No move takes a pinned example from its split.
  claim if @has_one_file_per_path() {
    every example in @examples {
      if example.is_pinned { @split_after(result, example) == @splits.get(example.split) }
    }
  }

  var moves = List<Move>()
  for at, example in @examples {
    invariant every move in moves {
      any done in 0..at { @is_move_of(move, done) and not @examples[done].is_pinned }
    }

    invariant every done in 0..at {
      @proposal.destinations[done] == @examples[done].split
        or any move in moves { move.path == @examples[done].path }
    }

    to = @proposal.destinations[at]
    if to != example.split {
      moves.push(Move {
        path: example.path,
        from: @splits[example.split],
        to: @splits[to],
        caution: @cautions[at],
      })
    }
  }

  prove every at, example in @examples {
    if @has_one_file_per_path() {
      spec split = if @cautions[at] is none { @proposal.destinations[at] } else { example.split }
      @split_after_unmarked(moves, example) == @splits.get(split)
    }
  } by {
    @unmarked_moves_place(moves, at)
  }

  moves
}

pub fn Survey.of(folders: [Path], rules: Rules) -> Survey {
  claim if succeeds {
    result.splits.size == folders.size
      and result.proposal.intends(rules.weights, result.examples.size)
      and (result.proposal.labels is not none) == rules.is_by_label
      and result.proposal.has_right_labels(result.examples, rules.weights is not none)
  }

  // The rules on sizes only give way to pins that the user asked for.
  claim if succeeds and rules.pins.is_empty() {
    every example in result.examples { not example.is_pinned }
  }

  // Every file that was listed is an example, with the path, split and identity that it was found
  // to have, and with the contents that the comparison gave it.
  claim if succeeds {
    any scan.list_splits(listed) returned listing {
      listed == folders and any contents.compare(files) returned comparison {
        files == listing.files and are_examples_of(result.examples, files, comparison.originals)
      }
    }
  }

  // Nothing that either step couldn't read is forgotten, even if the run is refused.
  claim if succeeds {
    any scan.list_splits(_) returned listing {
      any contents.compare(_) returned comparison {
        listing.unread.is_prefix_of(result.unread)
          and result.unread.size == listing.unread.size + comparison.unread.size
      }
    }
  }

  claim if fails LateRefusal(refusal) {
    every scan.list_splits(_) returned listing {
      listing.unread.is_prefix_of(refusal.unread)
        and every contents.compare(_) returned comparison {
          refusal.unread.size == listing.unread.size + comparison.unread.size
        }
    }
  }

  listing = scan.list_splits(folders)
  if rules.objection_to(listing.files) is some(objection) {
    fail LateRefusal { objection, unread: listing.unread }
  }

  comparison = contents.compare(listing.files)
  unread = listing.unread
    + comparison.unread.map(each => listing.files[each.file].place.omitted("{each.reason}"))
  pinned = PatternSet.of(rules.pins)
  examples = List.filled_by(listing.files.size, at => {
    example_of(listing.files[at], comparison.originals[at], rules, pinned)
  })

  leaders = groups.find_leaders(examples)
  if objection_to_pins(examples, leaders) is some(objection) {
    fail LateRefusal { objection, unread }
  }

  proposal = propose(examples, leaders, folders.size, rules.weights, rules.is_by_label)
  own_cautions = cautions.find(folders, listing.files, proposal.destinations)
  Survey {
    splits: folders.map(folder => split_name(folder)),
    contaminated: leaks.find_contaminated(examples, leaders),
    conflicts: labels.find_conflicts(examples),
    cautions: cautions.with_rest_of_groups(own_cautions, examples, leaders, proposal.destinations),
    proposal,
    no_source: missed_by(rules.sources, examples, example => example.source is none),
    no_label: missed_by(rules.labels, examples, example => example.label is none),
    examples,
    ignored: listing.ignored,
    unread,
  }
}

spec fn are_examples_of(examples: [Example], files: [Found], originals: [Size]) -> Bool {
  examples.size == files.size and originals.size == files.size and every at, example in examples {
    example.path == files[at].place.path.display()
      and (example.split, example.file, example.contents)
        == (files[at].place.split, files[at].stamp.file, originals[at])
  }
}

fn Rules.objection_to(self, files: [Found]) -> Objection? {
  if @is_by_label and files.all(file => @label(file.place.below_split) is none) {
    return :unfit_rule(:by_label)
  }

  if fits_no_file(@sources, files) { return :unfit_rule(:source) }
  if fits_no_file(@labels, files) { return :unfit_rule(:label) }
  :unfit_pin(try pattern.find_unfit(@pins, files.map(file => file.place.below_split[..])))
}

fn fits_no_file(patterns: [Pattern], files: [Found]) -> Bool {
  if patterns.is_empty() or files.is_empty() { return false }
  files.all(file => pattern.read_first(patterns, file.place.below_split) is none)
}

fn objection_to_pins(examples: [Example], leaders: [Size]) -> Objection? {
  proved require groups.are_leaders(leaders, examples)
  claim (result is not none) == pins.has_clash(examples)

  clashes = pins.find_clashes(examples, leaders)
  if clashes.is_empty() { return none }
  :clashing_pins(clashes.map(((a, b)) => (examples[a].path, examples[b].path)))
}

// A rule that wasn't given misses nothing.
fn missed_by(
  patterns: [Pattern],
  examples: [Example],
  is_missed: fn(Example) -> Bool,
) -> List<Text> {
  if patterns.is_empty() { return [] }
  examples.filter_map(example => if is_missed(example) { example.path } else { none })
}

fn split_name(folder: Path) -> Text { folder.display().trim_suffix("/") }

fn example_of(found: Found, original: Size, rules: Rules, pinned: PatternSet) -> Example {
  Example {
    path: found.place.path.display(),
    split: found.place.split,
    file: found.stamp.file,
    contents: original,
    source: pattern.read_first(rules.sources, found.place.below_split),
    label: rules.label(found.place.below_split),
    is_through_link: found.place.is_through_link,
    is_pinned: pinned.fits(found.place.below_split),
  }
}
