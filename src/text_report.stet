// The report for people. It's written a line at a time, since its chains may not fit in memory.
import codec
import io
import system
import unicode
import ./examples { Example, Reason }
import ./label_rows { LabelRow }
import ./labels
import ./leaks { Contaminated }
import ./moves { Move }
import ./scan { Omission }
import ./survey { Survey }

pub fn write(survey: Survey, max_leaks: Size?, add: fn([u8]) fails io.Error) {
  for at, group in survey.contaminated {
    add("Contaminated group {at + 1}: {spread(group, survey.splits)}\n")
    write_group(group, max_leaks, add)
  }

  for conflict in survey.conflicts { write_conflict(survey.examples, conflict, add) }
  proposed = moves.list(survey)
  write_moves(proposed, add)
  write_paths("No source", survey.no_source, add)
  write_paths("No label", survey.no_label, add)
  write_omissions("Ignored", survey.ignored, add)
  write_omissions("Not read", survey.unread, add)
  add(size_table(survey))
  if label_rows.list(survey) is some(rows) { add(label_table(rows)) }
  add(summary(survey, proposed.size))
}

// How many of the group's members each split has, as in "2 in train, 1 in test".
fn spread(group: Contaminated, splits: [Text]) -> Text {
  runs = group.members.chunks_by(member => member.split)
  runs.map(run => "{run.size.with_commas()} in {printable(splits[run[0].split])}").join(", ")
}

fn write_group(group: Contaminated, max_leaks: Size?, add: fn([u8]) fails io.Error) {
  paths = group.members.map(member => printable(member.path))
  for path in paths { add("    {path}\n") }

  leaks = group.leaks()
  shown = leaks.first_items(max_leaks else leaks.size)
  for leak in shown {
    add("  Leak: {paths[leak]}\n")
    var from = leak
    for step in group.chain(leak) {
      reason = describe(step.reason, group.members[from], group.members[step.to])
      add("     -> {paths[step.to]} ({reason})\n")
      from = step.to
    }
  }

  hidden = leaks.size - shown.size
  if hidden > 0 { add("  {hidden.with_noun("leak", "leaks")} not shown\n") }
  add("\n")
}

fn describe(reason: Reason, from: Example, to: Example) -> Text {
  match reason {
    :same_file if from.is_through_link or to.is_through_link => "same file, by a symbolic link"
    :same_file => "same file"
    :same_contents => "identical contents"
    :same_source => "same source: " + printable(to.source else panic("a shared source exists"))
  }
}

fn write_conflict(examples: [Example], conflict: [Size], add: fn([u8]) fails io.Error) {
  add("Identical examples with conflicting labels:\n")
  for at in conflict {
    label = examples[at].label else panic("an example in a conflict has a label")
    add("  {printable(examples[at].path)} ({printable(label)})\n")
  }

  add("\n")
}

fn write_moves(moves: [Move], add: fn([u8]) fails io.Error) {
  if moves.is_empty() { return }
  add("Proposed moves:\n")
  for move in moves {
    mark = if move.caution is some(caution) { " ({caution.words})" } else { "" }
    add("  {printable(move.path)} -> {printable(move.to)}{mark}\n")
  }

  if moves.any(move => move.caution is not none) {
    add("Don't make the marked moves with a plain mv.\n")
  }

  add("\n")
}

fn write_paths(title: Str, paths: [Text], add: fn([u8]) fails io.Error) {
  if paths.is_empty() { return }
  add("{title}:\n")
  for path in paths { add("  {printable(path)}\n") }
  add("\n")
}

fn write_omissions(title: Str, omissions: [Omission], add: fn([u8]) fails io.Error) {
  if omissions.is_empty() { return }
  add("{title}:\n")
  for omission in omissions { add("  {printable(omission.path)} ({omission.why})\n") }
  add("\n")
}

fn size_table(survey: Survey) -> Text {
  var rows: List<List<Text>> = [["Split", "Now", "Intended", "Proposed"]], remarks = ""
  pinned = survey.count_pinned()
  if pinned > 0 {
    remarks += "{pinned.with_noun("example is", "examples are")} pinned.\n"
  }

  for split, sizes in survey.proposal.sizes {
    name = printable(survey.splits[split])
    rows.push([
      name,
      sizes.now.with_commas(),
      sizes.intended.with_commas(),
      sizes.proposed.with_commas(),
    ])
    if sizes.proposed == 0 { remarks += "The proposal leaves {name} with no examples.\n" }
  }

  if survey.proposal.sizes.any(sizes => sizes.proposed != sizes.intended) {
    largest = survey.proposal.largest_group.with_noun("example", "examples")
    remarks += "Groups are kept whole, and the largest has {largest}.\n"
  }

  unicode.format_table(rows, [:left, :right, :right, :right]) + remarks + warnings(survey) + "\n"
}

// A line for each split that the proposal leaves without a label that it has now.
fn warnings(survey: Survey) -> Text {
  var counts = List.filled(survey.splits.size, 0), lines = ""
  for (split, _) in labels.find_lost(survey.examples, survey.proposal.destinations) {
    counts[split] += 1
  }

  advice = if survey.proposal.labels is none { " Try --by-label." } else { "" }
  for split, count in counts {
    if count == 0 { continue }
    name = printable(survey.splits[split])
    lines += "The proposal leaves {name} without {count.with_commas()} of its labels.{advice}\n"
  }

  lines
}

fn label_table(rows: [LabelRow]) -> Text {
  var cells: List<List<Text>> = [["Label", "Split", "Now", "Intended", "Proposed"]]
  for row in rows {
    most = if row.most == row.least { "" } else { "-{row.most.with_commas()}" }
    cells.push([
      printable(row.label else "(none)"),
      printable(row.split),
      row.now.with_commas(),
      row.least.with_commas() + most,
      row.proposed.with_commas(),
    ])
  }

  unicode.format_table(cells, [:left, :left, :right, :right, :right]) + "\n"
}

fn summary(survey: Survey, move_count: Size) -> Text {
  counts = [
    survey.examples.size.with_noun("example", "examples"),
    survey.contaminated.size.with_noun("contaminated group", "contaminated groups"),
    survey.contaminated.sum(group => group.leaks().size).with_noun("leak", "leaks"),
    survey.conflicts.size.with_noun("label conflict", "label conflicts"),
    move_count.with_noun("move", "moves"),
  ]

  var lines = counts.join(", ") + ".\n"
  without_source = survey.count_without_source()
  if without_source > 0 {
    lines += "No source was read for {without_source.with_noun("example", "examples")}.\n"
  }

  if survey.verdict() is :incomplete {
    paths = survey.unread.size.with_noun("path", "paths")
    lines += "The survey is incomplete: {paths} couldn't be read, so there may be more leaks.\n"
  }

  lines
}

// Escapes what could forge a line or drive the terminal, and bytes that aren't UTF-8. Different
// names stay different.
fn printable(name: Str) -> Text {
  bytes = system.raw_name_bytes(name)
  var shown = "", at = 0
  while at < bytes.size {
    if bytes.decode_char(at) is some((char, size))
        and char != '\\'
        and not char.is_unsafe_to_print() {
      shown.push_char(char)
      at += size
    } else {
      shown += codec.escape_bytes(bytes[at..at + 1])
      at += 1
    }
  }

  shown
}

expect printable("é's \n\t\\") == `é's \n\t\\`
expect printable(system.decode_file_name([0x1b, 'a', 0xff])) == `\x1ba\xff`
