# Notes

## Open questions
- **Should a move be marked if it lands in a folder that another split has a link to?** With
  `train/link -> ../test/a`, the move `train/a/x -> test` gives the file a second name, `train/link/x`,
  and so makes a leak, against rule 15. None of the given reasons for a mark applies, and rule 9 allows no
  others, so it's unmarked. README.md gives it as a limit, and the next survey reports the leak.

## Rules that must always hold
1. The proposal never puts two connected examples in different splits, however many steps join them.
2. No leak is missed, and each comes with a chain of files in which every step's reason is true.
3. Two files are called identical only when every byte has been compared.
4. An empty file connects nothing.
5. Without pins, each proposed split is near its intended size: never further off than the largest
   group's size. What a large group or the pins take from the other splits is shared among them, so
   that moving any one group that has no pinned example wouldn't bring the sizes nearer.
6. A run that listed the splits and couldn't read something says so, even if it's refused, and never
   passes as clean.
7. The survey changes none of my files.
8. If nothing has changed since a complete survey, making all the unmarked moves with `mkdir -p` and
   `mv`, in any order, overwrites nothing, and leaves every example's contents readable at its old path
   or, if it moved, at its landing path. This supposes that no disk ignores case, and that no folder
   is mounted twice.
9. A move is marked only for a reason that README.md gives. Marks change neither the plan nor the exit
   code.
10. With `--by-label`, exchanging the proposed splits of two groups of the same size, each with just
    one label and no pinned example, never lowers the cost. Rules 1, 5, 8, 9 and 12 come before any
    label's share.
11. Without `--by-label`, labels have no say in the plan. Either way, the same input gives the same plan.
12. No proposal moves a pinned example. Pins come before the sizes and the labels' counts.
13. Pins have no say in what's a leak or a label conflict, or in the intended sizes and counts, toward
    which pinned examples count. Without `--pin`, nothing is pinned, and neither report mentions pins.
14. If today's splits divide no group and keep rule 5, a proposal with moves costs less than leaving
    everything where it is. The one exception is by label, with no pins and no two examples connected,
    where every label gets its intended counts, whatever the cost says.
15. A group's moves are all marked or all unmarked, so making all the unmarked ones never creates a leak.
    This supposes that no split has a link to a folder in another (see the open question).
16. If two connected examples are pinned in different splits, the run is refused with no report.

## Other rules
- Every name of a regular file is an example. Pipes, sockets and devices are listed as ignored, and
  aren't opened.
- An empty file isn't an example, so it doesn't even connect by its name or by a link. It's listed as
  ignored, has no group, doesn't count toward a split's size and is never moved.
- A label is the first folder below the split, unless the user gives a rule for it.
- Sizes are counts of examples, not of bytes. The intended ones are today's, unless the user gives
  proportions.
- Each example outside its group's earliest split is one leak, whose other end is the nearest example
  in that split.
- Hidden files are examples like any others.
- The splits are listed once. A later change is only noticed in a file that's compared.
- Names that seem to be one file, but were listed with different sizes or times, are all unread and
  aren't examples. That includes one that was empty, which is then not listed as ignored.
- Symbolic links to files and folders are followed, even out of the splits. A loop is ignored.
- Each link to a folder is followed once for each split. A second route to it counts as unread.
- A broken link, a path that's too long for Linux and a file that changes before it has been compared
  count as unread. A file that was listed but can't be read still connects by identity and source.
- A file isn't opened unless another has its size. One that isn't opened is taken as it was listed,
  so it's not unread merely for being unreadable, or for changing later.
- A change is noticed by the file's identity, size and times. So a write that keeps the size goes
  unnoticed if it comes in the same tick of the disk's clock as the one before it.
- Split folders that are the same, or one inside another, are refused. That goes by where they lead
  and by how they're named, so `train train/link` is refused too. If one split merely has a link to
  another that's named by its own path, that one's files are in both, and so are leaks.
- `--source` or `--label` is refused if it fits no example at all. Otherwise an example that it doesn't
  fit, or in which it reads nothing, has no source or label. The report names it, and the survey can
  still be clean.
- Sources and labels are compared exactly, so `042` isn't `42`, and `Cat` isn't `cat`.
- Two names of one file are said to be so "by a symbolic link" if either is reached through one, even
  where it's a hard link that joins them.
- Labels conflict even within one split. An example with no label conflicts with nothing.
- Two moves' landing paths are compared as they're spelled. If they only meet through a link, the move
  that goes through it is marked as a symbolic link, and the other isn't marked for that.
- A landing path that can't be looked up doesn't count as unread.
- The proposal can leave a split empty, if its groups are too large, and the text report then says so.
- With `--by-label`, each label has an intended count in each split: today's, or with `--sizes` its
  share of the split's intended size, rounded either way. Examples without a label count as one more.
- `--by-label` is refused if no example has a label, even if that's because there are no examples or
  `--label` fits none.
- The text report warns of each split that has examples of a label now and would end with none.
  Examples without a label don't count there.
- A label that's really named `(none)` is sorted with the others, and is kept apart from the examples
  without a label. Only its place, or the JSON, tells them apart.
- Each `--pin` pattern is refused if it fits no example, even if that's because there are none.
- In a name, the text report escapes backslashes, control characters and bytes that aren't UTF-8, as
  in `\xff`. JSON writes such a byte b as the character U+10FE00 + b.
