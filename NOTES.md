# Notes

## Rules that must always hold
1. **Groups.** The proposal never puts two connected examples in different splits, however many steps
   join them.
2. **Leaks.** No leak is missed, and each comes with a chain of files in which every step's reason is true.
3. **Copies.** Two files are called identical only when every byte has been compared.
4. **Empty files.** An empty file connects nothing.
5. **Unread paths.** A run that listed the splits and couldn't read something says so, even if it's
   refused, and never passes as clean.
6. **Only reading.** The survey changes none of the user's files.
7. **Pins.** No proposal moves a pinned example, even for the sizes or the labels' counts. If two
   connected examples are pinned in different splits, the run is refused with no report. Pins have no say
   in what's a leak or a label conflict.
8. **Sizes.** Moving any one group that has no pinned example wouldn't bring the proposed sizes nearer to
   the intended ones, so what a large group or the pins take from the other splits is shared among them.
   Without pins, no split is further off than the largest group's size.
9. **Marks.** A move is marked only for a reason that README.md gives, and a group's moves are all marked
   or all unmarked. If nothing has changed since a complete survey, making all the unmarked moves with
   `mkdir -p` and `mv`, in any order, overwrites nothing, creates no leak, and leaves every example's
   contents readable at its old path or, if it moved, at its landing path. This supposes that no disk
   ignores case, and that no folder is mounted twice. There's one exception: a move into a folder that
   another split has a link to stays unmarked, and can create a leak.
10. **Exchanges.** With `--by-label`, exchanging the proposed splits of two groups of the same size, each
    with just one label and no pinned example, never lowers the cost. The rules on groups, pins, sizes
    and marks come before any label's share.
11. **Staying.** If today's splits divide no group and keep the rule on sizes, a proposal with moves costs
    less than leaving everything where it is. The one exception is by label, with no pins and no two
    examples connected, where every label gets its intended counts, whatever the cost says.
12. **Repeating.** The same input gives the same plan.

## Other rules
- Pipes, sockets and devices aren't examples. They're listed as ignored, and aren't opened.
- A leak's chain ends at the nearest example in its group's earliest split.
- Symbolic links to files and folders are followed, even out of the splits. A loop is ignored. A link to
  a folder is followed once for each split.
- A broken link, a path that's too long for Linux and a file that changes before it has been compared
  count as unread. A file that was listed but can't be read still connects by identity and source.
- If names that seem to be one file disagree on its size or times, even one that was empty is unread,
  and isn't listed as ignored.
- A file isn't opened unless another has its size. One that isn't opened is taken as it was listed,
  so it's not unread merely for being unreadable, or for changing later.
- A change is noticed by the file's identity, size and times. So a write that keeps the size goes
  unnoticed if it comes in the same tick of the disk's clock as the one before it.
- Split folders that are the same, or one inside another, are refused. That goes by where they lead
  and by how they're named, so `train train/link` is refused too. If one split merely has a link to
  another that's named by its own path, that one's files are in both, and so are leaks.
- `--source` or `--label` is refused if there are examples and it fits none of them. An example in which
  a pattern reads nothing has no source or label, as if the pattern didn't fit.
- `--by-label` and `--pin` are refused even if there are no examples at all. If `--label` fits none, it's
  `--by-label` that's refused.
- Sources and labels are compared exactly, so `042` isn't `42`, and `Cat` isn't `cat`.
- Two names of one file are said to be so "by a symbolic link" if either is reached through one, even
  where it's a hard link that joins them.
- Labels conflict even within one split. An example with no label conflicts with nothing.
- Two moves' landing paths are compared as they're spelled. If they only meet through a link, the move
  that goes through it is marked as a symbolic link, and the other isn't marked for that.
- A landing path that can't be looked up doesn't count as unread.
- The proposal can leave a split empty, if its groups are too large, and the text report then says so.
- The warning that a split would lose a label doesn't count the examples that have none.
- A label that's really named `(none)` is sorted with the others, and is kept apart from the examples
  without a label. Only its place, or the JSON, tells them apart.
- In a name, the text report escapes backslashes, control characters and bytes that aren't UTF-8, as
  in `\xff`. JSON writes such a byte b as the character U+10FE00 + b.
