# splitleaks

A model looks better than it is if its test data also appears in its training data. splitleaks surveys
the folders that you've divided your data into, reports what they have in common, and proposes moves
that would part them cleanly. It runs on Linux, and changes nothing on disk.

The reports and this page use these words:
- A **split** is one of those folders, such as `train` or `test`. Its size is its number of examples.
- An **example** is a file anywhere below a split, unless it's empty. A file that has several names
  there is an example under each of them.
- A **source** is what an example came from, such as a patient or a weather station. It's read from the
  example's name, by a pattern that you give.
- Two examples are **connected** if they're the same file (by a hard or symbolic link), have identical
  contents or have the same source. So are two that are joined by any number of such steps.
- A **group** is an example together with all those that are connected to it. It's **contaminated** if
  it has examples in more than one split.
- A **leak** is an example of a contaminated group that's outside the group's earliest split, going by
  the order in which you name them. Its **chain** is the steps that connect it to that split.
- A **label** is an example's class. It's the first folder below the split, as `cat` is in
  `train/cat/1.png`, unless you give a pattern for it. Identical examples with different labels are a
  **label conflict**.

## Running it
Name two splits or more, with the training one first. If you run these commands from the top of this
project, they build the program, make some sample data in a temporary folder and survey it.

```sh
stet release -o out/splitleaks
PATH="$PWD/out:$PATH"
cd "$(mktemp -d)"

mkdir -p train test
echo 1,2 > train/oslo_1.csv; echo 2,3 > train/oslo_2.csv
echo 3,4 > test/oslo_3.csv;  cp test/oslo_3.csv test/bern_1.csv
echo 7,8 > train/rome_1.csv; echo 8,9 > train/rome_2.csv
splitleaks --source '{*}_*' train test
```
```text
Contaminated group 1: 2 in train, 2 in test
    train/oslo_1.csv
    train/oslo_2.csv
    test/bern_1.csv
    test/oslo_3.csv
  Leak: test/bern_1.csv
     -> test/oslo_3.csv (identical contents)
     -> train/oslo_1.csv (same source: oslo)
  Leak: test/oslo_3.csv
     -> train/oslo_1.csv (same source: oslo)

Proposed moves:
  train/rome_1.csv -> test
  train/rome_2.csv -> test
  test/bern_1.csv -> train
  test/oslo_3.csv -> train

Split  Now  Intended  Proposed
train    4         4         4
test     2         2         2

6 examples, 1 contaminated group, 2 leaks, 0 label conflicts, 4 moves.
```

The pattern `{*}_*` says that a source is the part of a name before its first underscore. So Oslo's
readings are in both splits, and `bern_1.csv` leaks too, because it's a copy of one of them. The proposal
brings that whole group into `train`, and moves Rome to `test` so that the splits keep their sizes. It's
up to you to make the moves, so read [Making the moves](#making-the-moves) first.

### Options
| Option | What it does |
|-|-|
| `-s`, `--source PATTERN` | Reads each example's source. If it's repeated, the first pattern that fits is used. |
| `-l`, `--label PATTERN` | Reads each example's label, in the same way. |
| `--sizes 80,10,10` | Sets the intended proportions, one for each split. By default, they're today's. |
| `--by-label` | Keeps each label's share in every split, and reports the labels' counts. |
| `--pin PATTERN` | Keeps the examples that fit in their splits. It may be repeated. |
| `--max-leaks N` | Shows at most N leaks of each group. Use it if chains are thousands of files long. |
| `--json` | Prints the report as one JSON object. |

### Exit codes
| Code | What it means |
|-|-|
| 0 | The splits are clean. |
| 1 | There's a leak or a label conflict. |
| 2 | The run was refused, or couldn't start. |
| 3 | Something couldn't be read, or the report couldn't be written, whatever else the survey found. |
| 102 | The program ran out of memory, or couldn't start a thread. |
| 141 | The report's reader stopped early, as `\| head` does. The program ends quietly, as other commands do. |

A run that's refused after the splits were listed, for its `--source`, `--label`, `--by-label` or pins,
exits with 2 and prints no report. On standard error it also names each path that it has found unread
so far, as in `splitleaks: not read: test/c.checked (a link that leads to nothing)`.

## Patterns
A pattern has to fit a file's whole name, or its whole path below the split if the pattern has a
slash. Braces mark the part to read.

| Write | For | Example | Reads |
|-|-|-|-|
| `*` | as little as possible, with no slash | `{*}_*` | **new**\_york_3.csv |
| `**` | as much as possible | `{**}_*` | **new_york**\_3.csv |
| `#` | one digit or more | `*{#}*` | patient**042**-scan7.png |
| `?` | one character | `{???}*` | **OSL**20260101.csv |
| `**/` | any folders, or none | `**/{*}/*` | 2026/**oslo**/1.csv |
| `\` | the next character itself | `{*}\#*` | **oslo**#1.csv |

The report lists the examples that `--source` missed under `No source:`, and those that `--label` missed
under `No label:`. They don't change the exit code, so look through them: with `{*}_*`, `oslo-2` isn't
joined to `oslo_1`.

## The proposal
The proposal gives each group one split. Unless there are pins, each split ends at its intended size, or
off by less than the largest group, and moving any one group wouldn't bring the sizes nearer.

The program looks for a plan with a low cost, which is 1 for each example that moves, plus 10 times the
square of each split's distance from its intended size. That's a search, and may not find the very best
plan. Of two plans that it finds, it keeps the cheaper. Labels have no say in it without `--by-label`.

If today's splits divide no group, and moving any one unpinned group wouldn't bring the sizes nearer, it
only proposes moves that cost less than leaving everything where it is. A tie means no moves. That holds
with any options, except that by label, with no pins and no two examples connected, the counts come first.

The text report warns if a split has examples of a label now, and would end with none.

### Making the moves
A move's landing path is its new split, followed by the example's path below its own split. If nothing
has changed since a complete survey, you can make the unmarked moves with `mkdir -p` and `mv`, in any
order, within the [limits](#limits). A group's moves are all marked or all unmarked, so making all the
unmarked ones creates no leak, unless one lands in a folder that another split has a link to.
**Don't make the marked moves with a plain `mv`,** which could destroy a file, break a link or divide a
group. Marks change neither the plan nor the exit code.

| Mark | When it's given |
|-|-|
| `(name taken)` | Anything is at the landing path, even a copy or a file that's also to move. Or something other than a folder, or a link to one, stands where the path needs a folder. Or another move has the same landing path, or one of the two needs a folder where the other lands. Or the path can't be looked up. |
| `(symbolic link)` | The name isn't taken, but the example, or another that's the same file, is a symbolic link or lies behind one below its split. Or the landing path goes through one below its split. |
| `(rest of group)` | Neither of those applies, but one of them does to another move of the same group, contaminated or not. Make this move together with its group's others, since by itself it could create a leak. |

### By label
With `--by-label`, each label has an intended count in each split. That's today's, or with `--sizes` the
label's total, times the split's intended size, divided by the number of examples, where 2.4 means 2 or
3. Examples without a label count as one more label, and the option is refused if none has a label.

The plan's cost gains 10 times the square of each count's distance from what's intended. Groups stay
whole, and the sizes still come first: each split is off by less than the largest group, and moving any
one group wouldn't bring the sizes nearer. If no two examples are connected, every distance is 0.
Otherwise it's a search, but exchanging two groups of the same size, each with just one label, never
lowers the cost. Whole groups can't always come near the counts, so look through the table. Pins come
before all of this, as the next section says.

```text
Label  Split  Now  Intended  Proposed
cat    train    3       2-3         3
cat    test     1       1-2         1
```

That table follows the one of sizes. The examples without a label come last in it, as `(none)`.

### Pins
`--pin '*.checked'` keeps each example that fits in the split that it's in, so the rest of its group
moves there. The pattern is like the others, but has no braces. It's refused if it's malformed or fits
no example. The first remark under the size table counts the pinned examples. Pins have no say in
what's a leak or a label conflict.

The intended sizes and counts, and the cost, are the same with pins, and pinned examples count toward
them. But pins come first, so a split can end further off than the largest group, and the labels' counts
are a search even if no two examples are connected. The rules on moving one group and on exchanging two
hold for the groups that have no pinned example.

**If two connected examples are pinned in different splits, the run is refused,** since a proposal would
have to divide their group or move one of them. It exits with 2 and prints no report, but names two
such examples from each of those groups. Run without `--pin` to see the leaks, and then move, remove or
unpin one side.

To pin a list of files, give each one's exact name, or its exact path below the split, with a backslash
before any `*`, `?`, `#`, brace or backslash in it.

## The JSON report
With `--json`, the report is one object. It has these fields, in this order.

| Field | What it holds |
|-|-|
| `verdict` | It's `"clean"`, `"faulty"` or `"incomplete"`, for the exit codes 0, 1 and 3. |
| `splits` | Each split has its `name`, and its sizes `now`, as `intended` and as `proposed`. |
| `labels` | This is only there with `--by-label`. Each row of the labels' table has a `label`, a `split`, the counts `now` and as `proposed`, and the `least` and `most` that are intended. The rows for `(none)` have no `label`. |
| `largest_group` | This is the number of examples in the largest group. |
| `without_source` | This is the number of examples that have no source. |
| `pinned` | This is only there with `--pin`, and is the number of pinned examples. |
| `contaminated_groups` | Each group has `members`, a `leak_count` and `leaks`, of which `--max-leaks` only shortens the last. A member has a `path` and a `split`. A leak has a `path` and a `chain`. Each step of a chain has the `path` that it reaches, and a `reason`, which is `"same_file"`, `"same_contents"` or `"same_source"`. With the last, it also has the `source`. |
| `label_conflicts` | Each conflict is a list of identical examples, which each have a `path` and a `label`. |
| `moves` | Each move has a `path`, and the splits that it's `from` and `to`. A marked one also has a `caution`, which is `"name_taken"`, `"symbolic_link"` or `"rest_of_group"`. |
| `ignored` | These are the names that can't hide a leak, such as empty files. Each has a `path`, and says `why`. |
| `unread` | These are the names that couldn't be read, in the same form. |
| `no_source`, `no_label` | These are the paths of the examples that `--source` and `--label` missed. Each list is empty without its option. |

## Speed
A million small files take about 12 seconds and 800 MB on four cores, once they're in the disk cache.

With 1,000 labels and three splits, `--by-label` adds 1 to 2 seconds to that. Each further move has to be
looked up too, so a run that goes from no moves to 670,000 can take about twice as long. It's slower
where one group has very many labels: with 60,000 in one group, a survey that took 1 second can take 20.

Thousands of pins that are exact names or paths add under a second. Each pin with a wildcard adds about
a third of a second on a million files.

## Limits
- **No listing can notice every change that's made while it runs.** A leaked copy that's moved from test
  to train at that moment can be missed in both, so the survey can exit with 0. What it does notice is
  names that seem to be one file, but were listed with different sizes or times. They're all under
  `Not read:` as having changed, and aren't examples, so the survey exits with 3.
- **Changes after the listing** are only noticed in files that are compared. A copy that's still being
  made into test is listed with another size, so the survey can exit with 0. Let copying finish first.
- **A second route to a linked folder** isn't followed, so that a maze of links can't take forever. It
  counts as unread, so `train/latest -> 2026` makes every survey exit with 3 if `2026` holds a link to
  a folder.
- **Hidden files are examples,** so the same `.gitignore` in two splits is a leak. If a pin fits both,
  the run is refused.
- **A mistyped `--source` or `--label` pattern isn't refused if another one fits.** The examples that it
  was meant for are only listed as missed, so the survey can exit with 0.
- **The plan can be well off the best one,** even for a few groups, though that's rare. In one case of
  seven groups with pins it costs 1,667, where another plan costs 633. With `--by-label`, large groups can
  leave a count far off, even where some plan would meet them all.
- **The marks go by paths and symbolic links.** They miss two landing paths that differ only in case,
  on a disk that ignores it, and a folder that's mounted at two places in the splits. The program hasn't
  been tried with either.
- **A link to a folder in another split** shows whatever lands in that folder in both splits. With
  `train/link -> ../test/a`, the move `train/a/x -> test` isn't marked, but it makes a leak. Survey again
  after the moves.

## How far it's checked
You can rely on the survey's reasoning, which is proved for every input. Going by the facts that it
found, it misses no leak or label conflict, and each step of a chain is true. It only calls files identical
once every byte has been compared. Its proposal keeps each group in one split, and moves no pinned example.
A survey only exits with 0 if it found no leak or conflict, and noted nothing as unread. The compiler also
checks that the program only reads files.

Three of the program's jobs are only tested:
- **Finding the facts** means listing the files, finding every copy, reading sources and labels, and
  working out which examples `--pin` fits. The proofs go by what was found, so a copy that was overlooked
  would mean a missed leak or conflict.
- **Finding a good plan** means keeping the moves few, and bringing the labels' counts near.
- **Writing the reports** and the messages means turning the proved answers into text.

A proof says nothing of a run that panics or never ends. A run that's refused, as for pins that clash,
exits with 2 and reports no leaks or conflicts, even if there are some. That a good command isn't refused
is only tested, and so is much of what makes an unmarked move safe.

### Proved
This table has the proved rules in detail, and says of each where its proof stops.

| What's proved | Where it stops |
|-|-|
| **No leak is missed.** Any two connected examples in different splits are in one contaminated group, and each member outside the group's earliest split is a leak. If no two are connected across splits, no group is contaminated. | That a reported group has no other members is only tested. |
| **Each chain is true.** Every step joins two examples that share what its reason says, and the chain ends in the group's earliest split. | That each leak has a chain is checked as it's printed. That it's a shortest one is only tested. |
| **The moves never divide a group.** Once they've all been made, each example is in its proposed split, and connected examples are in the same one. | That takes the marked moves too. It supposes that each move affects just the file that it names, and that no path was listed as two different files. That the moves are few is only tested. |
| **The unmarked moves divide no group further.** A group's moves are all marked or all unmarked. Once just the unmarked ones have all been made, connected examples that shared a split still do. | It supposes the same as the row above, and that no link gives a moved file a second name. |
| **No pinned example moves.** Each is proposed for the split that it's in, and is in none of the moves. Pins clash exactly when two connected examples are pinned in different splits, and then there's no proposal. | |
| **An unmarked move has a free name.** Nothing was at its landing path when that was looked up, and no other move has the same landing path. No name of its file in the splits is a symbolic link, or lies behind one. | The rest of what makes `mv` safe is only tested: the folders on the way to the landing path, and that each mark reaches the report with its own move. So is that no move is marked without a reason. |
| **The sizes are true.** Now and Proposed are the real counts. Intended is today's size, or the split's proportion rounded up or down. | Reading the proportions from `--sizes` is only tested. |
| **The sizes are near,** with or without `--by-label`. Moving any one group that has no pinned example wouldn't bring them nearer, as the plan's cost measures that. Without `--pin`, each split is also at its intended size, or off by less than the largest group. | With pins, a split can be any distance off. Moving several groups at once could still come nearer, and how well the search does that is only tested. |
| **Without `--by-label`, clean splits only change for a lower cost.** If no group is divided and moving any one unpinned group wouldn't bring the sizes nearer, the search leaves every group where it is, or its plan costs less than that. | The search compares the two costs on every run. That it works them out as above, and is told truly where each group is today, is only tested. By label, the whole rule is only tested. |
| **The labels' counts are true.** In the table that `--by-label` adds, Now and Proposed are the real counts. Intended is today's count, or the label's share rounded down and up. | How near the counts come is only tested, as is that no exchange of two groups lowers the cost. So is that the table has each row once and in order. |
| **A lost label is found.** A split counts as losing a label exactly when it has an example of it now, and would have none. | The number in the warning is only tested. |
| **Identical means every byte.** Two files only count as copies once they've been compared with each other, or with the same third file. The comparison passes exactly when all their bytes are equal, if neither changes meanwhile. | |
| **Different files are told apart.** Two examples count as the same file exactly when both the disk and the inode match, and any two that do were listed with the same size and times. | That just the names which disagree are left out, and noted as unread, is only tested. A new file that gets a deleted one's inode, size and times would pass for it. |
| **A change during the comparison is noticed.** Hashing or comparing a file fails unless, after its last read, it has the identity, size and times that it was listed with. | A file that isn't compared is never checked for changes, and NOTES.md says which writes don't show in the times. That the right file is looked up is only tested. |
| **An empty file connects nothing.** No file that was empty when it was listed is an example. | |
| **No label conflict is missed.** Any two identical examples with different labels are in one conflict. If there are no such two, there's no conflict. | That a conflict has no other examples is only tested. |
| **A refusal doesn't hide what was unread.** If a run lists the splits and then prints no report, it names each path that the listing noted as unread. | Writing those lines is only tested. So is that a refusal for pins that clash also names the files that couldn't be compared. |
| **The verdict and the exit code are right.** A survey exits with 3 if anything was noted as unread, or if writing the report fails. Otherwise it exits with 1 if there's a leak or a conflict, and with 0 if not. | That every failure to read gets noted is only tested. A closed pipe ends the run earlier, with 141. |

### Only tested
- **Listing and comparing** run on a simulated disk, with links, a second disk, a failure at each
  call in turn, reused inodes, and files that are written before and during their comparison.
- **Patterns, shortest chains and the search for a plan** are compared with slow, plain versions.
  The search is also tried on data that's known to have a plan with the exact sizes, and on 3,000
  drawn cases it has to keep the cheaper of its two plans.
- **The search by label** is held to a cost that the tests work out for themselves. With up to six
  groups, no plan that keeps the rule on sizes may be cheaper, and with more, no exchange may lower the
  cost. Single examples have to reach every count in up to 12 splits, and 2,000 patients to come
  within 2. slow/million.py, which the gate doesn't run, times it on a million files.
- **Both searches with pins** are compared with every plan for a few groups. By label, no exchange of
  two unpinned groups may lower the cost.
- **Needless moves** are looked for on drawn cases, with and without labels and pins. The moves are made,
  and the search runs again. Any second plan has to cost less than staying, by a cost that the tests work out.
- **Overlapping splits** are tried with every pair of folders, links and spellings in a small tree.
- **The reports** are tried on 400 random trees on a real disk. The JSON is checked against a slow
  reference, and the whole text against the JSON. That includes the lists of what the rules missed, the
  warning, the labels' table and pins. Another test carries out the printed moves and surveys again.
- **The marks** are checked against a slow reference, on 600 random trees whose names often clash.
  If the survey is complete, the unmarked moves are then made with the real `mv`, and nothing may be lost,
  nor any copies parted.
- **Size and odd input** are tried with 120,000 files in five splits, lists of 5,000 pins, a chain of
  20,000 steps, large files, a deep tree, pipes, and names with control characters or bytes that aren't UTF-8.
