# splitleaks

Finds examples that are connected across training and test folders: by being the same file (a hard
or symbolic link), by identical contents, or by a source that's read from their names. It follows
those connections through any number of steps, and reports the contaminated groups, identical
examples with conflicting labels, and a reassignment that keeps each group in one split. It changes
nothing on disk.

## Running it
Build it with `stet release -o out/splitleaks`. Name two folders or more, with the training one first.

```sh
mkdir -p train test
echo 1,2 > train/oslo_1.csv; echo 2,3 > train/oslo_2.csv
echo 3,4 > test/oslo_3.csv;  cp test/oslo_3.csv test/bern_1.csv
echo 7,8 > train/rome_1.csv; echo 8,9 > train/rome_2.csv
splitleaks --source '{*}_*' train test
```
```text
Contaminated group 1: 2 in train, 2 in test
    train/oslo_1.csv
    train/oslo_2.csv
    test/bern_1.csv
    test/oslo_3.csv
  Leak: test/bern_1.csv
     -> test/oslo_3.csv (identical contents)
     -> train/oslo_1.csv (same source: oslo)
  Leak: test/oslo_3.csv
     -> train/oslo_1.csv (same source: oslo)

Proposed moves:
  train/rome_1.csv -> test
  train/rome_2.csv -> test
  test/bern_1.csv -> train
  test/oslo_3.csv -> train

Split  Now  Intended  Proposed
train    4         4         4
test     2         2         2

6 examples, 1 contaminated group, 2 leaks, 0 label conflicts, 4 moves.
```

| Option | What it does |
|-|-|
| `--source PATTERN` | Reads each example's source. If it's repeated, the first pattern that fits is used. |
| `--label PATTERN` | The same for labels. By default, a label is the first folder below the split. |
| `--sizes 80,10,10` | Sets the intended proportions, one for each folder. By default, they're today's. |
| `--max-leaks N` | Shows at most N leaks of each group. Use it if chains are thousands of files long. |
| `--json` | Prints the report as one JSON object. |

It exits with 0 if the splits are clean, 1 if there's a leak or a label conflict, 2 if it couldn't
start, and 3 if something couldn't be read or the report couldn't be written, whatever else it found.

A million small files take about 12 seconds and 800 MB on four cores, once they're in the disk cache.

### Patterns
A pattern has to fit a file's whole name, or its whole path below the split if the pattern has a
slash. Braces mark the part to read.

| Write | For | Example | Reads |
|-|-|-|-|
| `*` | as little as possible, with no slash | `{*}_*` | **new**\_york_3.csv |
| `**` | as much as possible | `{**}_*` | **new_york**\_3.csv |
| `#` | one digit or more | `*{#}*` | patient**042**-scan7.png |
| `?` | one character | `{???}*` | **OSL**20260101.csv |
| `**/` | any folders, or none | `**/{*}/*` | 2026/**oslo**/1.csv |
| `\` | the next character itself | `{*}\#*` | **oslo**#1.csv |

### The proposal
It looks for a plan with a low cost, which is 1 for each example that moves, plus 10 times the square
of each split's distance from its intended size. That's a search, and may not find the very best plan.

## How far it's checked
Proved:
- Two examples that were found to share a file, contents or a source are given the same split, so
  the proposal never divides a group.
- In each chain, every step joins two examples that were found to share what its reason says, and
  the two ends are in different splits.
- The final comparison of two files says that they're identical exactly when all their bytes are
  equal, if neither changes meanwhile. Choosing the pairs and recording its answers are only tested.
- The list of files to survey never has one that was empty when it was listed.
- Given the groups' sizes, the search leaves each split at its intended size, or off by less than the
  largest group. Counting the groups and working out the intended sizes are only tested.

The compiler checks that the program only reads files. Each run checks that every leak it prints has
a chain, and that a file it reads has kept the identity, size and times that it was listed with.

The rest is only tested, mostly against slow references on random data: that every file and
connection is found, that groups are no larger than they have to be, that chains are shortest,
patterns, label conflicts, the number of moves, what happens to unreadable files, and the reports.
