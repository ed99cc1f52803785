# Reviews

## 2027-01-09, a second look (commit d87b02a)
One more bug, in the plan by label. No missed leak in files that held still, lost data or panic was
found. The code hasn't changed since the review below, so its bug and its questions still stand.

### Bug: `--by-label` proposes moves that are worse than doing nothing, and can do so forever
**Input:** clean splits, with `--sizes` and `--by-label`. A user meets it by making the proposed moves
and then running the same command again, to check them.

```sh
add() {  # a folder, and then each patient's number of scans
  mkdir -p $1; folder=$1; shift
  for scans; do p=$((p + 1)); for n in $(seq $scans); do echo $p $n > $folder/p${p}_$n; done; done
}

mkdir swap; cd swap; p=0
add train/a 12; add train/b 20; add train/c 14 17 15; add train/d 17 3
add val/b 2 2; add val/d 7; add test/b 8; add test/c 2; add test/d 2
splitleaks -s '{*}_*' --sizes 80,10,10 --by-label train val test

mkdir ../worse; cd ../worse; p=0
add train/a 15 17 18 14 17 1; add train/b 13 10 13 7; add train/c 17 13 14
add val/a 10; add val/b 6; add val/c 7; add test/a 13; add test/b 2; add test/c 6
splitleaks -s '{*}_*' --sizes 80,10,10 --by-label train val test
```

**Right answer:** no moves, or a plan that costs less than leaving the files where they are. Neither
tree has a leak, and both already keep the rule on sizes. README.md allows the search to miss the best
plan, but no owner would want files moved out of a clean test set for nothing, or for a worse split.

**What it did:**
- In `swap`, it moves all of val to test and all of test to val, though both have the same intended
  size and counts. That's 23 moves, and the cost goes from 1,430 to 1,453. Once they're made, it
  proposes moving all 23 back, and the third report is the same as the first.
- In `worse`, it proposes 28 moves that take the cost from 310 to 538. Test has every label now, and
  would have none of `b`.

**How often:** on 786 drawn trees of 40 to 150 patients, with up to 300 scans each and 3 to 20 labels,
I made the moves and ran it again. In 95 the second plan had moves that brought the sizes and counts
no nearer, as the cost measures that, and 41 went round in a circle within eight runs. With 13 to 30
small groups, 45 of 16,257 had such a second plan. Without `--by-label`, the second run never had a
move in 4,600 trees without pins, and never cost more than staying put in 30,000 with them.

### For the owner to decide
1. **A change while the splits are being listed can give a false reason, or hide a leak.** NOTES.md
   says that a change is only noticed in a file that's compared, but rule 2 says that every reason is
   true. I slowed the listing of test, deleted `train/old` and wrote an unrelated `test/new` of another
   size, which ext4 gave the freed inode. The report called them the "same file", with no warning.
   Moving a leaked copy from test to train at that moment leaves it out of the survey, which exits with 0.
2. **A mistyped `--source` isn't refused if another one fits,** though a mistyped `--pin` is. With
   `-s '{*}_*.png' -s '{*}-*.jpeg'` and one such PNG, `train/cat/p2-a.jpg` and `test/cat/p2-b.jpg` are
   listed under `No source:`, and the survey exits with 0.

### What was tried
- **Making the moves and surveying again,** on about 60,000 drawn trees, as above.
- **Permissions,** as root without its power to override them: files, folders and splits that can't be
  read or searched, and closed folders above the splits. Whatever could hide a leak gave 2 or 3.
- **1,400 failed system calls,** one to a run, and a limit of as few as 10 open files. None passed as
  clean or hung. If a thread can't be started, it exits with 102, which README.md doesn't list.
- **2,255 drawn `--source` patterns** on 150 paths, against regular expressions. All agreed.
- **The system:** signals, a pause of a minute, a leased file, a slow reader of a nonblocking pipe, a
  deleted working folder, splits on two disks, dates in 1902 and 2440, 5 GB files that differ in one
  byte, and names that hold the characters that JSON uses for stray bytes.
- **Size:** 500 splits, 80,000 labels, and 900,000 frames of 600 videos in 10 splits, each in under
  20 s. One group that spans 60,000 labels takes 19 s with `--by-label`, and under 1 s without it.
- **Not tried:** a disk that ignores case, and a folder mounted twice. Both need a mount.

## 2027-01-09, after `--pin` (commit 2f54778)
One bug, of speed. No wrong answer, lost data or panic was found.

### Bug: pinning a list of files by name takes minutes
**Input:** 100,000 small files, and one `--pin` for each of 5,000 checked scans. That's the only way
to pin scans whose names don't show that they were checked.

```sh
mkdir train test
python3 -c '
for n in range(100000):
    split = "test" if n % 5 == 0 else "train"
    open(f"{split}/patient{n // 4:05}_scan{n % 4}.png", "w").write(f"{n}\n")'
time splitleaks -s '{*}_*' $(seq -f '--pin patient%05g_scan0.png' 0 5 24999) train test
```

**Right answer:** the report in a few seconds. The survey takes 2 s without pins, and also 2 s when
`patient????0_scan0.png` and `patient????5_scan0.png` pin the very same 5,000 files.

**What it did:** it took 224 s. 250 names took 12 s, and 1,000 took 41 s. README.md gives the cost of
each pattern, but this is the ticket's own use, and it's minutes of work where seconds would do.

### For the owner to decide
Each was seen on the built program, and each may be what you want.
1. **Pins that clash hide every leak** (the open question in NOTES.md). With `-s '{*}_*'` and
   `--pin '*.checked'`, `train/p1_1.checked` and `test/p1_2.checked` give exit code 2 and no report.
   Their own leak has no chain, and unrelated leaks aren't shown. With `--pin 'checked/**'`, the same
   `.gitignore` in both `checked` folders is enough.
2. **A refusal doesn't say what couldn't be read,** though rule 6 says that a survey does. If the only
   checked scan is a link to a disk that isn't mounted, `--pin '*.checked'` says just "fits no
   example", as if it were mistyped. A run with clashing pins is silent about a broken link too.
3. **Making only the unmarked moves can create a leak.** One group can have both kinds, as in
   `train/b_1 -> test (name taken)` and `train/b_2 -> test`. Making just the second divides a source
   that was whole, and the report doesn't warn of that.
4. **The plan can be well off the best one, even for a few groups.** Take seven sources with these
   counts in three splits: 5/14/9, 9/10/3 (pinned in the second), 3/4/2 (in the first), 4/4/8 (in the
   second), 4/1/4, 7/11/6 and 8/6/8. The intended sizes are 40/50/40. It proposes 33/60/37 at a cost
   of 1,667, where 37/47/46 costs 633. That's rare: of the drawn cases below that were small enough to
   try every plan, 24 had a cheaper one. With `--by-label`, 480 groups of up to 100 examples left a
   count off by 24, though a plan with fewer moves met them all.

The limits that you've already confirmed (a copy still being made, a second route to a linked folder
and hidden files) behave as README.md says.

### What was tried
- **51,000 drawn trees** in 2 to 6 splits, with and without pins, `--sizes` and `--by-label`, against a
  fresh reference. Groups stayed whole, no pin moved, the pinned count was right, and the rules on
  moving one group and exchanging two held.
- **10,000 trees built from a known plan,** and 16,000 of unconnected examples whose pins allowed every
  label's counts. All of the latter met them.
- **Size:** a million files with pins that overfill a split (under 10 s), 20,000 labels in 10 splits,
  40 splits, and groups of up to 3,000.
- **Odd input:** pins with escapes, dashes, control characters and bytes that aren't UTF-8, extreme
  `--sizes`, odd spellings of the splits, a pinned link, a loop, a pipe, and one data set inside another.
- **Files** that differ only in the last byte, and files cut short, replaced or turned into a pipe
  during the comparison. A report written into a split, to a full disk and to a closed output.
- **Not tried:** files without read permission, a disk that ignores case, and a folder mounted twice.
