# Reviews

## 2027-01-09, after `--pin` (commit 2f54778)
One bug, of speed. No wrong answer, lost data or panic was found.

### Bug: pinning a list of files by name takes minutes
**Input:** 100,000 small files, and one `--pin` for each of 5,000 checked scans. That's the only way
to pin scans whose names don't show that they were checked.

```sh
mkdir train test
python3 -c '
for n in range(100000):
    split = "test" if n % 5 == 0 else "train"
    open(f"{split}/patient{n // 4:05}_scan{n % 4}.png", "w").write(f"{n}\n")'
time splitleaks -s '{*}_*' $(seq -f '--pin patient%05g_scan0.png' 0 5 24999) train test
```

**Right answer:** the report in a few seconds. The survey takes 2 s without pins, and also 2 s when
`patient????0_scan0.png` and `patient????5_scan0.png` pin the very same 5,000 files.

**What it did:** it took 224 s. 250 names took 12 s, and 1,000 took 41 s. README.md gives the cost of
each pattern, but this is the ticket's own use, and it's minutes of work where seconds would do.

### For the owner to decide
Each was seen on the built program, and each may be what you want.
1. **Pins that clash hide every leak** (the open question in NOTES.md). With `-s '{*}_*'` and
   `--pin '*.checked'`, `train/p1_1.checked` and `test/p1_2.checked` give exit code 2 and no report.
   Their own leak has no chain, and unrelated leaks aren't shown. With `--pin 'checked/**'`, the same
   `.gitignore` in both `checked` folders is enough.
2. **A refusal doesn't say what couldn't be read,** though rule 6 says that a survey does. If the only
   checked scan is a link to a disk that isn't mounted, `--pin '*.checked'` says just "fits no
   example", as if it were mistyped. A run with clashing pins is silent about a broken link too.
3. **Making only the unmarked moves can create a leak.** One group can have both kinds, as in
   `train/b_1 -> test (name taken)` and `train/b_2 -> test`. Making just the second divides a source
   that was whole, and the report doesn't warn of that.
4. **The plan can be well off the best one, even for a few groups.** Take seven sources with these
   counts in three splits: 5/14/9, 9/10/3 (pinned in the second), 3/4/2 (in the first), 4/4/8 (in the
   second), 4/1/4, 7/11/6 and 8/6/8. The intended sizes are 40/50/40. It proposes 33/60/37 at a cost
   of 1,667, where 37/47/46 costs 633. That's rare: of the drawn cases below that were small enough to
   try every plan, 24 had a cheaper one. With `--by-label`, 480 groups of up to 100 examples left a
   count off by 24, though a plan with fewer moves met them all.

The limits that you've already confirmed (a copy still being made, a second route to a linked folder
and hidden files) behave as README.md says.

### What was tried
- **51,000 drawn trees** in 2 to 6 splits, with and without pins, `--sizes` and `--by-label`, against a
  fresh reference. Groups stayed whole, no pin moved, the pinned count was right, and the rules on
  moving one group and exchanging two held.
- **10,000 trees built from a known plan,** and 16,000 of unconnected examples whose pins allowed every
  label's counts. All of the latter met them.
- **Size:** a million files with pins that overfill a split (under 10 s), 20,000 labels in 10 splits,
  40 splits, and groups of up to 3,000.
- **Odd input:** pins with escapes, dashes, control characters and bytes that aren't UTF-8, extreme
  `--sizes`, odd spellings of the splits, a pinned link, a loop, a pipe, and one data set inside another.
- **Files** that differ only in the last byte, and files cut short, replaced or turned into a pipe
  during the comparison. A report written into a split, to a full disk and to a closed output.
- **Not tried:** files without read permission, a disk that ignores case, and a folder mounted twice.
