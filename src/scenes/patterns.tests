// What --source and --label read, and what they miss.
import server/scenarios { run_command }
import ../main { with_files }

test "each source is read by the first pattern that fits, and 042 isn't 42" with scenarios {
  files = [
    ("train/new_york_1.csv", "1"),
    ("train/new_york_2.csv", "2"),
    ("train/p042-a", "3"),
    ("train/p7-a_1.csv", "4"),
    ("test/new_york_3.csv", "5"),
    ("test/new_1.csv", "6"),
    ("test/p42-b", "7"),
    ("test/p7-b", "8"),
  ]
  with_files(files, () => {
    run = run_command(`-s {**}_#.csv -s p{#}-* -s {*}.jpeg --sizes 5,3 train/ test`)
    expect run.exit_code == 1
    expect run.stdout == """
      Contaminated group 1: 2 in train, 1 in test
          train/new_york_1.csv
          train/new_york_2.csv
          test/new_york_3.csv
        Leak: test/new_york_3.csv
           -> train/new_york_1.csv (same source: new_york)

      Proposed moves:
        test/new_york_3.csv -> train

      Split  Now  Intended  Proposed
      train    4         5         5
      test     4         3         3

      8 examples, 1 contaminated group, 1 leak, 0 label conflicts, 1 move.

      """
  })
}

test "the examples that a rule missed are named, but not the empty files" with scenarios {
  files = [
    ("train/oslo_1.cat", "a"),
    ("train/rome_1", "b"),
    ("train/zero", ""),
    ("test/oslo-2.cat", "c"),
    ("test/README", "d"),
  ]
  with_files(files, () => {
    run = run_command(`-s {*}_* -l *.{*} train test`)
    expect run.exit_code == 0
    expect run.stdout == """
      No source:
        test/README
        test/oslo-2.cat

      No label:
        train/rome_1
        test/README

      Ignored:
        train/zero (empty)

      Split  Now  Intended  Proposed
      train    2         2         2
      test     2         2         2

      4 examples, 0 contaminated groups, 0 leaks, 0 label conflicts, 0 moves.
      No source was read for 2 examples.

      """
  })
}
