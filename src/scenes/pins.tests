// What --pin does to the proposal and the reports.
import server/scenarios { run_command }
import ../main { with_files, write_scans }

const checked_scans: List<(Str, Str)> = [
  ("train/a_1", "1"),
  ("train/a_2", "2"),
  ("train/b_1", "3"),
  ("train/b_2", "4"),
  ("train/d_1", "5"),
  ("test/a_3.checked", "6"),
  ("test/c_1", "7"),
  ("test/c_2", "8"),
]

test "a group goes to its pinned example, and others make room" with scenarios {
  with_files(checked_scans, () => {
    run = run_command(`-s {*}_* --pin *.checked train test`)
    expect run.exit_code == 1
    expect run.stdout == """
      Contaminated group 1: 2 in train, 1 in test
          train/a_1
          train/a_2
          test/a_3.checked
        Leak: test/a_3.checked
           -> train/a_1 (same source: a)

      Proposed moves:
        train/a_1 -> test
        train/a_2 -> test
        test/c_1 -> train
        test/c_2 -> train

      Split  Now  Intended  Proposed
      train    5         5         5
      test     3         3         3
      1 example is pinned.

      8 examples, 1 contaminated group, 1 leak, 0 label conflicts, 4 moves.

      """
  })
}

test "a pin holds a group through any number of steps" with scenarios {
  files = [
    ("train/bern_1", "1"),
    ("train/oslo_1", "2"),
    ("train/oslo_2", "3"),
    ("train/rome_1", "4"),
    ("train/rome_2", "5"),
    ("test/gold-7", "3"),
    ("test/wien_1", "7"),
    ("test/wien_2", "8"),
  ]
  with_files(files, () => {
    run = run_command(`-s {*}_* --pin gold-# train test`)
    expect run.exit_code == 1
    expect run.stdout == """
      Contaminated group 1: 2 in train, 1 in test
          train/oslo_1
          train/oslo_2
          test/gold-7
        Leak: test/gold-7
           -> train/oslo_2 (identical contents)

      Proposed moves:
        train/oslo_1 -> test
        train/oslo_2 -> test
        test/wien_1 -> train
        test/wien_2 -> train

      No source:
        test/gold-7

      Split  Now  Intended  Proposed
      train    5         5         5
      test     3         3         3
      1 example is pinned.

      8 examples, 1 contaminated group, 1 leak, 0 label conflicts, 4 moves.
      No source was read for 1 example.

      """
  })
}

test "a pin fits a name or a path, and an example counts once" with scenarios {
  files = [
    ("train/cat/1", "1"),
    ("train/cat/old/2", "2"),
    ("train/dog/3", "3"),
    ("val/dog/4", "4"),
    ("test/.keep", ""),
  ]
  with_files(files, () => {
    run = run_command(`--sizes 2,1,1 --pin cat/** --pin 1 train val test`)
    expect run.exit_code == 0
    expect run.stdout == """
      Proposed moves:
        train/dog/3 -> test

      Ignored:
        test/.keep (empty)

      Split  Now  Intended  Proposed
      train    3         2         2
      val      1         1         1
      test     0         1         1
      2 examples are pinned.
      The proposal leaves train without 1 of its labels. Try --by-label.

      4 examples, 0 contaminated groups, 0 leaks, 0 label conflicts, 1 move.
      No source was read for 4 examples.

      """
  })
}

test "an exact pin fits just that name or that whole path, beside patterns and repeats"
    with scenarios {
  files = [
    ("train/cat/1", "0"),
    ("train/dog/1", "1"),
    ("train/cat/2", "2"),
    ("train/dog/a*b", "3"),
    ("train/dog/x.gold", "4"),
    ("train/cat/11", "5"),
    ("train/dog/2", "6"),
    ("train/dog/cat/2", "7"),
    ("train/dog/axb", "8"),
    ("test/cat/9", "9"),
  ]
  with_files(files, () => {
    pins = `--pin 1 --pin dog/1 --pin cat/2 --pin 'a\*b' --pin *.gold --pin 1`
    run = run_command("--sizes 1,1 {pins} train test")
    expect run.exit_code == 0
    expect run.stdout == """
      Proposed moves:
        train/cat/11 -> test
        train/dog/2 -> test
        train/dog/axb -> test
        train/dog/cat/2 -> test

      Split  Now  Intended  Proposed
      train    9         5         5
      test     1         5         5
      5 examples are pinned.

      10 examples, 0 contaminated groups, 0 leaks, 0 label conflicts, 4 moves.
      No source was read for 10 examples.

      """
  })
}

test "pins come before the sizes" with scenarios {
  files = [
    ("train/1.csv", "1"),
    ("train/2.csv", "2"),
    ("train/3.csv", "3"),
    ("train/4.csv", "4"),
    ("train/10.csv", "5"),
    ("test/11.csv", "6"),
  ]
  with_files(files, () => {
    run = run_command(`--sizes 1,1 --pin ?.csv train test`)
    expect run.exit_code == 0
    expect run.stdout == """
      Proposed moves:
        train/10.csv -> test

      Split  Now  Intended  Proposed
      train    5         3         4
      test     1         3         2
      4 examples are pinned.
      Groups are kept whole, and the largest has 1 example.

      6 examples, 0 contaminated groups, 0 leaks, 0 label conflicts, 1 move.
      No source was read for 6 examples.

      """
  })
}

test "JSON counts the pinned examples" with scenarios {
  with_files(checked_scans, () => {
    run = run_command(`-s {*}_* --json --pin d_* --pin d_1 --pin b_2 train test`)
    expect run.exit_code == 1
    expect run.stdout
      == `{"verdict":"faulty","splits":[{"name":"train","now":5,"intended":5,"proposed":5},`
        + `{"name":"test","now":3,"intended":3,"proposed":3}],"largest_group":3,`
        + `"without_source":0,"pinned":2,"contaminated_groups":[{"members":[{"path":"train/a_1",`
        + `"split":"train"},{"path":"train/a_2","split":"train"},{"path":"test/a_3.checked",`
        + `"split":"test"}],"leak_count":1,"leaks":[{"path":"test/a_3.checked",`
        + `"chain":[{"path":"train/a_1","reason":"same_source","source":"a"}]}]}],`
        + `"label_conflicts":[],"moves":[{"path":"train/a_1","from":"train","to":"test"},`
        + `{"path":"train/a_2","from":"train","to":"test"},{"path":"test/c_1","from":"test",`
        + `"to":"train"},{"path":"test/c_2","from":"test","to":"train"}],"ignored":[],`
        + `"unread":[],"no_source":[],"no_label":[]}`
        + "\n"
  })
}

test "--by-label reaches the counts around a pin" with scenarios {
  files = [
    ("train/cat/a_1", "1"),
    ("train/cat/a_2", "2"),
    ("test/cat/a_3", "3"),
    ("train/cat/b_1", "4"),
    ("train/cat/e_1", "5"),
    ("train/dog/c_1", "6"),
    ("train/dog/d_1", "7"),
    ("test/dog/f_1", "8"),
  ]
  with_files(files, () => {
    run = run_command(`-s {*}_* --by-label --pin b_1 train test`)
    expect run.exit_code == 1
    expect run.stdout == """
      Contaminated group 1: 2 in train, 1 in test
          train/cat/a_1
          train/cat/a_2
          test/cat/a_3
        Leak: test/cat/a_3
           -> train/cat/a_1 (same source: a)

      Proposed moves:
        train/cat/e_1 -> test
        test/cat/a_3 -> train

      Split  Now  Intended  Proposed
      train    6         6         6
      test     2         2         2
      1 example is pinned.

      Label  Split  Now  Intended  Proposed
      cat    train    4         4         4
      cat    test     1         1         1
      dog    train    2         2         2
      dog    test     1         1         1

      8 examples, 1 contaminated group, 1 leak, 0 label conflicts, 2 moves.

      """
  })
}

test "--by-label may leave a gap in the sizes that only a pinned group could narrow"
    with scenarios {
  with_files([], () => {
    write_scans([("test/cat/a", 1), ("train/cat/b", 1), ("test/cat/b", 1), ("train/dog/c", 1)])
    run = run_command(`-s {*}_* --by-label --max-leaks 0 --pin a_1 train test`)
    expect run.exit_code == 1
    expect run.stdout == """
      Contaminated group 1: 1 in train, 1 in test
          train/cat/b_1
          test/cat/b_2
        1 leak not shown

      Proposed moves:
        train/cat/b_1 -> test

      Split  Now  Intended  Proposed
      train    2         2         1
      test     2         2         3
      1 example is pinned.
      Groups are kept whole, and the largest has 2 examples.
      The proposal leaves train without 1 of its labels.

      Label  Split  Now  Intended  Proposed
      cat    train    1         1         0
      cat    test     2         2         3
      dog    train    1         1         1
      dog    test     0         0         0

      4 examples, 1 contaminated group, 1 leak, 0 label conflicts, 1 move.

      """
  })
}
