// The marks on the moves that a plain mv can't be trusted with.
import server/scenarios { run_command }
import ../main { with_files }

test "a move onto another file is marked" with scenarios {
  files = [
    ("train/oslo_1", "a"),
    ("train/oslo_2", "b"),
    ("train/rome_1", "c"),
    ("test/oslo_1", "d"),
    ("test/bern_1", "e"),
    ("test/bern_2", "f"),
  ]
  with_files(files, () => {
    run = run_command(`-s {*}_* train test`)
    expect run.exit_code == 1
    expect run.stdout == """
      Contaminated group 1: 2 in train, 1 in test
          train/oslo_1
          train/oslo_2
          test/oslo_1
        Leak: test/oslo_1
           -> train/oslo_1 (same source: oslo)

      Proposed moves:
        train/rome_1 -> test
        test/oslo_1 -> train (name taken)
      Don't make the marked moves with a plain mv.

      Split  Now  Intended  Proposed
      train    3         3         3
      test     3         3         3

      6 examples, 1 contaminated group, 1 leak, 0 label conflicts, 2 moves.

      """
  })
}

test "a move is marked even if the file in its way is to move too" with scenarios {
  files = [
    ("train/cat/1", "a"),
    ("train/cat/2", "b"),
    ("train/cat/3", "b"),
    ("test/cat/1", "b"),
    ("test/cat/4", "a"),
    ("test/cat/5", "a"),
  ]
  with_files(files, () => {
    run = run_command(`train test`)
    expect run.exit_code == 1
    expect run.stdout == """
      Contaminated group 1: 1 in train, 2 in test
          train/cat/1
          test/cat/4
          test/cat/5
        Leak: test/cat/4
           -> train/cat/1 (identical contents)
        Leak: test/cat/5
           -> train/cat/1 (identical contents)

      Contaminated group 2: 2 in train, 1 in test
          train/cat/2
          train/cat/3
          test/cat/1
        Leak: test/cat/1
           -> train/cat/2 (identical contents)

      Proposed moves:
        train/cat/1 -> test (name taken)
        test/cat/1 -> train (name taken)
      Don't make the marked moves with a plain mv.

      Split  Now  Intended  Proposed
      train    3         3         3
      test     3         3         3

      6 examples, 2 contaminated groups, 3 leaks, 0 label conflicts, 2 moves.
      No source was read for 6 examples.

      """
  })
}

test "two moves with one landing path are both marked" with scenarios {
  files = [
    ("train/oslo_1", "a"),
    ("train/oslo_2", "b"),
    ("val/oslo_3", "c"),
    ("val/rome_1", "d"),
    ("test/oslo_3", "e"),
    ("test/bern_1", "f"),
  ]
  with_files(files, () => {
    run = run_command(`-s {*}_* --sizes 4,1,1 train val test`)
    expect run.exit_code == 1
    expect run.stdout == """
      Contaminated group 1: 2 in train, 1 in val, 1 in test
          train/oslo_1
          train/oslo_2
          val/oslo_3
          test/oslo_3
        Leak: val/oslo_3
           -> train/oslo_1 (same source: oslo)
        Leak: test/oslo_3
           -> train/oslo_1 (same source: oslo)

      Proposed moves:
        val/oslo_3 -> train (name taken)
        test/oslo_3 -> train (name taken)
      Don't make the marked moves with a plain mv.

      Split  Now  Intended  Proposed
      train    2         4         4
      val      2         1         1
      test     2         1         1

      6 examples, 1 contaminated group, 2 leaks, 0 label conflicts, 2 moves.

      """
  })
}

test "an empty file is in a move's way, and a missing folder isn't" with scenarios {
  files = [
    ("train/oslo_1", "a"),
    ("train/oslo_2", ""),
    ("train/old", ""),
    ("test/new/oslo_3", "b"),
    ("test/old/oslo_4", "c"),
    ("test/oslo_2", "d"),
    ("test/rome_1", "e"),
  ]
  with_files(files, () => {
    run = run_command(`-s {*}_* --sizes 4,1 train test`)
    expect run.exit_code == 1
    expect run.stdout == """
      Contaminated group 1: 1 in train, 3 in test
          train/oslo_1
          test/new/oslo_3
          test/old/oslo_4
          test/oslo_2
        Leak: test/new/oslo_3
           -> train/oslo_1 (same source: oslo)
        Leak: test/old/oslo_4
           -> train/oslo_1 (same source: oslo)
        Leak: test/oslo_2
           -> train/oslo_1 (same source: oslo)

      Proposed moves:
        test/new/oslo_3 -> train (rest of group)
        test/old/oslo_4 -> train (name taken)
        test/oslo_2 -> train (name taken)
      Don't make the marked moves with a plain mv.

      Ignored:
        train/old (empty)
        train/oslo_2 (empty)

      Split  Now  Intended  Proposed
      train    1         4         4
      test     4         1         1
      The proposal leaves test without 2 of its labels. Try --by-label.

      5 examples, 1 contaminated group, 3 leaks, 0 label conflicts, 3 moves.

      """
  })
}

test "a marked move marks the rest of its group, even a clean one" with scenarios {
  files = [
    ("train/a_1", "1"),
    ("train/a_2", "2"),
    ("train/a_3", "3"),
    ("train/b_1", "4"),
    ("train/b_2", "5"),
    ("test/a_5", "6"),
    ("test/a_6", "7"),
    ("test/b_1", ""),
  ]
  with_files(files, () => {
    run = run_command(`-s {*}_* train test`)
    expect run.exit_code == 1
    expect run.stdout == """
      Contaminated group 1: 3 in train, 2 in test
          train/a_1
          train/a_2
          train/a_3
          test/a_5
          test/a_6
        Leak: test/a_5
           -> train/a_1 (same source: a)
        Leak: test/a_6
           -> train/a_1 (same source: a)

      Proposed moves:
        train/b_1 -> test (name taken)
        train/b_2 -> test (rest of group)
        test/a_5 -> train
        test/a_6 -> train
      Don't make the marked moves with a plain mv.

      Ignored:
        test/b_1 (empty)

      Split  Now  Intended  Proposed
      train    5         5         5
      test     2         2         2

      7 examples, 1 contaminated group, 2 leaks, 0 label conflicts, 4 moves.

      """
  })
}

test "JSON marks the rest of a group that's joined through a copy" with scenarios {
  files = [
    ("train/a_1", "1"),
    ("train/a_2", "2"),
    ("train/d_1", "3"),
    ("val/b_1", "2"),
    ("val/c_1", "4"),
    ("test/a_1", "5"),
  ]
  with_files(files, () => {
    run = run_command(`-s {*}_* --sizes 4,1,1 --json train val test`)
    expect run.exit_code == 1
    expect run.stdout
      == `{"verdict":"faulty","splits":[{"name":"train","now":3,"intended":4,"proposed":4},`
        + `{"name":"val","now":2,"intended":1,"proposed":1},{"name":"test","now":1,"intended":1,`
        + `"proposed":1}],"largest_group":4,"without_source":0,`
        + `"contaminated_groups":[{"members":[{"path":"train/a_1","split":"train"},`
        + `{"path":"train/a_2","split":"train"},{"path":"val/b_1","split":"val"},`
        + `{"path":"test/a_1","split":"test"}],"leak_count":2,"leaks":[{"path":"val/b_1",`
        + `"chain":[{"path":"train/a_2","reason":"same_contents"}]},{"path":"test/a_1",`
        + `"chain":[{"path":"train/a_1","reason":"same_source","source":"a"}]}]}],`
        + `"label_conflicts":[],"moves":[{"path":"train/d_1","from":"train","to":"test"},`
        + `{"path":"val/b_1","from":"val","to":"train","caution":"rest_of_group"},`
        + `{"path":"test/a_1","from":"test","to":"train","caution":"name_taken"}],"ignored":[],`
        + `"unread":[],"no_source":[],"no_label":[]}`
        + "\n"
  })
}

test "JSON has each move's caution, and ends with what the rules missed" with scenarios {
  files = [
    ("train/oslo_1", "a"),
    ("train/oslo_2", "b"),
    ("test/oslo_1", "d"),
    ("test/bern_1", "e"),
    ("test/bern_2", "f"),
    ("train/README", "c"),
  ]
  with_files(files, () => {
    run = run_command(`-s {*}_* --json train test`)
    expect run.exit_code == 1
    expect run.stdout
      == `{"verdict":"faulty","splits":[{"name":"train","now":3,"intended":3,"proposed":3},`
        + `{"name":"test","now":3,"intended":3,"proposed":3}],"largest_group":3,"without_source":1,`
        + `"contaminated_groups":[{"members":[{"path":"train/oslo_1","split":"train"},`
        + `{"path":"train/oslo_2","split":"train"},{"path":"test/oslo_1","split":"test"}],`
        + `"leak_count":1,"leaks":[{"path":"test/oslo_1",`
        + `"chain":[{"path":"train/oslo_1","reason":"same_source","source":"oslo"}]}]}],`
        + `"label_conflicts":[],"moves":[{"path":"train/README","from":"train","to":"test"},`
        + `{"path":"test/oslo_1","from":"test","to":"train","caution":"name_taken"}],`
        + `"ignored":[],"unread":[],"no_source":["train/README"],"no_label":[]}`
        + "\n"
  })
}
