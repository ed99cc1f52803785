// The labels' counts: the warning when a split would lose one, and the table that --by-label adds.
import server/scenarios { run_command }
import ../main { with_files }

const cats_and_dogs: List<(Str, Str)> = [
  ("train/cat/a_1", "1"),
  ("train/cat/a_2", "2"),
  ("test/cat/a_3", "3"),
  ("train/cat/b_1", "4"),
  ("train/dog/c_1", "5"),
  ("train/dog/d_1", "6"),
  ("test/dog/d_2", "7"),
]

const leaks_of_cats_and_dogs = """
  Contaminated group 1: 2 in train, 1 in test
      train/cat/a_1
      train/cat/a_2
      test/cat/a_3
    Leak: test/cat/a_3
       -> train/cat/a_1 (same source: a)

  Contaminated group 2: 1 in train, 1 in test
      train/dog/d_1
      test/dog/d_2
    Leak: test/dog/d_2
       -> train/dog/d_1 (same source: d)


  """

test "the report warns when a split would lose a label" with scenarios {
  with_files(cats_and_dogs, () => {
    run = run_command(`-s {*}_* train test`)
    expect run.exit_code == 1
    expect run.stdout == leaks_of_cats_and_dogs + """
      Proposed moves:
        train/dog/d_1 -> test
        test/cat/a_3 -> train

      Split  Now  Intended  Proposed
      train    5         5         5
      test     2         2         2
      The proposal leaves test without 1 of its labels. Try --by-label.

      7 examples, 2 contaminated groups, 2 leaks, 0 label conflicts, 2 moves.

      """
  })
}

test "--by-label spends moves to keep each label's counts" with scenarios {
  with_files(cats_and_dogs, () => {
    run = run_command(`-s {*}_* --by-label train test`)
    expect run.exit_code == 1
    expect run.stdout == leaks_of_cats_and_dogs + """
      Proposed moves:
        train/cat/b_1 -> test
        train/dog/c_1 -> test
        test/cat/a_3 -> train
        test/dog/d_2 -> train

      Split  Now  Intended  Proposed
      train    5         5         5
      test     2         2         2

      Label  Split  Now  Intended  Proposed
      cat    train    3         3         3
      cat    test     1         1         1
      dog    train    2         2         2
      dog    test     1         1         1

      7 examples, 2 contaminated groups, 2 leaks, 0 label conflicts, 4 moves.

      """
  })
}

test "a label's share of --sizes can round down to none" with scenarios {
  files = [
    ("train/cat/a_1", "1"),
    ("train/dog/b_1", "2"),
    ("train/dog/b_2", "3"),
    ("train/dog/c_1", "4"),
    ("train/dog/c_2", "5"),
    ("train/dog/c_3", "6"),
    ("val/cat/d_1", "7"),
    ("val/dog/e_1", "8"),
    ("val/dog/e_2", "9"),
    ("test/cat/f_1", "10"),
  ]
  with_files(files, () => {
    run = run_command(`-s {*}_* --by-label --sizes 5,3,2 train val test`)
    expect run.exit_code == 0
    expect run.stdout == """
      Proposed moves:
        train/dog/b_1 -> test
        train/dog/b_2 -> test
        test/cat/f_1 -> train

      Split  Now  Intended  Proposed
      train    6         5         5
      val      3         3         3
      test     1         2         2
      The proposal leaves test without 1 of its labels.

      Label  Split  Now  Intended  Proposed
      cat    train    1       1-2         2
      cat    val      1       0-1         1
      cat    test     1       0-1         0
      dog    train    5       3-4         3
      dog    val      2       2-3         2
      dog    test     0       1-2         2

      10 examples, 0 contaminated groups, 0 leaks, 0 label conflicts, 3 moves.

      """
  })
}

test "JSON has the labels after the splits, and no name for (none)" with scenarios {
  files = [
    ("train/dry/bern_1", "1"),
    ("train/dry/oslo_1", "2"),
    ("test/dry/oslo_2", "3"),
    ("train/wet/rome_1", "4"),
    ("test/wet/wien_1", "5"),
    ("train/wien_2", "6"),
  ]
  with_files(files, () => {
    run = run_command(`-s {*}_* --by-label --json train test`)
    expect run.exit_code == 1
    expect run.stdout
      == `{"verdict":"faulty","splits":[{"name":"train","now":4,"intended":4,"proposed":4},`
        + `{"name":"test","now":2,"intended":2,"proposed":2}],"labels":[{"label":"dry",`
        + `"split":"train","now":2,"least":2,"most":2,"proposed":2},{"label":"dry",`
        + `"split":"test","now":1,"least":1,"most":1,"proposed":1},{"label":"wet",`
        + `"split":"train","now":1,"least":1,"most":1,"proposed":1},{"label":"wet",`
        + `"split":"test","now":1,"least":1,"most":1,"proposed":1},{"split":"train","now":1,`
        + `"least":1,"most":1,"proposed":1},{"split":"test","now":0,"least":0,"most":0,`
        + `"proposed":0}],"largest_group":2,"without_source":0,`
        + `"contaminated_groups":[{"members":[{"path":"train/dry/oslo_1","split":"train"},`
        + `{"path":"test/dry/oslo_2","split":"test"}],"leak_count":1,`
        + `"leaks":[{"path":"test/dry/oslo_2","chain":[{"path":"train/dry/oslo_1",`
        + `"reason":"same_source","source":"oslo"}]}]},{"members":[{"path":"train/wien_2",`
        + `"split":"train"},{"path":"test/wet/wien_1","split":"test"}],"leak_count":1,`
        + `"leaks":[{"path":"test/wet/wien_1","chain":[{"path":"train/wien_2",`
        + `"reason":"same_source","source":"wien"}]}]}],"label_conflicts":[],`
        + `"moves":[{"path":"train/dry/bern_1","from":"train","to":"test"},`
        + `{"path":"train/wet/rome_1","from":"train","to":"test"},{"path":"test/dry/oslo_2",`
        + `"from":"test","to":"train"},{"path":"test/wet/wien_1","from":"test","to":"train"}],`
        + `"ignored":[],"unread":[],"no_source":[],"no_label":[]}`
        + "\n"
  })
}

test "--by-label reads labels by --label, and marks its moves" with scenarios {
  files = [
    ("train/a_1.cat", "1"),
    ("train/a_2.cat", "2"),
    ("test/a_1.cat", "3"),
    ("train/b_1.dog", "4"),
    ("train/c_1.dog", "5"),
    ("train/c_2.dog", "6"),
    ("test/d_1.dog", "7"),
  ]
  with_files(files, () => {
    run = run_command(`-s {*}_* --by-label -l *.{*} train test`)
    expect run.exit_code == 1
    expect run.stdout == """
      Contaminated group 1: 2 in train, 1 in test
          train/a_1.cat
          train/a_2.cat
          test/a_1.cat
        Leak: test/a_1.cat
           -> train/a_1.cat (same source: a)

      Proposed moves:
        train/b_1.dog -> test
        test/a_1.cat -> train (name taken)
      Don't make the marked moves with a plain mv.

      Split  Now  Intended  Proposed
      train    5         5         5
      test     2         2         2
      The proposal leaves test without 1 of its labels.

      Label  Split  Now  Intended  Proposed
      cat    train    2         2         3
      cat    test     1         1         0
      dog    train    3         3         2
      dog    test     1         1         2

      7 examples, 1 contaminated group, 1 leak, 0 label conflicts, 2 moves.

      """
  })
}

test "--by-label adds a table, with the examples that have no label last" with scenarios {
  files = [
    ("train/cat/1", "1"),
    ("train/cat/2", "2"),
    ("train/cat/3", "3"),
    ("test/cat/4", "4"),
    ("train/Dog/1", "5"),
    ("train/Dog/2", "6"),
    ("test/Dog/3", "7"),
    ("train/1", "8"),
    ("train/2", "9"),
    ("test/3", "10"),
  ]
  with_files(files, () => {
    run = run_command(`--by-label --sizes 7,3 train test`)
    expect run.exit_code == 0
    expect run.stdout == """
      Split  Now  Intended  Proposed
      train    7         7         7
      test     3         3         3

      Label   Split  Now  Intended  Proposed
      Dog     train    2       2-3         2
      Dog     test     1       0-1         1
      cat     train    3       2-3         3
      cat     test     1       1-2         1
      (none)  train    2       2-3         2
      (none)  test     1       0-1         1

      10 examples, 0 contaminated groups, 0 leaks, 0 label conflicts, 0 moves.
      No source was read for 10 examples.

      """
  })
}

test "the sizes come before the labels, and the warning then gives no advice" with scenarios {
  files = [
    ("train/cat/a_1", "1"),
    ("train/cat/a_2", "2"),
    ("train/cat/a_3", "3"),
    ("test/cat/a_4", "4"),
    ("train/dog/b_1", "5"),
    ("train/dog/b_2", "6"),
    ("test/dog/c_1", "7"),
    ("test/dog/c_2", "8"),
  ]
  with_files(files, () => {
    run = run_command(`-s {*}_* --by-label --max-leaks 0 train test`)
    expect run.exit_code == 1
    expect run.stdout == """
      Contaminated group 1: 3 in train, 1 in test
          train/cat/a_1
          train/cat/a_2
          train/cat/a_3
          test/cat/a_4
        1 leak not shown

      Proposed moves:
        test/cat/a_4 -> train

      Split  Now  Intended  Proposed
      train    5         5         6
      test     3         3         2
      Groups are kept whole, and the largest has 4 examples.
      The proposal leaves test without 1 of its labels.

      Label  Split  Now  Intended  Proposed
      cat    train    3         3         4
      cat    test     1         1         0
      dog    train    2         2         2
      dog    test     2         2         2

      8 examples, 1 contaminated group, 1 leak, 0 label conflicts, 1 move.

      """
  })
}

test "labels are sorted before they're escaped, and one can be named (none)" with scenarios {
  files = [("a\t/z/1", "1"), ("a\t/(none)/2", "2"), ("a\t/3", "3"), ("b/\n/4", "4")]
  with_files(files, () => {
    expect run_command("--by-label 'a\t' b").stdout.contains("""
      Label   Split  Now  Intended  Proposed
      \\n      a\\t      0         0         0
      \\n      b        1         1         1
      (none)  a\\t      1         1         1
      (none)  b        0         0         0
      z       a\\t      1         1         1
      z       b        0         0         0
      (none)  a\\t      1         1         1
      (none)  b        0         0         0
      """)
  })
}
