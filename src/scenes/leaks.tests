// The leaks and their chains, and identical examples with conflicting labels.
import json
import server/scenarios { run_command }
import ../main { with_files }

test "a copy across the divide is a leak" with scenarios {
  with_files([("train/a", "one"), ("train/b", "two"), ("test/c", "one")], () => {
    run = run_command("train/ test")
    expect run.exit_code == 1
    expect run.stdout.starts_with("""
      Contaminated group 1: 1 in train, 1 in test
          train/a
          test/c
        Leak: test/c
           -> train/a (identical contents)


      """)
  })
}

test "a chain follows copies and sources through several files" with scenarios {
  with_files(
    [("train/a_1", "one"), ("test/a_2", "two"), ("test/b_1", "two"), ("test/c", "3")],
    () => {
      report = run_command(`--source {*}_* train test`).stdout
      expect report.contains("""
          Leak: test/b_1
             -> test/a_2 (identical contents)
             -> train/a_1 (same source: a)
        """)
      expect report.contains("No source was read for 1 example.")
    },
  )
}

test "empty files connect nothing" with scenarios {
  files = [("train/a_1", ""), ("train/a_2", "one"), ("test/a_3", ""), ("test/b_1", "two")]
  with_files(files, () => {
    run = run_command(`--source {*}_* train test`)
    expect run.exit_code == 0
    expect run.stdout.contains("Ignored:\n  train/a_1 (empty)\n  test/a_3 (empty)\n")
  })
}

test "--max-leaks shortens both reports, but not their counts" with scenarios {
  with_files([("train/a", "one"), ("test/b", "one"), ("test/c", "one")], () => {
    text = run_command("--max-leaks 1 train test").stdout
    expect text.count("Leak:") == 1
      and text.contains("1 leak not shown")
      and text.contains("2 leaks")

    report = json.parse(run_command("--json --max-leaks 1 train test").stdout)
    group = report.at("contaminated_groups").item(0)
    expect group.at("leak_count").int() == 2
    expect group.at("leaks").json()
      == `[{"path":"test/b","chain":[{"path":"train/a","reason":"same_contents"}]}]`
  })
}

test "JSON has a chain of several steps, a conflict, and the moves for fractional sizes"
    with scenarios {
  files = [
    ("train/cat/c_1", "1"),
    ("train/dog/c_2", "2"),
    ("val/cat/b_1", "3"),
    ("test/cat/a_1", "4"),
    ("test/dog/a_2", "3"),
    ("test/dog/d_1", "5"),
  ]
  with_files(files, () => {
    run = run_command(`-s {*}_* --sizes 1,1.5,0.5 --max-leaks 1 --json train val test`)
    expect run.exit_code == 1
    expect run.stdout
      == `{"verdict":"faulty","splits":[{"name":"train","now":2,"intended":2,"proposed":2},`
        + `{"name":"val","now":1,"intended":3,"proposed":3},{"name":"test","now":3,"intended":1,`
        + `"proposed":1}],"largest_group":3,"without_source":0,`
        + `"contaminated_groups":[{"members":[{"path":"val/cat/b_1","split":"val"},`
        + `{"path":"test/cat/a_1","split":"test"},{"path":"test/dog/a_2","split":"test"}],`
        + `"leak_count":2,"leaks":[{"path":"test/cat/a_1","chain":[{"path":"test/dog/a_2",`
        + `"reason":"same_source","source":"a"},{"path":"val/cat/b_1",`
        + `"reason":"same_contents"}]}]}],"label_conflicts":[[{"path":"val/cat/b_1",`
        + `"label":"cat"},{"path":"test/dog/a_2","label":"dog"}]],`
        + `"moves":[{"path":"test/cat/a_1","from":"test","to":"val"},{"path":"test/dog/a_2",`
        + `"from":"test","to":"val"}],"ignored":[],"unread":[],"no_source":[],"no_label":[]}`
        + "\n"
  })
}

test "labels conflict even inside one split, and a rule says where they are" with scenarios {
  with_files([("train/cat/a.x", "one"), ("train/dog/b.x", "one"), ("test/c.y", "two")], () => {
    run = run_command("train test")
    expect run.exit_code == 1
    expect run.stdout.starts_with("""
      Identical examples with conflicting labels:
        train/cat/a.x (cat)
        train/dog/b.x (dog)
      """)
    expect run_command(`--label *.{*} train test`).exit_code == 0
  })
}

test "a conflict leaves out a copy that has no label, and copies whose labels agree"
    with scenarios {
  files = [
    ("train/cat/1", "a"),
    ("train/dog/2", "a"),
    ("train/3", "a"),
    ("train/cat/4", "b"),
    ("train/cat/5", "b"),
    ("test/cat/6", "c"),
  ]
  with_files(files, () => {
    run = run_command(`train test`)
    expect run.exit_code == 1
    expect run.stdout == """
      Identical examples with conflicting labels:
        train/cat/1 (cat)
        train/dog/2 (dog)

      Split  Now  Intended  Proposed
      train    5         5         5
      test     1         1         1

      6 examples, 0 contaminated groups, 0 leaks, 1 label conflict, 0 moves.
      No source was read for 6 examples.

      """
  })
}
