// How the text report shows names that could forge a line or drive the terminal.
import server/scenarios { run_command }
import ../main { with_files }

test "no name reaches the terminal unescaped, in any part of the text report" with scenarios {
  files = [("a\t/cat\t/x\t_1", "1"), ("a\t/dog\t/x\t_2", "1"), ("b\t/x\t_3", "2"), ("b\t/\t", "")]
  with_files(files, () => {
    expect run_command("--source \{*}_* 'a\t' 'b\t'").stdout.replace(`\t`, "~") == """
      Contaminated group 1: 2 in a~, 1 in b~
          a~/cat~/x~_1
          a~/dog~/x~_2
          b~/x~_3
        Leak: b~/x~_3
           -> a~/cat~/x~_1 (same source: x~)

      Identical examples with conflicting labels:
        a~/cat~/x~_1 (cat~)
        a~/dog~/x~_2 (dog~)

      Proposed moves:
        b~/x~_3 -> a~

      Ignored:
        b~/~ (empty)

      Split  Now  Intended  Proposed
      a~      2         2         3
      b~      1         1         0
      The proposal leaves b~ with no examples.
      Groups are kept whole, and the largest has 3 examples.

      3 examples, 1 contaminated group, 1 leak, 1 label conflict, 1 move.

      """
  })
}

test "a tab and a backslash are escaped in a chain and in a move" with scenarios {
  files = [("train/a\tb", "x"), ("train/c", "x"), ("test/d\\e", "x")]
  with_files(files, () => {
    run = run_command(`train test`)
    expect run.exit_code == 1
    expect run.stdout == """
      Contaminated group 1: 2 in train, 1 in test
          train/a\\tb
          train/c
          test/d\\\\e
        Leak: test/d\\\\e
           -> train/a\\tb (identical contents)

      Proposed moves:
        test/d\\\\e -> train

      Split  Now  Intended  Proposed
      train    2         2         3
      test     1         1         0
      The proposal leaves test with no examples.
      Groups are kept whole, and the largest has 3 examples.

      3 examples, 1 contaminated group, 1 leak, 0 label conflicts, 1 move.
      No source was read for 3 examples.

      """
  })
}

test "what the rules missed is escaped too, and --max-leaks doesn't shorten it" with scenarios {
  with_files([("train/a_1.cat", "1"), ("test/\n", "2"), ("test/b\\", "3")], () => {
    run = run_command(`--source {*}_* --label *.{*} --max-leaks 0 train test`)
    paths = "  test/\\n\n  test/b\\\\\n"
    expect run.stdout.starts_with("No source:\n{paths}\nNo label:\n{paths}\nSplit")
  })
}
