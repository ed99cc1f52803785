// Which plan --by-label chooses, where there are too many groups for that to be obvious.
import server/scenarios { run_command }
import ../main { with_files, write_scans }

test "--by-label doesn't swap two clean splits that are intended to be alike" with scenarios {
  with_files([], () => {
    write_scans([
      ("train/a/p1", 12),
      ("train/b/p2", 20),
      ("train/c/p3", 14),
      ("train/c/p4", 17),
      ("train/c/p5", 15),
      ("train/d/p6", 17),
      ("train/d/p7", 3),
      ("val/b/p8", 2),
      ("val/b/p9", 2),
      ("val/d/p10", 7),
      ("test/b/p11", 8),
      ("test/c/p12", 2),
      ("test/d/p13", 2),
    ])
    run = run_command(`-s {*}_* --sizes 80,10,10 --by-label train val test`)
    expect run.exit_code == 0
    expect run.stdout == """
      Split  Now  Intended  Proposed
      train   98        97        98
      val     11        12        11
      test    12        12        12
      Groups are kept whole, and the largest has 20 examples.

      Label  Split  Now  Intended  Proposed
      a      train   12      9-10        12
      a      val      0       1-2         0
      a      test     0       1-2         0
      b      train   20     25-26        20
      b      val      4       3-4         4
      b      test     8       3-4         8
      c      train   46     38-39        46
      c      val      0       4-5         0
      c      test     2       4-5         2
      d      train   20     23-24        20
      d      val      7       2-3         7
      d      test     2       2-3         2

      121 examples, 0 contaminated groups, 0 leaks, 0 label conflicts, 0 moves.

      """
  })
}

test "--by-label doesn't take a label from a clean split for a dearer plan" with scenarios {
  with_files([], () => {
    write_scans([
      ("train/a/p1", 15),
      ("train/a/p2", 17),
      ("train/a/p3", 18),
      ("train/a/p4", 14),
      ("train/a/p5", 17),
      ("train/a/p6", 1),
      ("train/b/p7", 13),
      ("train/b/p8", 10),
      ("train/b/p9", 13),
      ("train/b/p10", 7),
      ("train/c/p11", 17),
      ("train/c/p12", 13),
      ("train/c/p13", 14),
      ("val/a/p14", 10),
      ("val/b/p15", 6),
      ("val/c/p16", 7),
      ("test/a/p17", 13),
      ("test/b/p18", 2),
      ("test/c/p19", 6),
    ])
    run = run_command(`-s {*}_* --sizes 80,10,10 --by-label train val test`)
    expect run.exit_code == 0
    expect run.stdout == """
      Split  Now  Intended  Proposed
      train  169       171       169
      val     23        21        23
      test    21        21        21
      Groups are kept whole, and the largest has 18 examples.

      Label  Split  Now  Intended  Proposed
      a      train   82     84-85        82
      a      val     10     10-11        10
      a      test    13     10-11        13
      b      train   43     40-41        43
      b      val      6       5-6         6
      b      test     2       5-6         2
      c      train   44     45-46        44
      c      val      7       5-6         7
      c      test     6       5-6         6

      213 examples, 0 contaminated groups, 0 leaks, 0 label conflicts, 0 moves.

      """
  })
}

test "--by-label leaves clean splits of the exact sizes alone if it finds nothing cheaper"
    with scenarios {
  with_files([], () => {
    write_scans([
      ("val/b/p0", 3),
      ("train/c/p1", 3),
      ("val/c/p2", 7),
      ("train/b/p3", 1),
      ("train/c/p4", 8),
      ("test/c/p5", 4),
      ("val/a/p6", 5),
      ("train/c/p7", 3),
      ("train/c/p8", 6),
      ("train/b/p9", 8),
      ("test/a/p10", 7),
      ("test/b/p11", 4),
      ("train/b/p12", 6),
      ("train/a/p13", 9),
    ])
    run = run_command(`-s {*}_* --sizes 60,20,20 --by-label train val test`)
    expect run.exit_code == 0
    expect run.stdout == """
      Split  Now  Intended  Proposed
      train   44        44        44
      val     15        15        15
      test    15        15        15

      Label  Split  Now  Intended  Proposed
      a      train    9     12-13         9
      a      val      5       4-5         5
      a      test     7       4-5         7
      b      train   15     13-14        15
      b      val      3       4-5         3
      b      test     4       4-5         4
      c      train   20     18-19        20
      c      val      7       6-7         7
      c      test     4       6-7         4

      74 examples, 0 contaminated groups, 0 leaks, 0 label conflicts, 0 moves.

      """
  })
}

test "--by-label polishes the plan that ignores labels, if it starts from that one" with scenarios {
  with_files([], () => {
    write_scans([
      ("test/c0/p0", 4),
      ("val/c2/p1", 2),
      ("train/c2/p1", 2),
      ("test/c2/p1", 1),
      ("val/c2/p1", 1),
      ("test/c2/p1", 1),
      ("train/c2/p1", 1),
      ("val/c1/p2", 3),
      ("test/c1/p2", 1),
      ("val/c0/p3", 7),
      ("val/c0/p4", 5),
      ("test/c2/p5", 6),
      ("val/c1/p6", 7),
      ("train/c2/p7", 2),
      ("train/c1/p8", 5),
      ("val/c0/p9", 6),
      ("train/c0/p10", 9),
      ("train/c0/p11", 9),
      ("test/c0/p12", 2),
      ("val/c0/p12", 1),
      ("train/c0/p12", 1),
      ("val/c0/p12", 1),
      ("train/c0/p12", 2),
      ("test/c1/p13", 1),
      ("train/c1/p13", 1),
      ("test/c1/p13", 1),
      ("val/c1/p13", 2),
    ])
    run = run_command(`-s {*}_* --by-label --max-leaks 0 --sizes 2,1,1 train val test`)
    expect run.exit_code == 1
    expect run.stdout == """
      Contaminated group 1: 3 in train, 2 in val, 2 in test
          train/c0/p12_4
          train/c0/p12_6
          train/c0/p12_7
          val/c0/p12_3
          val/c0/p12_5
          test/c0/p12_1
          test/c0/p12_2
        4 leaks not shown

      Contaminated group 2: 1 in train, 2 in val, 2 in test
          train/c1/p13_2
          val/c1/p13_4
          val/c1/p13_5
          test/c1/p13_1
          test/c1/p13_3
        4 leaks not shown

      Contaminated group 3: 3 in train, 3 in val, 2 in test
          train/c2/p1_3
          train/c2/p1_4
          train/c2/p1_8
          val/c2/p1_1
          val/c2/p1_2
          val/c2/p1_6
          test/c2/p1_5
          test/c2/p1_7
        5 leaks not shown

      Contaminated group 4: 3 in val, 1 in test
          val/c1/p2_1
          val/c1/p2_2
          val/c1/p2_3
          test/c1/p2_4
        1 leak not shown

      Proposed moves:
        train/c0/p12_4 -> test
        train/c0/p12_6 -> test
        train/c0/p12_7 -> test
        train/c2/p7_1 -> val
        train/c2/p7_2 -> val
        val/c0/p12_3 -> test
        val/c0/p12_5 -> test
        val/c0/p9_1 -> train
        val/c0/p9_2 -> train
        val/c0/p9_3 -> train
        val/c0/p9_4 -> train
        val/c0/p9_5 -> train
        val/c0/p9_6 -> train
        val/c1/p13_4 -> train
        val/c1/p13_5 -> train
        val/c1/p2_1 -> test
        val/c1/p2_2 -> test
        val/c1/p2_3 -> test
        val/c2/p1_1 -> train
        val/c2/p1_2 -> train
        val/c2/p1_6 -> train
        test/c1/p13_1 -> train
        test/c1/p13_3 -> train
        test/c2/p1_5 -> train
        test/c2/p1_7 -> train

      Split  Now  Intended  Proposed
      train   32        42        42
      val     35        21        21
      test    17        21        21

      Label  Split  Now  Intended  Proposed
      c0     train   21     23-24        24
      c0     val     20     11-12        12
      c0     test     6     11-12        11
      c1     train    6     10-11        10
      c1     val     12       5-6         7
      c1     test     3       5-6         4
      c2     train    5         8         8
      c2     val      3         4         2
      c2     test     8         4         6

      84 examples, 4 contaminated groups, 14 leaks, 0 label conflicts, 25 moves.

      """
  })
}

// Several plans cost 58 here, so this also holds the search to its choice among them.
test "--by-label ends with the exchanges" with scenarios {
  with_files([], () => {
    write_scans([
      ("val/c9/p0", 1),
      ("train/c9/p0", 1),
      ("train/c12/p1", 2),
      ("val/c15/p2", 1),
      ("val/c4/p3", 1),
      ("train/c4/p3", 1),
      ("val/c15/p4", 1),
      ("train/c15/p4", 1),
      ("val/c17/p5", 1),
      ("val/c4/p6", 1),
      ("train/c16/p7", 1),
      ("test/c17/p8", 1),
      ("train/c6/p9", 1),
      ("train/c16/p10", 1),
      ("train/c2/p11", 1),
      ("train/c4/p12", 2),
      ("train/c9/p13", 1),
      ("val/c9/p13", 1),
      ("train/c10/p14", 1),
      ("train/c1/p15", 1),
      ("test/c1/p15", 1),
      ("train/c6/p16", 1),
      ("train/c3/p17", 2),
      ("train/c4/p18", 1),
      ("val/c9/p19", 1),
      ("train/c12/p20", 2),
      ("train/c15/p21", 1),
      ("val/c15/p21", 1),
      ("train/c15/p22", 2),
      ("train/c10/p23", 1),
      ("train/c10/p24", 1),
    ])
    run = run_command(`-s {*}_* --by-label --max-leaks 0 --sizes 2,1,1 train val test`)
    expect run.exit_code == 1
    expect run.stdout == """
      Contaminated group 1: 1 in train, 1 in test
          train/c1/p15_1
          test/c1/p15_2
        1 leak not shown

      Contaminated group 2: 1 in train, 1 in val
          train/c15/p21_1
          val/c15/p21_2
        1 leak not shown

      Contaminated group 3: 1 in train, 1 in val
          train/c15/p4_2
          val/c15/p4_1
        1 leak not shown

      Contaminated group 4: 1 in train, 1 in val
          train/c4/p3_2
          val/c4/p3_1
        1 leak not shown

      Contaminated group 5: 1 in train, 1 in val
          train/c9/p0_2
          val/c9/p0_1
        1 leak not shown

      Contaminated group 6: 1 in train, 1 in val
          train/c9/p13_1
          val/c9/p13_2
        1 leak not shown

      Proposed moves:
        train/c10/p14_1 -> test
        train/c10/p23_1 -> val
        train/c12/p1_1 -> val
        train/c12/p1_2 -> val
        train/c15/p21_1 -> val
        train/c15/p4_2 -> test
        train/c16/p10_1 -> test
        train/c2/p11_1 -> test
        train/c4/p3_2 -> val
        train/c6/p16_1 -> test
        train/c9/p0_2 -> val
        val/c15/p2_1 -> train
        val/c15/p4_1 -> test
        val/c17/p5_1 -> train
        val/c4/p6_1 -> test
        val/c9/p13_2 -> train
        val/c9/p19_1 -> test
        test/c1/p15_2 -> train

      Split  Now  Intended  Proposed
      train   25        18        18
      val      9         9         9
      test     2         9         9
      The proposal leaves train without 1 of its labels.
      The proposal leaves val without 1 of its labels.
      The proposal leaves test without 1 of its labels.

      Label  Split  Now  Intended  Proposed
      c1     train    1         1         2
      c1     val      0       0-1         0
      c1     test     1       0-1         0
      c10    train    3       1-2         1
      c10    val      0       0-1         1
      c10    test     0       0-1         1
      c12    train    4         2         2
      c12    val      0         1         2
      c12    test     0         1         0
      c15    train    4       3-4         3
      c15    val      3       1-2         2
      c15    test     0       1-2         2
      c16    train    2         1         1
      c16    val      0       0-1         0
      c16    test     0       0-1         1
      c17    train    0         1         1
      c17    val      1       0-1         0
      c17    test     1       0-1         1
      c2     train    1       0-1         0
      c2     val      0       0-1         0
      c2     test     0       0-1         1
      c3     train    2         1         2
      c3     val      0       0-1         0
      c3     test     0       0-1         0
      c4     train    4         3         3
      c4     val      2       1-2         2
      c4     test     0       1-2         1
      c6     train    2         1         1
      c6     val      0       0-1         0
      c6     test     0       0-1         1
      c9     train    2       2-3         2
      c9     val      3       1-2         2
      c9     test     0       1-2         1

      36 examples, 6 contaminated groups, 6 leaks, 0 label conflicts, 18 moves.

      """
  })
}
