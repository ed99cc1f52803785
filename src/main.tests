// These tests run the real main on a simulated machine.
import file_details
import json
import server/scenarios { main_host, run_command }
import ./samples { Sample }

pub fn with_files(files: [(Str, Str)], scene: fn()) {
  scenarios.run(main, autostart: false, () => {
    for (path, text) in files { scenarios.write_file(path, text) }
    scene()
  })
}

test "a copy across the divide is a leak" with scenarios {
  with_files([("train/a", "one"), ("train/b", "two"), ("test/c", "one")], () => {
    run = run_command("train/ test")
    expect run.exit_code == 1
    expect run.stdout.starts_with("""
      Contaminated group 1: 1 in train, 1 in test
          train/a
          test/c
        Leak: test/c
           -> train/a (identical contents)


      """)
  })
}

test "a chain follows copies and sources through several files" with scenarios {
  with_files(
    [("train/a_1", "one"), ("test/a_2", "two"), ("test/b_1", "two"), ("test/c", "3")],
    () => {
      report = run_command(`--source {*}_* train test`).stdout
      expect report.contains("""
          Leak: test/b_1
             -> test/a_2 (identical contents)
             -> train/a_1 (same source: a)
        """)
      expect report.contains("No source was read for 1 example.")
    },
  )
}

test "each source is read by the first pattern that fits, and 042 isn't 42" with scenarios {
  files = [
    ("train/new_york_1.csv", "1"),
    ("train/new_york_2.csv", "2"),
    ("train/p042-a", "3"),
    ("train/p7-a_1.csv", "4"),
    ("test/new_york_3.csv", "5"),
    ("test/new_1.csv", "6"),
    ("test/p42-b", "7"),
    ("test/p7-b", "8"),
  ]
  with_files(files, () => {
    run = run_command(`-s {**}_#.csv -s p{#}-* -s {*}.jpeg --sizes 5,3 train/ test`)
    expect run.exit_code == 1
    expect run.stdout == """
      Contaminated group 1: 2 in train, 1 in test
          train/new_york_1.csv
          train/new_york_2.csv
          test/new_york_3.csv
        Leak: test/new_york_3.csv
           -> train/new_york_1.csv (same source: new_york)

      Proposed moves:
        test/new_york_3.csv -> train

      Split  Now  Intended  Proposed
      train    4         5         5
      test     4         3         3

      8 examples, 1 contaminated group, 1 leak, 0 label conflicts, 1 move.

      """
  })
}

test "the proposal reunites a group, and follows --sizes" with scenarios {
  files = [("train/a_1", "1"), ("train/a_2", "2"), ("train/b_1", "3"), ("test/a_3", "4")]
  with_files(files, () => {
    expect run_command(`--source {*}_* train test`).stdout.ends_with("""
      Proposed moves:
        train/b_1 -> test
        test/a_3 -> train

      Split  Now  Intended  Proposed
      train    3         3         3
      test     1         1         1

      4 examples, 1 contaminated group, 1 leak, 0 label conflicts, 2 moves.

      """)
    expect run_command(`--source {*}_* --sizes 0.25,0.75 train test`).stdout
      .contains("Proposed moves:\n  train/a_1 -> test\n  train/a_2 -> test\n\n")
  })
}

test "with three splits, each move names the split that was proposed" with scenarios {
  files = [
    ("train/a_1", "1"),
    ("train/b_1", "2"),
    ("train/b_2", "3"),
    ("train/b_3", "4"),
    ("val/c_1", "5"),
    ("test/a_2", "6"),
    ("test/a_3", "7"),
    ("test/a_4", "8"),
    ("test/b_4", "9"),
    ("test/c_2", "0"),
  ]
  with_files(files, () => {
    arguments = `--source {*}_* --sizes 4,2,4 train val test`
    expect run_command(arguments).stdout.contains("""
      Proposed moves:
        train/a_1 -> test
        test/b_4 -> train
        test/c_2 -> val

      """)
    expect json.parse(run_command("--json {arguments}").stdout).at("moves").json()
      == `[{"path":"train/a_1","from":"train","to":"test"},`
        + `{"path":"test/b_4","from":"test","to":"train"},`
        + `{"path":"test/c_2","from":"test","to":"val"}]`
  })
}

type Samples = List<Sample> where it.size <= 12

const split_names: List<Text> = ["train", "val", "test"]

// Moves the files as a user would, by the lines of the text report.
fn carry_out(report: Str) {
  (_, some(rest)) = report.cut_text("Proposed moves:\n") else return
  for line in rest.cut_text("\n\n").0.lines() {
    (path, some(split)) = line.trim().cut_text(" -> ") else panic("a move has an arrow")
    (_, some(name)) = path.cut('/') else panic("a path begins with its split")
    contents = scenarios.read_file(path) else panic("a move names a file")
    scenarios.remove_file(path)
    scenarios.write_file("{split}/{name}", contents)
  }
}

fn sizes_in(json_report: Str, column: Str) -> List<Int?> {
  splits = json.parse(json_report).at("splits")
  List.filled_by(split_names.size, at => splits.item(at).at(column).int())
}

test "the printed moves, once carried out, leave no leak and the promised sizes" (samples: Samples)
    with scenarios {
  with_files([("train/x_", "x"), ("val/y_", "y"), ("test/z_", "z")], () => {
    for at, sample in samples {
      name = if sample.source is some(source) { "{source}_{at}" } else { "{at}" }
      scenarios.write_file("{split_names[sample.split]}/{name}", "{sample.contents}")
    }

    arguments = `--source {*}_* --sizes 1,1,2 train val test`
    promised = sizes_in(run_command("--json {arguments}").stdout, "proposed")
    carry_out(run_command(arguments).stdout)

    again = run_command("--json {arguments}")
    expect again.exit_code == 0 and sizes_in(again.stdout, "now") == promised
  })
}

// Writes as many scans of each patient as are given, with contents of their own. A patient's scans
// are numbered from 1 across all the splits, so ("train/p", 2) and then ("test/p", 1) make
// train/p_1, train/p_2 and test/p_3.
pub fn write_scans(patients: [(Str, Int)], digits: Size = 1) {
  var written = Map<Text, Int>()
  for (stem, count) in patients {
    (_, some(patient)) = stem.cut_last('/') else panic("a patient is in a split")
    edit number = written.get_or_insert(patient, 0)
    for _ in 0..count {
      number += 1
      scenarios.write_file("{stem}_{number.zero_pad(digits)}", "{patient} {number}")
    }
  }
}

test "the search's second plan is kept if it saves moves" with scenarios {
  with_files([], () => {
    write_scans(
      [
        ("val/a", 1),
        ("train/b", 2),
        ("val/b", 7),
        ("test/b", 1),
        ("train/c", 1),
        ("val/c", 2),
        ("train/d", 6),
        ("val/d", 1),
        ("train/e", 11),
        ("test/e", 1),
      ],
      digits: 2,
    )
    run = run_command(`-s {*}_* --max-leaks 0 train val test`)
    expect run.exit_code == 1
    expect run.stdout.ends_with("""
      Proposed moves:
        train/b_01 -> val
        train/b_02 -> val
        train/c_01 -> test
        val/c_02 -> test
        val/c_03 -> test
        val/d_07 -> train
        test/b_10 -> val
        test/e_12 -> train

      Split  Now  Intended  Proposed
      train   20        20        19
      val     11        11        11
      test     2         2         3
      Groups are kept whole, and the largest has 12 examples.

      33 examples, 4 contaminated groups, 12 leaks, 0 label conflicts, 8 moves.

      """)
  })
}

test "the search's first plan is kept if the second is dearer" with scenarios {
  with_files([], () => {
    write_scans(
      [
        ("train/a", 1),
        ("val/a", 2),
        ("test/a", 1),
        ("train/b", 2),
        ("test/b", 2),
        ("val/c", 2),
        ("test/c", 2),
      ],
      digits: 2,
    )
    run = run_command(`-s {*}_* --max-leaks 0 train val test`)
    expect run.exit_code == 1
    expect run.stdout.ends_with("""
      Proposed moves:
        train/a_01 -> val
        val/c_01 -> test
        val/c_02 -> test
        test/a_04 -> val
        test/b_03 -> train
        test/b_04 -> train

      Split  Now  Intended  Proposed
      train    3         3         4
      val      4         4         4
      test     5         5         4
      Groups are kept whole, and the largest has 4 examples.

      12 examples, 3 contaminated groups, 7 leaks, 0 label conflicts, 6 moves.

      """)
  })
}

test "the report says when one group swallows a split" with scenarios {
  with_files([("train/a", "one"), ("test/b", "one")], () => {
    expect run_command("train test").stdout.contains("""
      The proposal leaves test with no examples.
      Groups are kept whole, and the largest has 2 examples.
      """)
  })
}

test "--by-label doesn't swap two clean splits that are intended to be alike" with scenarios {
  with_files([], () => {
    write_scans([
      ("train/a/p1", 12),
      ("train/b/p2", 20),
      ("train/c/p3", 14),
      ("train/c/p4", 17),
      ("train/c/p5", 15),
      ("train/d/p6", 17),
      ("train/d/p7", 3),
      ("val/b/p8", 2),
      ("val/b/p9", 2),
      ("val/d/p10", 7),
      ("test/b/p11", 8),
      ("test/c/p12", 2),
      ("test/d/p13", 2),
    ])
    run = run_command(`-s {*}_* --sizes 80,10,10 --by-label train val test`)
    expect run.exit_code == 0
    expect run.stdout == """
      Split  Now  Intended  Proposed
      train   98        97        98
      val     11        12        11
      test    12        12        12
      Groups are kept whole, and the largest has 20 examples.

      Label  Split  Now  Intended  Proposed
      a      train   12      9-10        12
      a      val      0       1-2         0
      a      test     0       1-2         0
      b      train   20     25-26        20
      b      val      4       3-4         4
      b      test     8       3-4         8
      c      train   46     38-39        46
      c      val      0       4-5         0
      c      test     2       4-5         2
      d      train   20     23-24        20
      d      val      7       2-3         7
      d      test     2       2-3         2

      121 examples, 0 contaminated groups, 0 leaks, 0 label conflicts, 0 moves.

      """
  })
}

test "--by-label doesn't take a label from a clean split for a dearer plan" with scenarios {
  with_files([], () => {
    write_scans([
      ("train/a/p1", 15),
      ("train/a/p2", 17),
      ("train/a/p3", 18),
      ("train/a/p4", 14),
      ("train/a/p5", 17),
      ("train/a/p6", 1),
      ("train/b/p7", 13),
      ("train/b/p8", 10),
      ("train/b/p9", 13),
      ("train/b/p10", 7),
      ("train/c/p11", 17),
      ("train/c/p12", 13),
      ("train/c/p13", 14),
      ("val/a/p14", 10),
      ("val/b/p15", 6),
      ("val/c/p16", 7),
      ("test/a/p17", 13),
      ("test/b/p18", 2),
      ("test/c/p19", 6),
    ])
    run = run_command(`-s {*}_* --sizes 80,10,10 --by-label train val test`)
    expect run.exit_code == 0
    expect run.stdout == """
      Split  Now  Intended  Proposed
      train  169       171       169
      val     23        21        23
      test    21        21        21
      Groups are kept whole, and the largest has 18 examples.

      Label  Split  Now  Intended  Proposed
      a      train   82     84-85        82
      a      val     10     10-11        10
      a      test    13     10-11        13
      b      train   43     40-41        43
      b      val      6       5-6         6
      b      test     2       5-6         2
      c      train   44     45-46        44
      c      val      7       5-6         7
      c      test     6       5-6         6

      213 examples, 0 contaminated groups, 0 leaks, 0 label conflicts, 0 moves.

      """
  })
}

test "--by-label leaves clean splits of the exact sizes alone if it finds nothing cheaper"
    with scenarios {
  with_files([], () => {
    write_scans([
      ("val/b/p0", 3),
      ("train/c/p1", 3),
      ("val/c/p2", 7),
      ("train/b/p3", 1),
      ("train/c/p4", 8),
      ("test/c/p5", 4),
      ("val/a/p6", 5),
      ("train/c/p7", 3),
      ("train/c/p8", 6),
      ("train/b/p9", 8),
      ("test/a/p10", 7),
      ("test/b/p11", 4),
      ("train/b/p12", 6),
      ("train/a/p13", 9),
    ])
    run = run_command(`-s {*}_* --sizes 60,20,20 --by-label train val test`)
    expect run.exit_code == 0
    expect run.stdout == """
      Split  Now  Intended  Proposed
      train   44        44        44
      val     15        15        15
      test    15        15        15

      Label  Split  Now  Intended  Proposed
      a      train    9     12-13         9
      a      val      5       4-5         5
      a      test     7       4-5         7
      b      train   15     13-14        15
      b      val      3       4-5         3
      b      test     4       4-5         4
      c      train   20     18-19        20
      c      val      7       6-7         7
      c      test     4       6-7         4

      74 examples, 0 contaminated groups, 0 leaks, 0 label conflicts, 0 moves.

      """
  })
}

test "--by-label polishes the plan that ignores labels, if it starts from that one" with scenarios {
  with_files([], () => {
    write_scans([
      ("test/c0/p0", 4),
      ("val/c2/p1", 2),
      ("train/c2/p1", 2),
      ("test/c2/p1", 1),
      ("val/c2/p1", 1),
      ("test/c2/p1", 1),
      ("train/c2/p1", 1),
      ("val/c1/p2", 3),
      ("test/c1/p2", 1),
      ("val/c0/p3", 7),
      ("val/c0/p4", 5),
      ("test/c2/p5", 6),
      ("val/c1/p6", 7),
      ("train/c2/p7", 2),
      ("train/c1/p8", 5),
      ("val/c0/p9", 6),
      ("train/c0/p10", 9),
      ("train/c0/p11", 9),
      ("test/c0/p12", 2),
      ("val/c0/p12", 1),
      ("train/c0/p12", 1),
      ("val/c0/p12", 1),
      ("train/c0/p12", 2),
      ("test/c1/p13", 1),
      ("train/c1/p13", 1),
      ("test/c1/p13", 1),
      ("val/c1/p13", 2),
    ])
    run = run_command(`-s {*}_* --by-label --max-leaks 0 --sizes 2,1,1 train val test`)
    expect run.exit_code == 1
    expect run.stdout == """
      Contaminated group 1: 3 in train, 2 in val, 2 in test
          train/c0/p12_4
          train/c0/p12_6
          train/c0/p12_7
          val/c0/p12_3
          val/c0/p12_5
          test/c0/p12_1
          test/c0/p12_2
        4 leaks not shown

      Contaminated group 2: 1 in train, 2 in val, 2 in test
          train/c1/p13_2
          val/c1/p13_4
          val/c1/p13_5
          test/c1/p13_1
          test/c1/p13_3
        4 leaks not shown

      Contaminated group 3: 3 in train, 3 in val, 2 in test
          train/c2/p1_3
          train/c2/p1_4
          train/c2/p1_8
          val/c2/p1_1
          val/c2/p1_2
          val/c2/p1_6
          test/c2/p1_5
          test/c2/p1_7
        5 leaks not shown

      Contaminated group 4: 3 in val, 1 in test
          val/c1/p2_1
          val/c1/p2_2
          val/c1/p2_3
          test/c1/p2_4
        1 leak not shown

      Proposed moves:
        train/c0/p12_4 -> test
        train/c0/p12_6 -> test
        train/c0/p12_7 -> test
        train/c2/p7_1 -> val
        train/c2/p7_2 -> val
        val/c0/p12_3 -> test
        val/c0/p12_5 -> test
        val/c0/p9_1 -> train
        val/c0/p9_2 -> train
        val/c0/p9_3 -> train
        val/c0/p9_4 -> train
        val/c0/p9_5 -> train
        val/c0/p9_6 -> train
        val/c1/p13_4 -> train
        val/c1/p13_5 -> train
        val/c1/p2_1 -> test
        val/c1/p2_2 -> test
        val/c1/p2_3 -> test
        val/c2/p1_1 -> train
        val/c2/p1_2 -> train
        val/c2/p1_6 -> train
        test/c1/p13_1 -> train
        test/c1/p13_3 -> train
        test/c2/p1_5 -> train
        test/c2/p1_7 -> train

      Split  Now  Intended  Proposed
      train   32        42        42
      val     35        21        21
      test    17        21        21

      Label  Split  Now  Intended  Proposed
      c0     train   21     23-24        24
      c0     val     20     11-12        12
      c0     test     6     11-12        11
      c1     train    6     10-11        10
      c1     val     12       5-6         7
      c1     test     3       5-6         4
      c2     train    5         8         8
      c2     val      3         4         2
      c2     test     8         4         6

      84 examples, 4 contaminated groups, 14 leaks, 0 label conflicts, 25 moves.

      """
  })
}

// Several plans cost 58 here, so this also holds the search to its choice among them.
test "--by-label ends with the exchanges" with scenarios {
  with_files([], () => {
    write_scans([
      ("val/c9/p0", 1),
      ("train/c9/p0", 1),
      ("train/c12/p1", 2),
      ("val/c15/p2", 1),
      ("val/c4/p3", 1),
      ("train/c4/p3", 1),
      ("val/c15/p4", 1),
      ("train/c15/p4", 1),
      ("val/c17/p5", 1),
      ("val/c4/p6", 1),
      ("train/c16/p7", 1),
      ("test/c17/p8", 1),
      ("train/c6/p9", 1),
      ("train/c16/p10", 1),
      ("train/c2/p11", 1),
      ("train/c4/p12", 2),
      ("train/c9/p13", 1),
      ("val/c9/p13", 1),
      ("train/c10/p14", 1),
      ("train/c1/p15", 1),
      ("test/c1/p15", 1),
      ("train/c6/p16", 1),
      ("train/c3/p17", 2),
      ("train/c4/p18", 1),
      ("val/c9/p19", 1),
      ("train/c12/p20", 2),
      ("train/c15/p21", 1),
      ("val/c15/p21", 1),
      ("train/c15/p22", 2),
      ("train/c10/p23", 1),
      ("train/c10/p24", 1),
    ])
    run = run_command(`-s {*}_* --by-label --max-leaks 0 --sizes 2,1,1 train val test`)
    expect run.exit_code == 1
    expect run.stdout == """
      Contaminated group 1: 1 in train, 1 in test
          train/c1/p15_1
          test/c1/p15_2
        1 leak not shown

      Contaminated group 2: 1 in train, 1 in val
          train/c15/p21_1
          val/c15/p21_2
        1 leak not shown

      Contaminated group 3: 1 in train, 1 in val
          train/c15/p4_2
          val/c15/p4_1
        1 leak not shown

      Contaminated group 4: 1 in train, 1 in val
          train/c4/p3_2
          val/c4/p3_1
        1 leak not shown

      Contaminated group 5: 1 in train, 1 in val
          train/c9/p0_2
          val/c9/p0_1
        1 leak not shown

      Contaminated group 6: 1 in train, 1 in val
          train/c9/p13_1
          val/c9/p13_2
        1 leak not shown

      Proposed moves:
        train/c10/p14_1 -> test
        train/c10/p23_1 -> val
        train/c12/p1_1 -> val
        train/c12/p1_2 -> val
        train/c15/p21_1 -> val
        train/c15/p4_2 -> test
        train/c16/p10_1 -> test
        train/c2/p11_1 -> test
        train/c4/p3_2 -> val
        train/c6/p16_1 -> test
        train/c9/p0_2 -> val
        val/c15/p2_1 -> train
        val/c15/p4_1 -> test
        val/c17/p5_1 -> train
        val/c4/p6_1 -> test
        val/c9/p13_2 -> train
        val/c9/p19_1 -> test
        test/c1/p15_2 -> train

      Split  Now  Intended  Proposed
      train   25        18        18
      val      9         9         9
      test     2         9         9
      The proposal leaves train without 1 of its labels.
      The proposal leaves val without 1 of its labels.
      The proposal leaves test without 1 of its labels.

      Label  Split  Now  Intended  Proposed
      c1     train    1         1         2
      c1     val      0       0-1         0
      c1     test     1       0-1         0
      c10    train    3       1-2         1
      c10    val      0       0-1         1
      c10    test     0       0-1         1
      c12    train    4         2         2
      c12    val      0         1         2
      c12    test     0         1         0
      c15    train    4       3-4         3
      c15    val      3       1-2         2
      c15    test     0       1-2         2
      c16    train    2         1         1
      c16    val      0       0-1         0
      c16    test     0       0-1         1
      c17    train    0         1         1
      c17    val      1       0-1         0
      c17    test     1       0-1         1
      c2     train    1       0-1         0
      c2     val      0       0-1         0
      c2     test     0       0-1         1
      c3     train    2         1         2
      c3     val      0       0-1         0
      c3     test     0       0-1         0
      c4     train    4         3         3
      c4     val      2       1-2         2
      c4     test     0       1-2         1
      c6     train    2         1         1
      c6     val      0       0-1         0
      c6     test     0       0-1         1
      c9     train    2       2-3         2
      c9     val      3       1-2         2
      c9     test     0       1-2         1

      36 examples, 6 contaminated groups, 6 leaks, 0 label conflicts, 18 moves.

      """
  })
}

test "--max-leaks shortens both reports, but not their counts" with scenarios {
  with_files([("train/a", "one"), ("test/b", "one"), ("test/c", "one")], () => {
    text = run_command("--max-leaks 1 train test").stdout
    expect text.count("Leak:") == 1
      and text.contains("1 leak not shown")
      and text.contains("2 leaks")

    report = json.parse(run_command("--json --max-leaks 1 train test").stdout)
    group = report.at("contaminated_groups").item(0)
    expect group.at("leak_count").int() == 2
    expect group.at("leaks").json()
      == `[{"path":"test/b","chain":[{"path":"train/a","reason":"same_contents"}]}]`
  })
}

test "JSON has a chain of several steps, a conflict, and the moves for fractional sizes"
    with scenarios {
  files = [
    ("train/cat/c_1", "1"),
    ("train/dog/c_2", "2"),
    ("val/cat/b_1", "3"),
    ("test/cat/a_1", "4"),
    ("test/dog/a_2", "3"),
    ("test/dog/d_1", "5"),
  ]
  with_files(files, () => {
    run = run_command(`-s {*}_* --sizes 1,1.5,0.5 --max-leaks 1 --json train val test`)
    expect run.exit_code == 1
    expect run.stdout
      == `{"verdict":"faulty","splits":[{"name":"train","now":2,"intended":2,"proposed":2},`
        + `{"name":"val","now":1,"intended":3,"proposed":3},{"name":"test","now":3,"intended":1,`
        + `"proposed":1}],"largest_group":3,"without_source":0,`
        + `"contaminated_groups":[{"members":[{"path":"val/cat/b_1","split":"val"},`
        + `{"path":"test/cat/a_1","split":"test"},{"path":"test/dog/a_2","split":"test"}],`
        + `"leak_count":2,"leaks":[{"path":"test/cat/a_1","chain":[{"path":"test/dog/a_2",`
        + `"reason":"same_source","source":"a"},{"path":"val/cat/b_1",`
        + `"reason":"same_contents"}]}]}],"label_conflicts":[[{"path":"val/cat/b_1",`
        + `"label":"cat"},{"path":"test/dog/a_2","label":"dog"}]],`
        + `"moves":[{"path":"test/cat/a_1","from":"test","to":"val"},{"path":"test/dog/a_2",`
        + `"from":"test","to":"val"}],"ignored":[],"unread":[],"no_source":[],"no_label":[]}`
        + "\n"
  })
}

test "labels conflict even inside one split, and a rule says where they are" with scenarios {
  with_files([("train/cat/a.x", "one"), ("train/dog/b.x", "one"), ("test/c.y", "two")], () => {
    run = run_command("train test")
    expect run.exit_code == 1
    expect run.stdout.starts_with("""
      Identical examples with conflicting labels:
        train/cat/a.x (cat)
        train/dog/b.x (dog)
      """)
    expect run_command(`--label *.{*} train test`).exit_code == 0
  })
}

test "a conflict leaves out a copy that has no label, and copies whose labels agree"
    with scenarios {
  files = [
    ("train/cat/1", "a"),
    ("train/dog/2", "a"),
    ("train/3", "a"),
    ("train/cat/4", "b"),
    ("train/cat/5", "b"),
    ("test/cat/6", "c"),
  ]
  with_files(files, () => {
    run = run_command(`train test`)
    expect run.exit_code == 1
    expect run.stdout == """
      Identical examples with conflicting labels:
        train/cat/1 (cat)
        train/dog/2 (dog)

      Split  Now  Intended  Proposed
      train    5         5         5
      test     1         1         1

      6 examples, 0 contaminated groups, 0 leaks, 1 label conflict, 0 moves.
      No source was read for 6 examples.

      """
  })
}

test "the examples that a rule missed are named, but not the empty files" with scenarios {
  files = [
    ("train/oslo_1.cat", "a"),
    ("train/rome_1", "b"),
    ("train/zero", ""),
    ("test/oslo-2.cat", "c"),
    ("test/README", "d"),
  ]
  with_files(files, () => {
    run = run_command(`-s {*}_* -l *.{*} train test`)
    expect run.exit_code == 0
    expect run.stdout == """
      No source:
        test/README
        test/oslo-2.cat

      No label:
        train/rome_1
        test/README

      Ignored:
        train/zero (empty)

      Split  Now  Intended  Proposed
      train    2         2         2
      test     2         2         2

      4 examples, 0 contaminated groups, 0 leaks, 0 label conflicts, 0 moves.
      No source was read for 2 examples.

      """
  })
}

test "empty files connect nothing" with scenarios {
  files = [("train/a_1", ""), ("train/a_2", "one"), ("test/a_3", ""), ("test/b_1", "two")]
  with_files(files, () => {
    run = run_command(`--source {*}_* train test`)
    expect run.exit_code == 0
    expect run.stdout.contains("Ignored:\n  train/a_1 (empty)\n  test/a_3 (empty)\n")
  })
}

// Unlike a path in the disk's `denied`, this file can still be listed.
pub fn forbid_reading(path: Path) {
  main_host().edit_disk(disk => with Fs, Disk, FileInfo, FileControl = edit disk {
    file_details.chmod(path, 0) catch e { panic("{e}") }
  })
}
