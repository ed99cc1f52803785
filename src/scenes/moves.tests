// The proposed moves and the sizes that they lead to, without labels or pins.
import json
import server/scenarios { run_command }
import ../main { with_files, write_scans }
import ../samples { Sample }

test "the proposal reunites a group, and follows --sizes" with scenarios {
  files = [("train/a_1", "1"), ("train/a_2", "2"), ("train/b_1", "3"), ("test/a_3", "4")]
  with_files(files, () => {
    expect run_command(`--source {*}_* train test`).stdout.ends_with("""
      Proposed moves:
        train/b_1 -> test
        test/a_3 -> train

      Split  Now  Intended  Proposed
      train    3         3         3
      test     1         1         1

      4 examples, 1 contaminated group, 1 leak, 0 label conflicts, 2 moves.

      """)
    expect run_command(`--source {*}_* --sizes 0.25,0.75 train test`).stdout
      .contains("Proposed moves:\n  train/a_1 -> test\n  train/a_2 -> test\n\n")
  })
}

test "with three splits, each move names the split that was proposed" with scenarios {
  files = [
    ("train/a_1", "1"),
    ("train/b_1", "2"),
    ("train/b_2", "3"),
    ("train/b_3", "4"),
    ("val/c_1", "5"),
    ("test/a_2", "6"),
    ("test/a_3", "7"),
    ("test/a_4", "8"),
    ("test/b_4", "9"),
    ("test/c_2", "0"),
  ]
  with_files(files, () => {
    arguments = `--source {*}_* --sizes 4,2,4 train val test`
    expect run_command(arguments).stdout.contains("""
      Proposed moves:
        train/a_1 -> test
        test/b_4 -> train
        test/c_2 -> val

      """)
    expect json.parse(run_command("--json {arguments}").stdout).at("moves").json()
      == `[{"path":"train/a_1","from":"train","to":"test"},`
        + `{"path":"test/b_4","from":"test","to":"train"},`
        + `{"path":"test/c_2","from":"test","to":"val"}]`
  })
}

type Samples = List<Sample> where it.size <= 12

const split_names: List<Text> = ["train", "val", "test"]

// Moves the files as a user would, by the lines of the text report.
fn carry_out(report: Str) {
  (_, some(rest)) = report.cut_text("Proposed moves:\n") else return
  for line in rest.cut_text("\n\n").0.lines() {
    (path, some(split)) = line.trim().cut_text(" -> ") else panic("a move has an arrow")
    (_, some(name)) = path.cut('/') else panic("a path begins with its split")
    contents = scenarios.read_file(path) else panic("a move names a file")
    scenarios.remove_file(path)
    scenarios.write_file("{split}/{name}", contents)
  }
}

fn sizes_in(json_report: Str, column: Str) -> List<Int?> {
  splits = json.parse(json_report).at("splits")
  List.filled_by(split_names.size, at => splits.item(at).at(column).int())
}

test "the printed moves, once carried out, leave no leak and the promised sizes" (samples: Samples)
    with scenarios {
  with_files([("train/x_", "x"), ("val/y_", "y"), ("test/z_", "z")], () => {
    for at, sample in samples {
      name = if sample.source is some(source) { "{source}_{at}" } else { "{at}" }
      scenarios.write_file("{split_names[sample.split]}/{name}", "{sample.contents}")
    }

    arguments = `--source {*}_* --sizes 1,1,2 train val test`
    promised = sizes_in(run_command("--json {arguments}").stdout, "proposed")
    carry_out(run_command(arguments).stdout)

    again = run_command("--json {arguments}")
    expect again.exit_code == 0 and sizes_in(again.stdout, "now") == promised
  })
}

test "the search's second plan is kept if it saves moves" with scenarios {
  with_files([], () => {
    write_scans(
      [
        ("val/a", 1),
        ("train/b", 2),
        ("val/b", 7),
        ("test/b", 1),
        ("train/c", 1),
        ("val/c", 2),
        ("train/d", 6),
        ("val/d", 1),
        ("train/e", 11),
        ("test/e", 1),
      ],
      digits: 2,
    )
    run = run_command(`-s {*}_* --max-leaks 0 train val test`)
    expect run.exit_code == 1
    expect run.stdout.ends_with("""
      Proposed moves:
        train/b_01 -> val
        train/b_02 -> val
        train/c_01 -> test
        val/c_02 -> test
        val/c_03 -> test
        val/d_07 -> train
        test/b_10 -> val
        test/e_12 -> train

      Split  Now  Intended  Proposed
      train   20        20        19
      val     11        11        11
      test     2         2         3
      Groups are kept whole, and the largest has 12 examples.

      33 examples, 4 contaminated groups, 12 leaks, 0 label conflicts, 8 moves.

      """)
  })
}

test "the search's first plan is kept if the second is dearer" with scenarios {
  with_files([], () => {
    write_scans(
      [
        ("train/a", 1),
        ("val/a", 2),
        ("test/a", 1),
        ("train/b", 2),
        ("test/b", 2),
        ("val/c", 2),
        ("test/c", 2),
      ],
      digits: 2,
    )
    run = run_command(`-s {*}_* --max-leaks 0 train val test`)
    expect run.exit_code == 1
    expect run.stdout.ends_with("""
      Proposed moves:
        train/a_01 -> val
        val/c_01 -> test
        val/c_02 -> test
        test/a_04 -> val
        test/b_03 -> train
        test/b_04 -> train

      Split  Now  Intended  Proposed
      train    3         3         4
      val      4         4         4
      test     5         5         4
      Groups are kept whole, and the largest has 4 examples.

      12 examples, 3 contaminated groups, 7 leaks, 0 label conflicts, 6 moves.

      """)
  })
}

test "the report says when one group swallows a split" with scenarios {
  with_files([("train/a", "one"), ("test/b", "one")], () => {
    expect run_command("train test").stdout.contains("""
      The proposal leaves test with no examples.
      Groups are kept whole, and the largest has 2 examples.
      """)
  })
}
