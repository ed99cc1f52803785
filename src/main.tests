// These tests run the real main on a simulated machine.
import file_details
import json
import server/scenarios { main_host, run_command }
import ./samples { Sample }

pub fn with_files(files: [(Str, Str)], scene: fn()) {
  scenarios.run(main, autostart: false, () => {
    for (path, text) in files { scenarios.write_file(path, text) }
    scene()
  })
}

test "a copy across the divide is a leak" with scenarios {
  with_files([("train/a", "one"), ("train/b", "two"), ("test/c", "one")], () => {
    run = run_command("train/ test")
    expect run.exit_code == 1
    expect run.stdout.starts_with("""
      Contaminated group 1: 1 in train, 1 in test
          train/a
          test/c
        Leak: test/c
           -> train/a (identical contents)


      """)
  })
}

test "a chain follows copies and sources through several files" with scenarios {
  with_files(
    [("train/a_1", "one"), ("test/a_2", "two"), ("test/b_1", "two"), ("test/c", "3")],
    () => {
      report = run_command(`--source {*}_* train test`).stdout
      expect report.contains("""
          Leak: test/b_1
             -> test/a_2 (identical contents)
             -> train/a_1 (same source: a)
        """)
      expect report.contains("No source was read for 1 example.")
    },
  )
}

test "each source is read by the first pattern that fits, and 042 isn't 42" with scenarios {
  files = [
    ("train/new_york_1.csv", "1"),
    ("train/new_york_2.csv", "2"),
    ("train/p042-a", "3"),
    ("train/p7-a_1.csv", "4"),
    ("test/new_york_3.csv", "5"),
    ("test/new_1.csv", "6"),
    ("test/p42-b", "7"),
    ("test/p7-b", "8"),
  ]
  with_files(files, () => {
    run = run_command(`-s {**}_#.csv -s p{#}-* -s {*}.jpeg --sizes 5,3 train/ test`)
    expect run.exit_code == 1
    expect run.stdout == """
      Contaminated group 1: 2 in train, 1 in test
          train/new_york_1.csv
          train/new_york_2.csv
          test/new_york_3.csv
        Leak: test/new_york_3.csv
           -> train/new_york_1.csv (same source: new_york)

      Proposed moves:
        test/new_york_3.csv -> train

      Split  Now  Intended  Proposed
      train    4         5         5
      test     4         3         3

      8 examples, 1 contaminated group, 1 leak, 0 label conflicts, 1 move.

      """
  })
}

test "the proposal reunites a group, and follows --sizes" with scenarios {
  files = [("train/a_1", "1"), ("train/a_2", "2"), ("train/b_1", "3"), ("test/a_3", "4")]
  with_files(files, () => {
    expect run_command(`--source {*}_* train test`).stdout.ends_with("""
      Proposed moves:
        train/b_1 -> test
        test/a_3 -> train

      Split  Now  Intended  Proposed
      train    3         3         3
      test     1         1         1

      4 examples, 1 contaminated group, 1 leak, 0 label conflicts, 2 moves.

      """)
    expect run_command(`--source {*}_* --sizes 0.25,0.75 train test`).stdout
      .contains("Proposed moves:\n  train/a_1 -> test\n  train/a_2 -> test\n\n")
  })
}

test "with three splits, each move names the split that was proposed" with scenarios {
  files = [
    ("train/a_1", "1"),
    ("train/b_1", "2"),
    ("train/b_2", "3"),
    ("train/b_3", "4"),
    ("val/c_1", "5"),
    ("test/a_2", "6"),
    ("test/a_3", "7"),
    ("test/a_4", "8"),
    ("test/b_4", "9"),
    ("test/c_2", "0"),
  ]
  with_files(files, () => {
    arguments = `--source {*}_* --sizes 4,2,4 train val test`
    expect run_command(arguments).stdout.contains("""
      Proposed moves:
        train/a_1 -> test
        test/b_4 -> train
        test/c_2 -> val

      """)
    expect json.parse(run_command("--json {arguments}").stdout).at("moves").json()
      == `[{"path":"train/a_1","from":"train","to":"test"},`
        + `{"path":"test/b_4","from":"test","to":"train"},`
        + `{"path":"test/c_2","from":"test","to":"val"}]`
  })
}

type Samples = List<Sample> where it.size <= 12

const split_names: List<Text> = ["train", "val", "test"]

// Moves the files as a user would, by the lines of the text report.
fn carry_out(report: Str) {
  (_, some(rest)) = report.cut_text("Proposed moves:\n") else return
  for line in rest.cut_text("\n\n").0.lines() {
    (path, some(split)) = line.trim().cut_text(" -> ") else panic("a move has an arrow")
    (_, some(name)) = path.cut('/') else panic("a path begins with its split")
    contents = scenarios.read_file(path) else panic("a move names a file")
    scenarios.remove_file(path)
    scenarios.write_file("{split}/{name}", contents)
  }
}

fn sizes_in(json_report: Str, column: Str) -> List<Int?> {
  splits = json.parse(json_report).at("splits")
  List.filled_by(split_names.size, at => splits.item(at).at(column).int())
}

test "the printed moves, once carried out, leave no leak and the promised sizes" (samples: Samples)
    with scenarios {
  with_files([("train/x_", "x"), ("val/y_", "y"), ("test/z_", "z")], () => {
    for at, sample in samples {
      name = if sample.source is some(source) { "{source}_{at}" } else { "{at}" }
      scenarios.write_file("{split_names[sample.split]}/{name}", "{sample.contents}")
    }

    arguments = `--source {*}_* --sizes 1,1,2 train val test`
    promised = sizes_in(run_command("--json {arguments}").stdout, "proposed")
    carry_out(run_command(arguments).stdout)

    again = run_command("--json {arguments}")
    expect again.exit_code == 0 and sizes_in(again.stdout, "now") == promised
  })
}

// Writes as many scans of each patient as are given, with contents of their own. A patient's scans
// are numbered from 1 across all the splits, so ("train/p", 2) and then ("test/p", 1) make
// train/p_1, train/p_2 and test/p_3.
pub fn write_scans(patients: [(Str, Int)], digits: Size = 1) {
  var written = Map<Text, Int>()
  for (stem, count) in patients {
    (_, some(patient)) = stem.cut_last('/') else panic("a patient is in a split")
    edit number = written.get_or_insert(patient, 0)
    for _ in 0..count {
      number += 1
      scenarios.write_file("{stem}_{number.zero_pad(digits)}", "{patient} {number}")
    }
  }
}

test "the search's second plan is kept if it saves moves" with scenarios {
  with_files([], () => {
    write_scans(
      [
        ("val/a", 1),
        ("train/b", 2),
        ("val/b", 7),
        ("test/b", 1),
        ("train/c", 1),
        ("val/c", 2),
        ("train/d", 6),
        ("val/d", 1),
        ("train/e", 11),
        ("test/e", 1),
      ],
      digits: 2,
    )
    run = run_command(`-s {*}_* --max-leaks 0 train val test`)
    expect run.exit_code == 1
    expect run.stdout.ends_with("""
      Proposed moves:
        train/b_01 -> val
        train/b_02 -> val
        train/c_01 -> test
        val/c_02 -> test
        val/c_03 -> test
        val/d_07 -> train
        test/b_10 -> val
        test/e_12 -> train

      Split  Now  Intended  Proposed
      train   20        20        19
      val     11        11        11
      test     2         2         3
      Groups are kept whole, and the largest has 12 examples.

      33 examples, 4 contaminated groups, 12 leaks, 0 label conflicts, 8 moves.

      """)
  })
}

test "the search's first plan is kept if the second is dearer" with scenarios {
  with_files([], () => {
    write_scans(
      [
        ("train/a", 1),
        ("val/a", 2),
        ("test/a", 1),
        ("train/b", 2),
        ("test/b", 2),
        ("val/c", 2),
        ("test/c", 2),
      ],
      digits: 2,
    )
    run = run_command(`-s {*}_* --max-leaks 0 train val test`)
    expect run.exit_code == 1
    expect run.stdout.ends_with("""
      Proposed moves:
        train/a_01 -> val
        val/c_01 -> test
        val/c_02 -> test
        test/a_04 -> val
        test/b_03 -> train
        test/b_04 -> train

      Split  Now  Intended  Proposed
      train    3         3         4
      val      4         4         4
      test     5         5         4
      Groups are kept whole, and the largest has 4 examples.

      12 examples, 3 contaminated groups, 7 leaks, 0 label conflicts, 6 moves.

      """)
  })
}

test "the report says when one group swallows a split" with scenarios {
  with_files([("train/a", "one"), ("test/b", "one")], () => {
    expect run_command("train test").stdout.contains("""
      The proposal leaves test with no examples.
      Groups are kept whole, and the largest has 2 examples.
      """)
  })
}

test "--max-leaks shortens both reports, but not their counts" with scenarios {
  with_files([("train/a", "one"), ("test/b", "one"), ("test/c", "one")], () => {
    text = run_command("--max-leaks 1 train test").stdout
    expect text.count("Leak:") == 1
      and text.contains("1 leak not shown")
      and text.contains("2 leaks")

    report = json.parse(run_command("--json --max-leaks 1 train test").stdout)
    group = report.at("contaminated_groups").item(0)
    expect group.at("leak_count").int() == 2
    expect group.at("leaks").json()
      == `[{"path":"test/b","chain":[{"path":"train/a","reason":"same_contents"}]}]`
  })
}

test "JSON has a chain of several steps, a conflict, and the moves for fractional sizes"
    with scenarios {
  files = [
    ("train/cat/c_1", "1"),
    ("train/dog/c_2", "2"),
    ("val/cat/b_1", "3"),
    ("test/cat/a_1", "4"),
    ("test/dog/a_2", "3"),
    ("test/dog/d_1", "5"),
  ]
  with_files(files, () => {
    run = run_command(`-s {*}_* --sizes 1,1.5,0.5 --max-leaks 1 --json train val test`)
    expect run.exit_code == 1
    expect run.stdout
      == `{"verdict":"faulty","splits":[{"name":"train","now":2,"intended":2,"proposed":2},`
        + `{"name":"val","now":1,"intended":3,"proposed":3},{"name":"test","now":3,"intended":1,`
        + `"proposed":1}],"largest_group":3,"without_source":0,`
        + `"contaminated_groups":[{"members":[{"path":"val/cat/b_1","split":"val"},`
        + `{"path":"test/cat/a_1","split":"test"},{"path":"test/dog/a_2","split":"test"}],`
        + `"leak_count":2,"leaks":[{"path":"test/cat/a_1","chain":[{"path":"test/dog/a_2",`
        + `"reason":"same_source","source":"a"},{"path":"val/cat/b_1",`
        + `"reason":"same_contents"}]}]}],"label_conflicts":[[{"path":"val/cat/b_1",`
        + `"label":"cat"},{"path":"test/dog/a_2","label":"dog"}]],`
        + `"moves":[{"path":"test/cat/a_1","from":"test","to":"val"},{"path":"test/dog/a_2",`
        + `"from":"test","to":"val"}],"ignored":[],"unread":[],"no_source":[],"no_label":[]}`
        + "\n"
  })
}

test "labels conflict even inside one split, and a rule says where they are" with scenarios {
  with_files([("train/cat/a.x", "one"), ("train/dog/b.x", "one"), ("test/c.y", "two")], () => {
    run = run_command("train test")
    expect run.exit_code == 1
    expect run.stdout.starts_with("""
      Identical examples with conflicting labels:
        train/cat/a.x (cat)
        train/dog/b.x (dog)
      """)
    expect run_command(`--label *.{*} train test`).exit_code == 0
  })
}

test "a conflict leaves out a copy that has no label, and copies whose labels agree"
    with scenarios {
  files = [
    ("train/cat/1", "a"),
    ("train/dog/2", "a"),
    ("train/3", "a"),
    ("train/cat/4", "b"),
    ("train/cat/5", "b"),
    ("test/cat/6", "c"),
  ]
  with_files(files, () => {
    run = run_command(`train test`)
    expect run.exit_code == 1
    expect run.stdout == """
      Identical examples with conflicting labels:
        train/cat/1 (cat)
        train/dog/2 (dog)

      Split  Now  Intended  Proposed
      train    5         5         5
      test     1         1         1

      6 examples, 0 contaminated groups, 0 leaks, 1 label conflict, 0 moves.
      No source was read for 6 examples.

      """
  })
}

test "the examples that a rule missed are named, but not the empty files" with scenarios {
  files = [
    ("train/oslo_1.cat", "a"),
    ("train/rome_1", "b"),
    ("train/zero", ""),
    ("test/oslo-2.cat", "c"),
    ("test/README", "d"),
  ]
  with_files(files, () => {
    run = run_command(`-s {*}_* -l *.{*} train test`)
    expect run.exit_code == 0
    expect run.stdout == """
      No source:
        test/README
        test/oslo-2.cat

      No label:
        train/rome_1
        test/README

      Ignored:
        train/zero (empty)

      Split  Now  Intended  Proposed
      train    2         2         2
      test     2         2         2

      4 examples, 0 contaminated groups, 0 leaks, 0 label conflicts, 0 moves.
      No source was read for 2 examples.

      """
  })
}

test "empty files connect nothing" with scenarios {
  files = [("train/a_1", ""), ("train/a_2", "one"), ("test/a_3", ""), ("test/b_1", "two")]
  with_files(files, () => {
    run = run_command(`--source {*}_* train test`)
    expect run.exit_code == 0
    expect run.stdout.contains("Ignored:\n  train/a_1 (empty)\n  test/a_3 (empty)\n")
  })
}

// Unlike a path in the disk's `denied`, this file can still be listed.
pub fn forbid_reading(path: Path) {
  main_host().edit_disk(disk => with Fs, Disk, FileInfo, FileControl = edit disk {
    file_details.chmod(path, 0) catch e { panic("{e}") }
  })
}
