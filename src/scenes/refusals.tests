// The runs that exit with 2 and print no report.
import file_details
import server/scenarios { CommandResult, main_host, run_command }
import ../main { forbid_reading, with_files }

fn refusal(message: Str) -> CommandResult {
  CommandResult { exit_code: 2, stderr: "splitleaks: {message}\n" }
}

test "the splits have to be separate folders" with scenarios {
  with_files([("train/sub/a", "one")], () => {
    expect run_command("train").exit_code == 2
    expect run_command("train gone") == refusal("gone: no such file or folder")
    expect run_command("train train/sub") == refusal("the splits train and train/sub overlap")
    expect run_command("train/sub train") == refusal("the splits train and train/sub overlap")
    expect run_command("train train") == refusal("the splits train and train overlap")
  })
}

test "a split inside another is refused, even if both have examples" with scenarios {
  with_files([("data/a", "1"), ("data/test/b", "2")], () => {
    expect run_command("data data/test") == refusal("the splits data and data/test overlap")
  })
}

test "a mistyped rule is refused" with scenarios {
  with_files([("train/a_1", "one"), ("test/a_2", "two")], () => {
    expect run_command(`--source {*}-* train test`) == refusal("--source fits no example's name")
    expect run_command(`--label {*}-* train test`) == refusal("--label fits no example's name")
    expect run_command(`--source *_* train test`) == refusal(
      `the pattern '*_*' needs one pair of braces around the part to read, as in '{*}_*'`
    )
  })
}

test "--by-label is refused if no example has a label" with scenarios {
  with_files([("train/1", "a"), ("train/cat/2", ""), ("test/3", "b"), ("bare/4", "")], () => {
    for arguments in ["train test", `--label *.{*} train test`, "train/cat bare"] {
      expect run_command("--by-label {arguments}")
        == refusal("--by-label needs labels, but no example has one")
    }

    expect run_command(`--by-label --label {#} train test`).exit_code == 0
  })
}

test "sizes that don't suit the folders are refused" with scenarios {
  with_files([("train/a", "one"), ("test/b", "two")], () => {
    for sizes in ["1", "1,2,3", "1,0", "1,-1", "1,x", "1,", "1,99999999999999999999"] {
      run = run_command("--sizes {sizes} train test")
      expect run.exit_code == 2 and run.stderr.contains("--sizes needs a positive number")
    }

    expect run_command("--sizes 9000000000000,9000000000000 train test").exit_code == 0
  })
}

test "each pin has to fit an example" with scenarios {
  with_files(
    [("train/a_1", "1"), ("test/b_1", ""), ("test/c_1", "2"), ("x/a", ""), ("y/a", "")],
    () => {
      expect run_command(`--pin a_* --pin b_* train test`) == refusal("--pin 'b_*' fits no example")
      expect run_command(`--pin train/* train test`) == refusal("--pin 'train/*' fits no example")
      expect run_command(`--pin * x y`) == refusal("--pin '*' fits no example")
    },
  )
}

test "an exact path is below the split, and is refused if it names the split too" with scenarios {
  with_files([("train/cat/1", "1"), ("train/cat/2", "2"), ("test/cat/3", "3")], () => {
    expect run_command(`--pin cat/1 --pin 2 --pin test/cat/3 train test`)
      == refusal("--pin 'test/cat/3' fits no example")
  })
}

test "a malformed pin is refused" with scenarios {
  with_files([("train/a_1", "1"), ("test/b_2", "2")], () => {
    expect run_command(`--pin {*}_1 train test`)
      == refusal(`--pin '{*}_1' can't have a brace, unless a backslash escapes it`)
    expect run_command(`--pin 'a\' train test`)
      == refusal(`--pin 'a\' ends with a backslash that escapes nothing`)
    expect run_command(`--pin '' train test`) == refusal("--pin '' is empty")
  })
}

test "pins that would divide a group are refused, however many steps join them" with scenarios {
  files = [
    ("train/a_1.checked", "1"),
    ("train/cat/a_2", "2"),
    ("train/c_1.checked", "3"),
    ("test/b_1", "2"),
    ("test/b_2.checked", "4"),
    ("test/c_\n.checked", "5"),
  ]
  with_files(files, () => {
    for options in ["", "--json", "--by-label"] {
      expect run_command(`-s {*}_* --pin *.checked train test ` + options) == CommandResult {
        exit_code: 2,
        stderr: "splitleaks: --pin holds train/a_1.checked and test/b_2.checked"
          + " in different splits, but they're connected\n"
          + `splitleaks: --pin holds train/c_1.checked and test/c_\x0a.checked`
          + " in different splits, but they're connected\n"
          + "splitleaks: no proposal can divide a group. Run without --pin to see the leaks\n",
      }
    }
  })
}

fn make_broken_link(path: Path) {
  main_host().edit_disk(disk => with Fs, Disk, FileInfo, FileControl = edit disk {
    file_details.make_symlink("/unmounted/c", path) catch e { panic("{e}") }
  })
}

test "a pin that only fits a broken link is refused, and the link is named" with scenarios {
  with_files([("train/a", "1"), ("test/b", "2")], () => {
    make_broken_link("test/c.checked")
    expect run_command(`--pin *.checked train test`) == CommandResult {
      exit_code: 2,
      stderr: "splitleaks: --pin '*.checked' fits no example\n"
        + "splitleaks: not read: test/c.checked (a link that leads to nothing)\n",
    }
  })
}

test "every refusal after the listing adds what the report has as unread by then" with scenarios {
  // Only pins that clash are refused after the files have been compared.
  (options, is_compared) = each(
    (`--source {*}-*`, false),
    (`--label {*}-*`, false),
    ("--by-label", false),
    ("--pin a_1 --pin gone", false),
    (`--source {*}_* --pin a_*`, true),
  )

  arguments = "{options} {each("", "--json")} train test"
  with_files([("train/a_1", "1"), ("test/a_2", "22"), ("test/b", "3")], () => {
    var expected = run_command(arguments)
    expect expected.exit_code == 2 and expected.stdout.is_empty()

    if each(false, true) { make_broken_link("train/broken") }
    if each(false, true) {
      scenarios.write_file("test/secret/c", "4")
      main_host().edit_disk(disk => { disk.denied = ["test/secret"] })
    }

    if is_compared and each(false, true) { forbid_reading("test/b") }

    if run_command("train test").stdout.cut_text("Not read:\n") is (_, some(rest)) {
      for line in rest.cut_text("\n\n").0.lines() {
        expected.stderr += "splitleaks: not read: {line.trim()}\n"
      }
    }

    expect run_command(arguments) == expected
  })
}
