// What the reports and the exit code say when something can't be read.
import json
import server/scenarios { main_host, run_command }
import ../main { forbid_reading, with_files }

test "a survey that couldn't read a file doesn't pass as clean" with scenarios {
  with_files([("train/a", "one"), ("test/b", "one")], () => {
    main_host().edit_disk(disk => { disk.denied = ["test/b"] })
    run = run_command("train test")
    expect run.exit_code == 3
    expect run.stdout.contains("Not read:\n  test/b (access is denied)\n")
    expect run.stdout.ends_with("1 path couldn't be read, so there may be more leaks.\n")
  })
}

test "a leak or a conflict doesn't hide that something was unread" with scenarios {
  copy_path = each("test/cat/b", "train/dog/b")
  with_files([("train/cat/a", "one"), (copy_path, "one"), ("test/c", "two")], () => {
    expect run_command("train test").exit_code == 1

    main_host().edit_disk(disk => { disk.denied = ["test/c"] })
    run = run_command("train test")
    expect run.exit_code == 3 and run.stdout.contains(copy_path)
    expect run.stdout.ends_with("1 path couldn't be read, so there may be more leaks.\n")

    json_run = run_command("--json train test")
    expect json_run.exit_code == 3 and json_run.stdout.starts_with(`{"verdict":"incomplete",`)
  })
}

test "both reports keep what was ignored apart from what wasn't listed or compared" with scenarios {
  files = [("train/a", "one"), ("train/empty", ""), ("train/secret/b", "2"), ("test/c", "one")]
  with_files(files, () => {
    main_host().edit_disk(disk => { disk.denied = ["train/secret"] })
    forbid_reading("test/c")
    expect run_command("train test").stdout.starts_with("""
      Ignored:
        train/empty (empty)

      Not read:
        train/secret (access is denied)
        test/c (access is denied)

      """)

    report = json.parse(run_command("--json train test").stdout)
    expect report.at("ignored").json() == `[{"path":"train/empty","why":"empty"}]`
    expect report.at("unread").json()
      == `[{"path":"train/secret","why":"access is denied"},`
        + `{"path":"test/c","why":"access is denied"}]`
  })
}

test "a file that can't be read still connects by its source" with scenarios {
  with_files([("train/a_1", "one"), ("test/a_2", "two")], () => {
    forbid_reading("test/a_2")
    run = run_command(`--source {*}_* train test`)
    expect run.exit_code == 3
    expect run.stdout.contains("  Leak: test/a_2\n     -> train/a_1 (same source: a)\n")
  })
}
