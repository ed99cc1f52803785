#!/usr/bin/env python3
"""Surveys inputs whose size matters: a long chain, many or large files and a deep tree."""
import json
import os
import re
import subprocess
from collections import Counter
from pathlib import Path


def begin(case):
    train, test = Path(case, "train"), Path(case, "test")
    train.mkdir(parents=True)
    test.mkdir()
    return train, test


def survey(*arguments):
    run = subprocess.run([os.environ["PROGRAM"], "--json", *arguments], stdout=subprocess.PIPE)
    return json.loads(run.stdout)


def check_long_chain():
    """Each source's last window is the next one's first, so one leak reaches them all."""
    train, test = begin("chain")
    (train / "start_0").write_text("0")
    for source in range(20_000):
        (test / f"{source}_first").write_text(str(source))
        (test / f"{source}_last").write_text(str(source + 1))
    [group] = survey("--source", "{*}_*", "--max-leaks", "3", train, test)["contaminated_groups"]
    assert group["leak_count"] == 40_000
    assert [len(leak["chain"]) for leak in group["leaks"]] == [1, 2, 20_001]


def make_many_files():
    """Makes 120,000 files in five splits, and returns the splits' names.

    The first split has 110,000, and the others 2,500 each. Each names its files 0, 1, 2 and so on,
    and its first 1,000 are copies of the same file.
    """
    sizes = {"f0": 110_000, "f1": 2500, "f2": 2500, "f3": 2500, "f4": 2500}
    for split, size in sizes.items():
        os.mkdir(split)
        for number in range(size):
            Path(split, str(number)).write_text("copy" if number < 1000 else f"{split} {number}")
    return [*sizes]


def homes_today(splits):
    return {f"{split}/{name}": split for split in splits for name in os.listdir(split)}


def check_many_moves(splits):
    """Neither report leaves out a leak, a move or a mark."""
    homes = homes_today(splits)
    leaks = sorted(f"{split}/{number}" for split in splits[1:] for number in range(1000))

    arguments = ["--sizes", "1,1,1,1,1", *splits]
    report = survey(*arguments)
    [group] = report["contaminated_groups"]
    assert [leak["path"] for leak in group["leaks"]] == leaks

    run = subprocess.run([os.environ["PROGRAM"], *arguments], stdout=subprocess.PIPE, text=True)
    assert re.findall(r"^  Leak: (.*)", run.stdout, re.MULTILINE) == leaks
    moves = re.findall(r"^  (\S+) -> (.*)", run.stdout, re.MULTILINE)
    landings = [f"{move['to']}/{Path(move['path']).name}" for move in report["moves"]]
    arrivals = Counter(landings)
    for line, move, landing in zip(moves, report["moves"], landings, strict=True):
        is_taken = landing in homes or arrivals[landing] > 1
        assert move.get("caution") == ("name_taken" if is_taken else None)
        assert line == (move["path"], move["to"] + (" (name taken)" if is_taken else ""))
    homes.update((move["path"], move["to"]) for move in report["moves"])
    assert len({homes[member["path"]] for member in group["members"]}) == 1
    assert Counter(homes.values()) == {split: 24_000 for split in splits}


def check_many_missed(splits):
    """Each rule only fits the names of one length."""
    report = survey("--source", "{????}", "--label", "{?????}", "--max-leaks", "0", *splits)
    names = [(split, name) for split in splits for name in sorted(os.listdir(split))]
    for key, digits in [("no_source", 4), ("no_label", 5)]:
        assert report[key] == [f"{split}/{name}" for split, name in names if len(name) != digits]


def check_many_labels(splits):
    """The files get 1,000 labels from the last digits of their names."""
    rules = ["--label", "*{???}", "--source", "{????}?", "--max-leaks", "0"]
    report = survey("--by-label", *rules, "--sizes", "6,1,1,1,1", *splits)
    homes = homes_today(splits)
    homes.update((move["path"], move["to"]) for move in report["moves"])
    for group in report["contaminated_groups"]:
        assert len({homes[member["path"]] for member in group["members"]}) == 1

    labels = {path: path[-3:] if len(Path(path).name) >= 3 else None for path in homes}
    counts = Counter((labels[path], home) for path, home in homes.items())
    assert len(report["labels"]) == 1001 * 5
    for row in report["labels"]:
        assert row["proposed"] == counts[row.get("label"), row["split"]]
    for row in report["labels"][:-5]:
        assert row["least"] - 2 <= row["proposed"] <= row["most"] + 2

    # The names that are too short for a label are all among the copies, which stay together.
    assert sorted(row["proposed"] for row in report["labels"][-5:]) == [0, 0, 0, 0, 500]
    assert all(split["proposed"] == split["intended"] for split in report["splits"])


def check_many_pins(splits):
    """90,000 files are pinned in the first split, and the others share the rest."""
    for options in [[], ["--by-label", "--label", "*{???}"]]:
        rules = ["--pin", "?????", "--sizes", "1,1,1,1,1", "--max-leaks", "0"]
        report = survey(*options, *rules, *splits)
        assert report["pinned"] == 90_000
        assert not any(len(Path(move["path"]).name) == 5 for move in report["moves"])
        assert [split["proposed"] for split in report["splits"]] == [90_000, *[7500] * 4]


def timed(*arguments):
    """Returns the run and its seconds of computing, which other work on the machine hardly changes."""
    start = os.times().children_user
    run = subprocess.run([os.environ["PROGRAM"], *arguments], capture_output=True, timeout=30)
    return run, os.times().children_user - start


def check_pinned_lists():
    """However a list spells 5,000 of 100,000 scans, it adds little time, even if it's refused."""
    train, test = begin("scans")
    paths = [f"ward#1/patient{number // 4:05}_scan#{number % 4}.png" for number in range(100_000)]
    paths[::2] = [path.replace("#", "") for path in paths[::2]]
    for number, path in enumerate(paths):
        file = (test if number % 5 == 0 else train) / path
        file.parent.mkdir(exist_ok=True)
        file.write_text(str(number))

    arguments = ["--json", "--source", "{*}_*", train, test]
    _, plain = timed(*arguments)
    exact_paths = [path.replace("#", r"\#") for path in paths]
    names = [Path(path).name for path in exact_paths]
    for pins, count in [
        (names[::20], 5000),
        (exact_paths[::20], 5000),
        (names[1::20], 5000),
        (exact_paths[1::20], 5000),
        (names[-1:] * 5000, 1),
        (["patient24999_*3.png", *names[::40], *exact_paths[20::40]], 5001),
        ([*names[::20], "mistyped.png"], None),
    ]:
        run, seconds = timed(*(f"--pin={pin}" for pin in pins), *arguments)
        assert seconds < 2 * plain + 2, f"{seconds} s with {pins[:2]}, and {plain} s without"
        if count is None:
            assert run.stderr == b"splitleaks: --pin 'mistyped.png' fits no example\n"
        else:
            assert json.loads(run.stdout)["pinned"] == count


def check_large_files():
    """These are sparse files of 256 MiB, of which one differs in its last byte."""
    train, test = begin("large")
    for path, last in [(train / "a", b"x"), (test / "copy", b"x"), (test / "other", b"y")]:
        with path.open("wb") as file:
            file.seek(1 << 28)
            file.write(last)
    [group] = survey(train, test)["contaminated_groups"]
    assert [leak["path"] for leak in group["leaks"]] == [str(test / "copy")]


def check_deep_tree():
    train, test = begin("deep")
    bottom = test.joinpath(*["d"] * 300)
    bottom.mkdir(parents=True)
    for folder in [train, bottom]:
        (folder / "a").write_text("same")
    assert survey(train, test)["verdict"] == "faulty"


many_files = make_many_files()  # These are slow to make, so four checks share them, and only read.
check_many_moves(many_files)
check_many_missed(many_files)
check_many_labels(many_files)
check_many_pins(many_files)

check_long_chain()
check_pinned_lists()
check_large_files()
check_deep_tree()
