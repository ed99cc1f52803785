#!/usr/bin/env python3
"""Surveys random folders on the real disk, and checks each JSON report against a slow reference."""
import json
import os
import random
import subprocess
from pathlib import Path

SPLITS = ["train", "val", "test"]


def make_files(rng):
    paths = []
    for number in range(rng.randrange(30)):
        folder = Path(rng.choice(SPLITS), rng.choice(["", "up", "down"]))
        folder.mkdir(exist_ok=True)
        path = folder / rng.choice([f"s{rng.randrange(10)}_{number}", f"{number}"])
        kind = rng.randrange(10)
        if kind == 0 and paths:
            os.link(os.path.realpath(rng.choice(paths)), path)
        elif kind == 1 and paths:
            path.symlink_to(os.path.relpath(rng.choice(paths), folder))
        elif kind == 2:
            path.touch()
        else:
            path.write_text("x" * rng.choice([0, 5000]) + str(rng.randrange(20)))
        paths.append(str(path))
    return paths


def split_of(path):
    return SPLITS.index(Path(path).parts[0])


def label_of(path):
    parts = Path(path).parts
    return parts[1] if len(parts) > 2 else None


def source_of(path):
    source, underscore, _ = Path(path).name.partition("_")
    return source if underscore else None


def reasons(a, b):
    return {
        "same_file": os.path.samefile(a, b),
        "same_contents": Path(a).read_bytes() == Path(b).read_bytes(),
        "same_source": source_of(a) is not None and source_of(a) == source_of(b),
    }


def find_groups(examples):
    groups, left = [], list(examples)
    while left:
        group = [left.pop()]
        for member in group:
            group += [other for other in left if any(reasons(member, other).values())]
            left = [other for other in left if other not in group]
        groups.append(sorted(group))
    return sorted(groups)


def check_leaks(report, groups):
    reported = []
    for group in report["contaminated_groups"]:
        members = sorted(member["path"] for member in group["members"])
        reported.append(members)
        origin = min(map(split_of, members))
        leaked = [member for member in members if split_of(member) != origin]
        assert sorted(leak["path"] for leak in group["leaks"]) == leaked
        for leak in group["leaks"]:
            at = leak["path"]
            for link in leak["chain"]:
                assert reasons(at, link["path"])[link["reason"]]
                at = link["path"]
            assert split_of(at) == origin
    assert sorted(reported) == [group for group in groups if len(set(map(split_of, group))) > 1]


def check_conflicts(report, examples):
    labeled = [path for path in examples if label_of(path)]
    twins = {frozenset(b for b in labeled if reasons(a, b)["same_contents"]) for a in labeled}
    reported = {frozenset(each["path"] for each in paths) for paths in report["label_conflicts"]}
    assert reported == {paths for paths in twins if len(set(map(label_of, paths))) > 1}


def check_proposal(report, groups):
    homes = {path: SPLITS[split_of(path)] for group in groups for path in group}
    for move in report["moves"]:
        assert homes[move["path"]] == move["from"] != move["to"]
        homes[move["path"]] = move["to"]
    assert all(len({homes[path] for path in group}) == 1 for group in groups)
    for split in report["splits"]:
        assert split["proposed"] == list(homes.values()).count(split["name"])
        assert abs(split["proposed"] - split["intended"]) < max(map(len, groups), default=1)


def check_case(seed):
    rng = random.Random(seed)
    for split in SPLITS:
        os.mkdir(split)
    examples = [path for path in make_files(rng) if os.path.getsize(path) > 0]
    sizes = rng.choice([[], ["--sizes", "70,15,15"]])
    command = [os.environ["PROGRAM"], "--json", "--source", "{*}_*", *sizes, *SPLITS]
    run = subprocess.run(command, capture_output=True)
    if examples and not any(map(source_of, examples)):
        assert (run.returncode, run.stderr) == (2, b"splitleaks: --source fits no example's name\n")
        return

    report = json.loads(run.stdout)
    groups = find_groups(examples)
    check_leaks(report, groups)
    check_conflicts(report, examples)
    check_proposal(report, groups)
    is_faulty = report["contaminated_groups"] or report["label_conflicts"]
    assert (run.returncode, report["verdict"]) == ((1, "faulty") if is_faulty else (0, "clean"))


for seed in range(200):
    os.mkdir(str(seed))
    os.chdir(str(seed))
    try:
        check_case(seed)
    except AssertionError as error:
        raise AssertionError(f"with seed {seed}") from error
    os.chdir("..")
