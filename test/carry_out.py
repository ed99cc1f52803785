#!/usr/bin/env python3
"""Makes the unmarked moves with the real mkdir and mv, in trees whose names often clash."""
import json
import os
import random
import subprocess
from collections import Counter
from pathlib import Path

SPLITS = ["train", "val", "test"]
NAMES = ["a", "ab", "b", os.fsdecode(b"\xff")]


def walk(folder, above=()):
    """Every name of a file below the folder, as a data loader would find them."""
    if folder.resolve() not in above:
        for path in folder.iterdir():
            if path.is_dir():
                yield from walk(path, (*above, folder.resolve()))
            elif path.is_file():
                yield path


def make_tree(rng):
    folders, files = [Path(top) for top in [*SPLITS, "pool"]], []
    for folder in folders:
        folder.mkdir()
    if rng.randrange(4) == 0:
        os.rename("train", "elsewhere")
        os.symlink("elsewhere", "train")

    kinds = {"file": 30, "folder": 12, "empty": 2, "pipe": 1, "hard": 3, "soft": 3, "linked": 3}
    kinds["broken"] = rng.choice([0, 0, 0, 3])
    for kind in rng.choices([*kinds], [*kinds.values()], k=rng.randrange(10, 50)):
        path = rng.choice(folders) / rng.choice(NAMES)
        if os.path.lexists(path):
            continue
        if kind == "folder":
            path.mkdir()
            folders.append(path)
        elif kind == "linked":
            path.symlink_to(rng.choice(folders).absolute())
        elif kind == "broken":
            path.symlink_to(rng.choice(["gone", path.name]))
        elif kind == "pipe":
            os.mkfifo(path)
        elif kind == "hard" and files:
            os.link(rng.choice(files).resolve(), path)
        elif kind == "soft" and files:
            path.symlink_to(rng.choice(files).absolute())
            files.append(path)
        else:
            path.write_text("" if kind == "empty" else str(rng.randrange(30)))
            files.append(path)


def path_of(move):
    """JSON writes a byte that isn't UTF-8 as a character of its own."""
    return Path(move["path"].replace("\U0010feff", os.fsdecode(b"\xff")))


def landing_of(move):
    return Path(move["to"], path_of(move).relative_to(move["from"]))


def folders_below_split(path):
    return [*path.parents][:-2]


def is_through_link(path):
    return any(map(os.path.islink, [path, *folders_below_split(path)]))


def reason_to_mark(move, moves, examples):
    """The first of README.md's reasons that applies, as a mark and a cause."""
    landing = landing_of(move)
    others = [landing_of(other) for other in moves if other is not move]
    needed = folders_below_split(landing)
    names = [path for path in examples if path.samefile(path_of(move))]
    reasons = {
        ("name_taken", "there"): os.path.lexists(landing),
        ("name_taken", "no folder"): any(os.path.lexists(f) and not f.is_dir() for f in needed),
        ("name_taken", "same landing"): landing in others,
        ("name_taken", "lands on a folder"): any(landing in other.parents for other in others),
        ("name_taken", "needs a landing"): any(other in needed for other in others),
        ("symbolic_link", "itself"): is_through_link(path_of(move)),
        ("symbolic_link", "same file"): any(map(is_through_link, names)),
        ("symbolic_link", "landing"): is_through_link(landing),
    }
    return next((reason for reason, applies in reasons.items() if applies), (None, "unmarked"))


def group_of(path, examples):
    """No source is read here, so a group is the examples that have the same contents."""
    return {other for other in examples if other.read_bytes() == path.read_bytes()}


def reasons_to_mark(moves, examples):
    """A move that has no reason of its own is marked if another of its group has one."""
    own = {path_of(move): reason_to_mark(move, moves, examples) for move in moves}
    marked = {path for path, (mark, _) in own.items() if mark}
    rest = {other for path in marked for other in group_of(path, examples)} - marked
    return [("rest_of_group", "group") if path in rest else own[path] for path in own]


def entries():
    """Everything on the disk, without following links."""
    stats = {path: path.lstat() for path in Path().rglob("*")}
    return {path: (stat.st_ino, stat.st_ctime_ns) for path, stat in stats.items()}


def inodes():
    return Counter(inode for inode, _ in entries().values())


def survey(*arguments):
    before = entries()
    run = subprocess.run([os.environ["PROGRAM"], "--json", *arguments], stdout=subprocess.PIPE)
    assert entries() == before, "the survey changed something"
    return json.loads(run.stdout)


def check_harmless(moves, examples, rng):
    contents, before = {path: path.read_bytes() for path in examples}, inodes()
    unmarked = [move for move in moves if "caution" not in move]
    for move in rng.sample(unmarked, len(unmarked)):
        subprocess.run(["mkdir", "-p", landing_of(move).parent], check=True)
        subprocess.run(["mv", path_of(move), landing_of(move)], check=True)

    assert not before - inodes(), "a move overwrote something"
    landings = {path_of(move): landing_of(move) for move in unmarked}
    for path, expected in contents.items():
        assert landings.get(path, path).read_bytes() == expected

    homes = {}
    for path in examples:
        home = landings.get(path, path).parts[0]
        together = (contents[path], path.parts[0])
        assert homes.setdefault(together, home) == home, "the moves made a new leak"


def check_drawn_tree(rng):
    """Returns the reasons that came up."""
    make_tree(rng)
    report = survey("--sizes", ",".join(str(rng.choice([1, 2, 9])) for _ in SPLITS), *SPLITS)
    moves = report["moves"]
    unread = [path_of(each) for each in report["unread"]]
    listed = [path for split in SPLITS for path in walk(Path(split))]
    examples = [path for path in listed if path.stat().st_size and not {*path.parents} & {*unread}]

    reasons = reasons_to_mark(moves, examples)
    if not unread:
        check_harmless(moves, examples, rng)
    assert [move.get("caution") for move in moves] == [mark for mark, _ in reasons]
    return reasons


def check_numbered_splits():
    """Each split numbers its cats and its dogs from 0."""
    for split, count in [("train", 900), ("test", 100)]:
        for label in ["cat", "dog"]:
            Path(split, label).mkdir(parents=True)
            for number in range(count):
                Path(split, label, f"{number}.png").write_text(f"{split} {label} {number}")

    moves = survey("--sizes", "80,20", "train", "test")["moves"]
    check_harmless(moves, [*Path().rglob("*.png")], random.Random(0))
    assert Counter(move.get("caution") for move in moves) == {"name_taken": 21, None: 179}


def enter(case):
    (top / case).mkdir()
    os.chdir(top / case)


top, seen = Path.cwd(), set()
for seed in range(600):
    enter(str(seed))
    try:
        seen.update(check_drawn_tree(random.Random(seed)))
    except Exception as error:
        raise AssertionError(f"with seed {seed}") from error
assert len(seen) == 10, f"some reason never came up, apart from {seen}"

enter("numbered")
check_numbered_splits()
