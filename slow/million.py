#!/usr/bin/env python3
"""Checks that on a million files in 1,000 labels, --by-label takes at most twice as long.

It takes several minutes. Run it as: PROGRAM=out/splitleaks slow/million.py
"""
import os
import random
import subprocess
import tempfile
import time

SPLITS = ["train", "val", "test"]
FILES, LABELS = 1_000_000, 1000


def any_split(rng):
    return rng.choices(SPLITS, [8, 1, 1])[0]


def singles_apart(rng):
    """Each label is all in one split, so only the run with the option has moves to look up."""
    for source in range(FILES):
        label = source % LABELS
        yield "train" if label < 800 else SPLITS[1 + label % 2], label, source


def videos(rng):
    for number in range(FILES):
        yield any_split(rng), number // 20 % LABELS, number // 20


def mixed_pairs(rng):
    for number in range(FILES):
        yield any_split(rng), rng.randrange(LABELS), number // 2


def mixed_groups(rng):
    for _ in range(FILES):
        yield any_split(rng), rng.randrange(LABELS), rng.randrange(FILES // 10)


def make_files(top, examples):
    """No two files have the same size, so none is read, and the plain run is at its quickest."""
    for split in SPLITS:
        for label in range(LABELS):
            os.makedirs(f"{top}/{split}/{label}")
    for number, (split, label, source) in enumerate(examples):
        with open(f"{top}/{split}/{label}/{source}_{number}", "wb") as file:
            file.truncate(number + 1)


def seconds(top, *options):
    program = os.path.abspath(os.environ["PROGRAM"])
    command = [program, "--source", "{*}_*", "--sizes", "8,1,1", *options, *SPLITS]
    start = time.monotonic()
    assert subprocess.run(command, cwd=top, stdout=subprocess.DEVNULL).returncode in (0, 1)
    return time.monotonic() - start


for case in [singles_apart, videos, mixed_pairs, mixed_groups]:
    with tempfile.TemporaryDirectory() as top:
        make_files(top, case(random.Random(0)))
        runs = [(seconds(top), seconds(top, "--by-label")) for _ in range(2)]
    plain, by_label = map(min, zip(*runs))
    print(f"{case.__name__}: {plain:.1f} s, and {by_label:.1f} s by label", flush=True)
    assert by_label <= 2 * plain
