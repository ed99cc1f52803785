#!/usr/bin/env python3
"""Surveys random folders on the real disk, and checks both reports against a slow reference."""
import json
import os
import random
import re
import subprocess
from collections import Counter
from fractions import Fraction
from math import ceil, floor
from pathlib import Path

SPLITS = ["train", "val", "test"]
EXIT_CODES = {"clean": 0, "faulty": 1, "incomplete": 3}

# Patterns for --pin, each with a regular expression for the whole paths that it should fit.
PINS = {
    "s1_*": r".*/s1_\d+",
    "*3": r".*3",
    "?": r".*/\d",
    "0": r".*/0",
    "up/#": r"\w+/up/\d+",
    "down/**": r"\w+/down/.*",
    "**/*_2": r".*_2",
}


def make_files(rng):
    paths = []
    for number in range(rng.randrange(30)):
        folder = Path(rng.choice(SPLITS), rng.choice(["", "up", "down"]))
        folder.mkdir(exist_ok=True)
        path = folder / rng.choice([f"s{rng.randrange(10)}_{number}", f"{number}"])
        kind = rng.randrange(10)
        if kind == 0 and paths:
            os.link(os.path.realpath(rng.choice(paths)), path)
        elif kind == 1 and paths:
            path.symlink_to(os.path.relpath(rng.choice(paths), folder))
        elif kind == 2:
            path.touch()
        else:
            path.write_text("x" * rng.choice([0, 5000]) + str(rng.randrange(20)))
        paths.append(str(path))
    return paths


def make_broken_links(rng):
    paths = [f"{split}/broken" for split in SPLITS if rng.randrange(10) == 0]
    for path in paths:
        os.symlink("gone", path)
    return paths


def snapshot():
    stats = {path: path.lstat() for path in Path().rglob("*")}
    return {path: (stat.st_ino, stat.st_ctime_ns) for path, stat in stats.items()}


def split_of(path):
    return SPLITS.index(Path(path).parts[0])


def label_of(path):
    parts = Path(path).parts
    return parts[1] if len(parts) > 2 else None


def source_of(path):
    source, underscore, _ = Path(path).name.partition("_")
    return source if underscore else None


def reasons(a, b):
    return {
        "same_file": os.path.samefile(a, b),
        "same_contents": Path(a).read_bytes() == Path(b).read_bytes(),
        "same_source": source_of(a) is not None and source_of(a) == source_of(b),
    }


def find_groups(examples):
    groups, left = [], list(examples)
    while left:
        group = [left.pop()]
        for member in group:
            group += [other for other in left if any(reasons(member, other).values())]
            left = [other for other in left if other not in group]
        groups.append(sorted(group))
    return sorted(groups)


def distances_to(origin, members):
    distances = {member: 0 for member in members if split_of(member) == origin}
    reached = list(distances)
    for member in reached:
        for other in members:
            if other not in distances and any(reasons(member, other).values()):
                distances[other] = distances[member] + 1
                reached.append(other)
    return distances


def run(command):
    return subprocess.run(command, capture_output=True, text=True)


def survey(command):
    """Returns the JSON report, having checked that the exit code is its verdict's."""
    finished = run([*command, "--json"])
    report = json.loads(finished.stdout)
    assert finished.returncode == EXIT_CODES[report["verdict"]]
    return report


def check_leaks(report, groups):
    reported = []
    for group in report["contaminated_groups"]:
        members = sorted(member["path"] for member in group["members"])
        reported.append(members)
        origin = min(map(split_of, members))
        leaked = [member for member in members if split_of(member) != origin]
        assert sorted(leak["path"] for leak in group["leaks"]) == leaked
        assert group["leak_count"] == len(leaked)
        assert all(each["split"] == SPLITS[split_of(each["path"])] for each in group["members"])
        distances = distances_to(origin, members)
        for leak in group["leaks"]:
            assert len(leak["chain"]) == distances[leak["path"]]
            at = leak["path"]
            for link in leak["chain"]:
                assert reasons(at, link["path"])[link["reason"]]
                is_by_source = link["reason"] == "same_source"
                assert link.get("source") == (source_of(at) if is_by_source else None)
                at = link["path"]
            assert split_of(at) == origin
    assert sorted(reported) == [group for group in groups if len(set(map(split_of, group))) > 1]


def check_conflicts(report, examples):
    labeled = [path for path in examples if label_of(path)]
    twins = {frozenset(b for b in labeled if reasons(a, b)["same_contents"]) for a in labeled}
    reported = {frozenset(each["path"] for each in paths) for paths in report["label_conflicts"]}
    assert reported == {paths for paths in twins if len(set(map(label_of, paths))) > 1}
    for conflict in report["label_conflicts"]:
        assert all(each["label"] == label_of(each["path"]) for each in conflict)


def keeps_rule_on_sizes(report, homes, groups, pinned):
    """Whether, with each example in its home, moving one unpinned group wouldn't bring the sizes
    nearer, and unless there are pins, each split is off by less than the largest group."""
    sizes = Counter(homes.values())
    excess = {each["name"]: sizes[each["name"]] - each["intended"] for each in report["splits"]}
    lowest, largest = min(excess.values()), max(map(len, groups), default=1)
    unpinned = filter(pinned.isdisjoint, groups)
    is_even = all(excess[homes[group[0]]] - lowest <= len(group) for group in unpinned)
    is_near = all(abs(distance) < largest for distance in excess.values())
    return is_even and (is_near or bool(pinned))


def check_worth_moving(report, today, groups, pinned):
    """If today's splits would do, any moves cost less than staying, unless the counts come first."""
    is_whole = not report["contaminated_groups"]
    would_do = is_whole and keeps_rule_on_sizes(report, today, groups, pinned)
    is_exception = "labels" in report and not pinned and report["largest_group"] == 1
    if not would_do or is_exception or not report["moves"]:
        return

    def cost(column):
        distances = [split[column] - split["intended"] for split in report["splits"]]
        for row in report.get("labels", []):
            distances.append(max(row["least"] - row[column], row[column] - row["most"], 0))
        return 10 * sum(distance**2 for distance in distances)

    assert len(report["moves"]) + cost("proposed") < cost("now")


def check_proposal(report, groups, weights, pinned=frozenset()):
    today = {path: SPLITS[split_of(path)] for group in groups for path in group}
    now = [list(today.values()).count(split) for split in SPLITS]
    assert [(split["name"], split["now"]) for split in report["splits"]] == list(zip(SPLITS, now))
    shares = [len(today) * weight / sum(weights) for weight in weights] if weights else now
    assert all(abs(split["intended"] - share) < 1 for split, share in zip(report["splits"], shares))
    assert report["largest_group"] == max(map(len, groups), default=0)

    homes = dict(today)
    for move in report["moves"]:
        assert homes[move["path"]] == move["from"] != move["to"] and move["path"] not in pinned
        homes[move["path"]] = move["to"]
    assert all(len({homes[path] for path in group}) == 1 for group in groups)
    for group in groups:
        marks = {move.get("caution") for move in report["moves"] if move["path"] in group}
        assert marks == {None} or None not in marks and marks != {"rest_of_group"}
    for split in report["splits"]:
        assert split["proposed"] == list(homes.values()).count(split["name"])
    assert keeps_rule_on_sizes(report, homes, groups, pinned)
    check_worth_moving(report, today, groups, pinned)


def check_label_rows(report, examples, weights):
    homes = {move["path"]: move["to"] for move in report["moves"]}
    rows = []
    for label in sorted({*map(label_of, examples)}, key=lambda label: (label is None, label)):
        members = [path for path in examples if label_of(path) == label]
        for split in report["splits"]:
            name = split["name"]
            now = sum(Path(path).parts[0] == name for path in members)
            share = Fraction(len(members) * split["intended"], len(examples)) if weights else now
            proposed = sum(homes.get(path, Path(path).parts[0]) == name for path in members)
            row = dict(split=name, now=now, least=floor(share), most=ceil(share), proposed=proposed)
            rows.append({"label": label, **row} if label else row)
    assert [*report.items()][2] == ("labels", rows)


def counted(count, noun):
    return f"{count} {noun}" + ("" if count == 1 else "s")


def describe(start, link):
    if link["reason"] == "same_file":
        is_by_link = os.path.islink(start) or os.path.islink(link["path"])
        return "same file, by a symbolic link" if is_by_link else "same file"
    return f"same source: {link['source']}" if "source" in link else "identical contents"


def move_lines(moves):
    marks = {None: "", "name_taken": " (name taken)", "symbolic_link": " (symbolic link)"}
    marks["rest_of_group"] = " (rest of group)"
    lines = [f"  {move['path']} -> {move['to']}{marks[move.get('caution')]}" for move in moves]
    if any("caution" in move for move in moves):
        lines.append("Don't make the marked moves with a plain mv.")
    return lines


def lost_labels(report, examples):
    """How many labels each split has now, and wouldn't have after the moves."""
    homes = {move["path"]: move["to"] for move in report["moves"]}
    now = {(Path(path).parts[0], label_of(path)) for path in examples}
    proposed = {(homes.get(path, Path(path).parts[0]), label_of(path)) for path in examples}
    return Counter(split for split, label in now - proposed if label is not None)


def label_lines(rows):
    width = max(len(row.get("label", "(none)")) for row in [{"label": "Label"}, *rows])
    yield f"{'Label':{width}}  Split  Now  Intended  Proposed"
    for row in rows:
        intended = "-".join(map(str, sorted({row["least"], row["most"]})))
        label = row.get("label", "(none)").ljust(width)
        yield f"{label}  {row['split']:5}  {row['now']:3}  {intended:>8}  {row['proposed']:8}"


def text_sections(report, examples):
    """What the text report has to say, given a JSON report that has been checked."""
    groups, splits = report["contaminated_groups"], report["splits"]
    for number, group in enumerate(groups, 1):
        counts = Counter(member["split"] for member in group["members"])
        spread = ", ".join(f"{counts[split]} in {split}" for split in SPLITS if counts[split])
        lines = [f"Contaminated group {number}: {spread}"]
        lines += [f"    {member['path']}" for member in group["members"]]
        for leak in group["leaks"]:
            lines.append(f"  Leak: {leak['path']}")
            for start, link in zip([leak, *leak["chain"]], leak["chain"]):
                lines.append(f"     -> {link['path']} ({describe(start['path'], link)})")
        yield lines

    for conflict in report["label_conflicts"]:
        lines = ["  {path} ({label})".format(**each) for each in conflict]
        yield ["Identical examples with conflicting labels:", *lines]
    if report["moves"]:
        yield ["Proposed moves:", *move_lines(report["moves"])]

    for title, paths in [("No source", report["no_source"]), ("No label", report["no_label"])]:
        if paths:
            yield [f"{title}:", *(f"  {path}" for path in paths)]
    for title, omissions in [("Ignored", report["ignored"]), ("Not read", report["unread"])]:
        if omissions:
            yield [f"{title}:", *("  {path} ({why})".format(**each) for each in omissions)]

    lines = ["Split  Now  Intended  Proposed"]
    lines += ["{name:5}  {now:3}  {intended:8}  {proposed:8}".format(**split) for split in splits]
    if "pinned" in report:
        verb = "is" if report["pinned"] == 1 else "are"
        lines.append(f"{counted(report['pinned'], 'example')} {verb} pinned.")
    emptied = [split["name"] for split in splits if split["proposed"] == 0]
    lines += [f"The proposal leaves {name} with no examples." for name in emptied]
    if any(split["proposed"] != split["intended"] for split in splits):
        largest = counted(report["largest_group"], "example")
        lines.append(f"Groups are kept whole, and the largest has {largest}.")
    lost = lost_labels(report, examples)
    for split in filter(lost.get, SPLITS):
        warning = f"The proposal leaves {split} without {lost[split]} of its labels."
        lines.append(warning if "labels" in report else f"{warning} Try --by-label.")
    yield lines
    if "labels" in report:
        yield label_lines(report["labels"])

    totals = [
        counted(sum(split["now"] for split in splits), "example"),
        counted(len(groups), "contaminated group"),
        counted(sum(group["leak_count"] for group in groups), "leak"),
        counted(len(report["label_conflicts"]), "label conflict"),
        counted(len(report["moves"]), "move"),
    ]
    lines = [", ".join(totals) + "."]
    if report["without_source"]:
        lines.append(f"No source was read for {counted(report['without_source'], 'example')}.")
    if report["unread"]:
        paths = counted(len(report["unread"]), "path")
        warning = f"{paths} couldn't be read, so there may be more leaks."
        lines.append(f"The survey is incomplete: {warning}")
    yield lines


def check_text(command, report, examples):
    finished = run(command)
    expected = "\n\n".join("\n".join(lines) for lines in text_sections(report, examples)) + "\n"
    assert finished.stdout == expected, f"expected:\n{expected}\nbut got:\n{finished.stdout}"
    assert finished.returncode == EXIT_CODES[report["verdict"]]


def check_missed(examples, rng):
    """With either rule, both or neither, just the examples that a given rule misses are named."""
    listed = sorted(examples, key=lambda path: (split_of(path), Path(path).parts))
    rules = {"no_source": ("--source={*}_*", source_of), "no_label": ("--label={*}/*", label_of)}
    command, missed = [os.environ["PROGRAM"], *SPLITS], []
    for key, (option, read) in rules.items():
        is_given = rng.randrange(2) and any(map(read, examples))
        command += [option] if is_given else []
        missed.append((key, [path for path in listed if is_given and read(path) is None]))

    report = survey(command)
    assert [*report.items()][-2:] == missed
    check_text(command, report, examples)


def check_refusal(command, broken):
    """A refused run prints no report, and ends by naming each broken link. Returns the rest."""
    finished = run([*command, "--json"])
    lines = [f"splitleaks: not read: {path} (a link that leads to nothing)\n" for path in broken]
    errors = finished.stderr
    assert (finished.returncode, finished.stdout) == (2, "")
    assert errors.endswith("".join(lines)) and errors.count("not read") == len(broken)
    return errors.removesuffix("".join(lines))


def unread_paths(report):
    return [each["path"] for each in report["unread"]]


def check_other_proposal(command, plain, groups, weights, pinned=frozenset()):
    """With --by-label or --pin, only the proposal may differ from the `plain` report."""
    examples = [path for group in groups for path in group]
    report = survey(command)
    expected = {**plain, "splits": report["splits"], "moves": report["moves"]}
    if "--by-label" in command:
        check_label_rows(report, examples, weights)
        expected["labels"] = report["labels"]
    if pinned:
        expected["pinned"] = len(pinned)
    assert report == expected
    assert all(a["intended"] == b["intended"] for a, b in zip(report["splits"], plain["splits"]))
    check_proposal(report, groups, weights, pinned)
    check_text(command, report, examples)


def check_by_label(command, plain, groups, weights):
    command = [*command, "--by-label"]
    if any(label_of(path) for group in groups for path in group):
        check_other_proposal(command, plain, groups, weights)
    else:
        assert "--by-label" in check_refusal(command, unread_paths(plain))


def check_clashes(errors, clashing, pinned):
    """Each group that's pinned in several splits is named once, by two of its pins that clash."""
    pairs = re.findall(r"--pin holds (\S+) and (\S+) in different splits", errors)
    assert all({a, b} <= pinned and split_of(a) != split_of(b) for a, b in pairs)
    assert len(pairs) == len(clashing)
    assert all(any(a in group and b in group for a, b in pairs) for group in clashing)


def check_pins(command, plain, groups, weights, rng):
    examples = [path for group in groups for path in group]
    patterns = rng.sample([*PINS], rng.choice([1, 1, 2]))
    fitting = [{path for path in examples if re.fullmatch(PINS[pin], path)} for pin in patterns]
    pinned = set().union(*fitting)
    clashing = [group for group in groups if len({*map(split_of, pinned & {*group})}) > 1]
    by_label = ["--by-label"] if rng.randrange(2) and any(map(label_of, examples)) else []
    command = [*command, *by_label, *(f"--pin={pin}" for pin in patterns)]
    if clashing or not all(fitting):
        errors = check_refusal(command, unread_paths(plain))
        assert "--pin" in errors
        check_clashes(errors, clashing if all(fitting) else [], pinned)
        pin_outcomes["clash" if all(fitting) else "unfit"] += 1
    else:
        check_other_proposal(command, plain, groups, weights, pinned)
        pin_outcomes["by label" if by_label else "plain"] += 1


def check_case(seed):
    rng = random.Random(seed)
    for split in SPLITS:
        os.mkdir(split)
    paths = make_files(rng)
    examples = [path for path in paths if os.path.getsize(path) > 0]
    weights = rng.choice([None, [70, 15, 15], [1, 2, 3]])
    broken = make_broken_links(rng)
    before = snapshot()

    sizes = ["--sizes", ",".join(map(str, weights))] if weights else []
    command = [os.environ["PROGRAM"], "--source", "{*}_*", *sizes, *SPLITS]
    if examples and not any(map(source_of, examples)):
        assert check_refusal(command, broken) == "splitleaks: --source fits no example's name\n"
        return

    report = survey(command)
    groups = find_groups(examples)
    check_leaks(report, groups)
    check_conflicts(report, examples)
    check_proposal(report, groups, weights)
    assert report["without_source"] == sum(source_of(path) is None for path in examples)
    assert sorted(each["path"] for each in report["ignored"]) == sorted({*paths} - {*examples})
    assert unread_paths(report) == broken
    is_faulty = report["contaminated_groups"] or report["label_conflicts"]
    assert report["verdict"] == ("incomplete" if broken else "faulty" if is_faulty else "clean")

    check_missed(examples, rng)
    check_text(command, report, examples)
    assert "labels" not in report and "pinned" not in report
    check_by_label(command, report, groups, weights)
    for _ in range(3):
        check_pins(command, report, groups, weights, rng)
    assert snapshot() == before


pin_outcomes = Counter()
for seed in range(400):
    os.mkdir(str(seed))
    os.chdir(str(seed))
    try:
        check_case(seed)
    except AssertionError as error:
        raise AssertionError(f"with seed {seed}") from error
    os.chdir("..")
assert len(pin_outcomes) == 4 and min(pin_outcomes.values()) >= 100, pin_outcomes
