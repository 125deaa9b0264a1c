#!/usr/bin/env python3
"""Times a large game with long lists of patterns."""
import os
import resource
import subprocess
import time

from harness import Watcher, save, save_stack, start_afresh


def save_ignoring(order, patterns):
    save_stack(order.split(), [f"ignore {line}" for line in patterns])


def seconds_to_list(patterns, file_count):
    """Counts only the program's own processor time, since other scripts share the machine."""
    save_ignoring("base season", patterns)
    before = resource.getrusage(resource.RUSAGE_CHILDREN).ru_utime
    listing = subprocess.check_output([os.environ["PROGRAM"], "list", "stack"], timeout=30)
    assert listing.count(b"\n") == file_count, patterns[-1:]
    return resource.getrusage(resource.RUSAGE_CHILDREN).ru_utime - before


def expect_batch(order, patterns, *expected):
    start = time.monotonic()
    save_ignoring(order, patterns)
    assert [watcher.next() for _ in expected] == list(expected)
    assert time.monotonic() - start < 10


start_afresh()
paths = [f"leagues/{n // 2000}/teams/{n // 40}/asset{n}.png" for n in range(100_000)]
for path in paths:
    save(f"base/{path}", "small")
os.mkdir("fence")

assert seconds_to_list([f"*.ext{n}" for n in range(1, 101)], 100_001) < 3

cut = [f"/{path}" for path in sorted(paths[::100])]
save_stack(["base", "season"])
with Watcher() as watcher:
    removal = {"event": "removed", "was": "base"}
    removals = [{**removal, "path": line[1:], "ignored_by": line} for line in cut]
    expect_batch("base season", cut, *removals, {"event": "reload", "files": 1000})
    expect_batch(
        "season base",
        cut,
        {"event": "order", "layers": ["season", "base", "fence"]},
        {"event": "uncovered", "path": "kits/home.png", "layer": "base", "was": "season"},
        {"event": "reload", "files": 1},
    )
assert seconds_to_list(cut, 99_001) < 10

# However the lines differ from one another, 2,000 of them cost only several times as much as a few.
few = seconds_to_list([".git/", "*.log", "*.tmp", "*~", "/raw/*.psd"], 100_001)
for shape, cut_count in [
    ("/{path}", 2000),
    ("asset{n}.png", 2000),
    ("asset{n}.*", 2000),
    ("*t{n}.png", 2000),
    ("*set{n}.*", 2000),
    ("/leagues/*/teams/*/asset{n}.???", 2000),
    ("/leagues/*/teams/{n}/*.psd", 0),
    ("/leagues/{n}/raw/", 0),
    ("*_{n}*.png", 0),
]:
    patterns = [shape.format(n=n, path=paths[n]) for n in range(0, 100_000, 50)]
    seconds = seconds_to_list(patterns, 100_001 - cut_count)
    print(f"{shape}: {seconds:.2f} s, against {few:.2f} s")
    assert seconds < 10 * few, shape
