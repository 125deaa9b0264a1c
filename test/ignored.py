#!/usr/bin/env python3
"""Tests ignored files with the real kernel, which announces a write under only one of its names."""
import os
import random
import subprocess
import time
from concurrent.futures import ThreadPoolExecutor

from harness import Watcher, save, save_sparse, save_stack


def save_patterns(*lines):
    save_stack(["base", "season"], lines)


def bytes_read(watcher):
    return int(open(f"/proc/{watcher.process.pid}/io").readline().removeprefix("rchar:"))


save_patterns("ignore .git/", "ignore *~")
save("base/kits/home", "red")
save("season/kits/home", "stripes")
save_sparse("season/.git/pack", 100_000_000)
os.link("base/kits/home", "base/kits/home~")

with Watcher() as watcher:
    # A commit is no news, and the pack isn't read, even when it's written to.
    for number in range(15_175):
        save(f"season/.git/objects/{number % 256}/{number}", "blob")
    with open("season/.git/pack", "a") as pack:
        pack.write("more")
    watcher.expect()
    assert bytes_read(watcher) < 50_000_000

    # An ignored file that's large isn't waited for.
    os.remove("season/.git/pack")
    start = time.monotonic()
    watcher.expect()
    assert time.monotonic() - start < 3

    # A save through an ignored link counts under the file's other names, once it's complete.
    save("base/kits/home~", "blue")
    watcher.expect("warning kits/home")
    with open("base/kits/home~", "w") as file:
        os.remove("season/kits/home")
        watcher.expect()
        file.write("green")
    watcher.expect("uncovered kits/home")

    # So it does if the link is new, or is gone before the watcher looks.
    with watcher.stopped():
        os.link("base/kits/home", "season/.git/link")
        save("season/.git/link", "pink")
    watcher.expect("changed kits/home")
    with watcher.stopped():
        save("season/.git/link", "gold")
        os.remove("season/.git/link")
    watcher.expect("changed kits/home")

    # The watches in an ignored folder are ready for when it's in the game.
    save_patterns("ignore objects/", "ignore *~")
    watcher.expect()
    save("season/.git/HEAD", "main")
    watcher.expect("added .git/HEAD")

LINES = ["ignore a", "ignore b/", "ignore /a/*", "ignore /b", "keep a/", "keep b"]


def work(seed):
    """One person edits the patterns, while two others save and move files."""
    rng = random.Random(seed)

    def somewhere():
        return "/".join([rng.choice(["base", "season"]), *rng.choices("ab", k=rng.randint(1, 3))])

    for _ in range(6):
        time.sleep(rng.random() / 40)
        try:
            if seed % 3 == 0:
                save_patterns(*rng.sample(LINES, rng.randrange(4)))
            elif rng.randrange(3):
                save(somewhere(), rng.choice(["red", "tan"]))
            else:
                os.rename(somewhere(), somewhere())
        except OSError:
            pass  # The path is missing or taken.


def listed():
    lines = subprocess.check_output([os.environ["PROGRAM"], "list", "stack"], text=True)
    return dict(line.split(" from ") for line in lines.splitlines() if line != "fence from fence")


# With so short a time, many reports come in the middle of the edits.
os.rename("season/.git", "git")
with Watcher("--settle", "10ms") as watcher, ThreadPoolExecutor(3) as people:
    winners = listed()
    for round_number in range(40):
        list(people.map(work, range(round_number * 3, round_number * 3 + 3)))
        for event in watcher.news():
            if event["event"] != "warning":
                assert winners.pop(event["path"], None) == event.get("was"), (round_number, event)
                if event["event"] != "removed":
                    winners[event["path"]] = event["layer"]
        assert winners == listed(), round_number
