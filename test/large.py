#!/usr/bin/env python3
"""Runs a large game, and prints how long each job takes. FILES sets the size of its base layer."""
import os
import shutil
import subprocess
import time
from contextlib import contextmanager

from harness import Watcher, save, save_sparse, save_stack

FILES = int(os.environ.get("FILES", 20_000))


@contextmanager
def timed(job):
    start = time.monotonic()
    yield
    print(f"{job}: {time.monotonic() - start:.2f} s")


paths = sorted(f"leagues/{n // 2000}/teams/{n // 40}/asset{n}" for n in range(FILES))
overridden = paths[::4]
for path in paths:
    save(f"base/{path}", path * 100)
for path in overridden:
    save(f"season/{path}", path)
save_sparse("base/intro.movie", 1 << 30)
save_stack(["base", "season"])

with timed("starting"):
    watcher = Watcher("--settle", "1s")
with watcher:
    assert watcher.ready["files"] == FILES + 1
    with timed("listing"):
        listing = subprocess.check_output([os.environ["PROGRAM"], "list", "stack"])
        assert listing.count(b"\n") == FILES + 1
    with timed("two saves"):
        save(f"base/{paths[0]}", "new")
        save(f"base/{paths[1]}", "new")
        watcher.expect(f"changed {paths[1]}", f"warning {paths[0]}")
    with timed("copying a layer over itself"):
        os.rename("season", "backup")
        shutil.copytree("backup", "season")
        watcher.expect()
    with timed("reordering"):
        save("stack", "season\nbase\nfence\n")  # No other script edits the stack file in place.
        watcher.expect("order", *(f"uncovered {path}" for path in overridden))
    print(*(line for line in open(f"/proc/{watcher.process.pid}/status") if "VmHWM" in line))
