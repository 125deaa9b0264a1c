#!/usr/bin/env python3
"""Times saves while ignored files are as busy as other threads can keep them."""
import itertools
import os
import shutil
import time

from harness import Watcher, append_line, overflow_queue, repeating, save, save_sparse, start_afresh

colors = itertools.count()


def expect_prompt_report():
    save("season/kits/home.png", f"color {next(colors)}")
    start = time.monotonic()
    report = watcher.next()
    assert (report["event"], report["path"]) == ("changed", "kits/home.png"), report
    assert watcher.next() == {"event": "reload", "files": 1}

    # This leaves room for a slow machine. src/scenes/ has the exact times.
    assert time.monotonic() - start < 2.5


def commit(step):
    save(f"season/.git/{step}/new", "blob")
    os.rename(f"season/.git/{step}/new", f"season/.git/{step}/object")
    if step > 0:
        shutil.rmtree(f"season/.git/{step - 1}")


start_afresh("ignore *.log", "ignore *.mov", "ignore .git/")
save_sparse("season/take.mov", 100_000_000)

with Watcher() as watcher:
    os.remove("season/take.mov")
    expect_prompt_report()
    with repeating(lambda _: append_line("season/game.log"), commit):
        expect_prompt_report()
        expect_prompt_report()

# Notices that are lost because of an ignored file don't start the clock for --max-wait.
with Watcher("--settle", "3s", "--max-wait", "3s") as watcher:
    with watcher.stopped():
        overflow_queue(lambda: append_line("season/game.log"))
    time.sleep(1)
    start = time.monotonic()
    watcher.expect()
    assert time.monotonic() - start > 2.5
