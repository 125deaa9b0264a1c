#!/usr/bin/env python3
"""Tests the longer wait for a large file that's gone, with files of the real size."""
import os
import shutil
import time

from harness import Watcher, save, save_sparse, start_afresh


def make_season():
    save("season/kits/home.png", "stripes")
    save_sparse("season/intro.bik", 100_000_000)


def seconds_to_report_removing(watcher, path, event):
    start = time.monotonic()
    os.remove(f"season/{path}")
    report = watcher.next()
    assert (report["event"], report["path"], report["was"]) == (event, path, "season"), report
    assert watcher.next() == {"event": "reload", "files": 1}
    return time.monotonic() - start


start_afresh()
make_season()

with Watcher() as watcher:
    shutil.rmtree("season")
    time.sleep(1)
    make_season()
    watcher.expect()

save_sparse("season/small.bik", 99_999_999)
with Watcher() as watcher:
    assert 0.2 <= seconds_to_report_removing(watcher, "small.bik", "removed") < 3
    assert 3 <= seconds_to_report_removing(watcher, "intro.bik", "removed") < 6
    assert 0.2 <= seconds_to_report_removing(watcher, "kits/home.png", "uncovered") < 3

make_season()
with Watcher("--max-wait", "1s") as watcher:
    assert 1 <= seconds_to_report_removing(watcher, "intro.bik", "removed") < 3
