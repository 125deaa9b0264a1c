#!/usr/bin/env python3
"""Times saves while ignored files are as busy as other threads can keep them."""
import itertools
import os
import shutil
import signal
import threading
import time
from concurrent.futures import ThreadPoolExecutor
from contextlib import contextmanager

from harness import Watcher, save

colors = itertools.count()


@contextmanager
def repeating(*chores):
    done = threading.Event()

    def repeat(chore):
        for step in itertools.takewhile(lambda _: not done.is_set(), itertools.count()):
            chore(step)

    with ThreadPoolExecutor(len(chores)) as workers:
        outcomes = workers.map(repeat, chores)
        try:
            time.sleep(0.5)
            yield
        finally:
            done.set()
        list(outcomes)


def expect_prompt_report():
    save("season/kits/home.png", f"color {next(colors)}")
    start = time.monotonic()
    report = watcher.next()
    assert (report["event"], report["path"]) == ("changed", "kits/home.png"), report
    assert watcher.next() == {"event": "reload", "files": 1}

    # This leaves room for a slow machine. src/watcher.tests has the exact times.
    assert time.monotonic() - start < 2.5


def append_to_log(_):
    with open("season/game.log", "a") as log:
        log.write("busy\n")


def commit(step):
    save(f"season/.git/{step}/new", "blob")
    os.rename(f"season/.git/{step}/new", f"season/.git/{step}/object")
    if step > 0:
        shutil.rmtree(f"season/.git/{step - 1}")


def overflow_the_queue():
    watcher.process.send_signal(signal.SIGSTOP)
    for step in range(int(open("/proc/sys/fs/inotify/max_queued_events").read())):
        append_to_log(step)
    watcher.process.send_signal(signal.SIGCONT)


save("stack", "base\nseason\nfence\nignore *.log\nignore *.mov\nignore .git/\n")
save("base/kits/home.png", "red")
save("season/kits/home.png", "stripes")
save("season/take.mov", "")
os.truncate("season/take.mov", 100_000_000)

with Watcher() as watcher:
    os.remove("season/take.mov")
    expect_prompt_report()
    with repeating(append_to_log, commit):
        expect_prompt_report()
        expect_prompt_report()

# Notices that are lost because of an ignored file don't start the clock for --max-wait.
with Watcher("--settle", "3s", "--max-wait", "3s") as watcher:
    overflow_the_queue()
    time.sleep(1)
    start = time.monotonic()
    watcher.expect()
    assert time.monotonic() - start > 2.5
