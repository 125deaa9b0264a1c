#!/usr/bin/env python3
"""Tests the longer wait for a large file that's gone, with files of the real size."""
import os
import shutil
import time

from harness import Watcher, save


def save_movie(path, size=100_000_000):
    save(path, "")
    os.truncate(path, size)


def make_season():
    save("season/kits/home.png", "stripes")
    save_movie("season/intro.bik")


save("stack", "base\nseason\nfence\n")
save("base/kits/home.png", "red")
make_season()

with Watcher() as watcher:
    shutil.rmtree("season")
    time.sleep(1)
    make_season()
    watcher.expect()
