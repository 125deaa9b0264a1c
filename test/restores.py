#!/usr/bin/env python3
"""Deletes layers and copies them back with the real rm and cp, at the sizes that users have."""
import os
import subprocess
import tempfile
import threading
import time
from contextlib import contextmanager

from harness import Watcher, save

TOP = os.getcwd()


def shell(command):
    subprocess.run(command, shell=True, check=True)


def start_afresh(*patterns):
    os.chdir(tempfile.mkdtemp(dir=TOP))
    save("stack", "\n".join(["base", "season", "fence", *patterns]))
    save("base/kits/home.png", "red")
    save("season/kits/home.png", "stripes")


def make_git(layer, file_count):
    shell(f"mkdir {layer}/.git; cd {layer}/.git; seq {file_count} | xargs touch")


def watch():
    # Other scripts share the disk, and can make a job pause. src/watcher.tests has the exact times.
    return Watcher("--settle", "1s")


@contextmanager
def logging_to(path):
    done = threading.Event()

    def append_lines():
        while not done.wait(0.05):
            try:
                with open(path, "a") as log:
                    log.write("busy\n")
            except FileNotFoundError:
                pass  # Its folder has yet to come back.

    game = threading.Thread(target=append_lines)
    game.start()
    try:
        yield
    finally:
        done.set()
        game.join()


start_afresh("ignore .git/")
save("base/ball.png", "white")
make_git("base", 40_000)
make_git("season", 40_000)
shell("mkdir backup; cp -a base season backup")
with watch() as watcher:
    for one, other in [("base", "season"), ("season", "base")]:
        shell(f"rm -rf {one} {other}; cp -a backup/{one} backup/{other} .")
        watcher.expect()

start_afresh("ignore .git/", "ignore *.log")
make_git("season", 60_000)
shell("cp -a season backup")
with watch() as watcher, logging_to("season/game.log"):
    time.sleep(0.5)
    shell("rm -rf season 2> /dev/null; mkdir -p season; cp -a backup/.git backup/kits season")
    watcher.expect()

start_afresh("ignore *.mov")
shell("cp -a season backup")
with watch() as watcher:
    shell("rm -rf season; mkdir season")
    with open("season/take.mov", "wb", buffering=0) as movie:
        for _ in range(20):
            movie.write(bytes(10_000_000))
            time.sleep(0.05)
    shell("cp -a backup/kits season")
    watcher.expect()
