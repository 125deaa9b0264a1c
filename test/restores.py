#!/usr/bin/env python3
"""Deletes layers and copies them back with the real rm and cp, at the sizes that users have."""
import subprocess
import time
from contextlib import suppress

from harness import Watcher, append_line, repeating, save, start_afresh


def shell(command):
    subprocess.run(command, shell=True, check=True)


def make_git(layer, file_count):
    shell(f"mkdir {layer}/.git; cd {layer}/.git; seq {file_count} | xargs touch")


def watch():
    # Other scripts share the disk, and can make a job pause. src/scenes/ has the exact times.
    return Watcher("--settle", "1s")


def log_in_season(_):
    with suppress(FileNotFoundError):  # Its folder may have yet to come back.
        append_line("season/game.log")


start_afresh("ignore .git/")
save("base/ball.png", "white")
make_git("base", 40_000)
make_git("season", 40_000)
shell("mkdir backup; cp -a base season backup")
with watch() as watcher:
    for one, other in [("base", "season"), ("season", "base")]:
        shell(f"rm -rf {one} {other}; cp -a backup/{one} backup/{other} .")
        watcher.expect()

start_afresh("ignore .git/", "ignore *.log")
make_git("season", 60_000)
shell("cp -a season backup")
with watch() as watcher, repeating(log_in_season, pause=0.05):
    shell("rm -rf season 2> /dev/null; mkdir -p season; cp -a backup/.git backup/kits season")
    watcher.expect()

start_afresh("ignore *.mov")
shell("cp -a season backup")
with watch() as watcher:
    shell("rm -rf season; mkdir season")
    with open("season/take.mov", "wb", buffering=0) as movie:
        for _ in range(20):
            movie.write(bytes(10_000_000))
            time.sleep(0.05)
    shell("cp -a backup/kits season")
    watcher.expect()
