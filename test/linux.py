#!/usr/bin/env python3
"""Tests what the watcher relies on Linux for, with the real kernel. Each case has its own game."""
import mmap
import os
import shutil
import signal
from contextlib import contextmanager

from harness import Watcher, overflow_queue, save, start_afresh

HOME = "kits/home.png"


def case(run):
    """Runs a case as soon as it's defined."""
    print(run.__name__)
    start_afresh()
    run()


@contextmanager
def watching():
    """Whatever the block does, it mustn't leave more or fewer watches than a new watcher has."""
    stack = os.path.abspath("stack")
    with Watcher("--settle", "500ms", stack=stack) as watcher:
        yield watcher
        with Watcher(stack=stack) as newcomer:
            assert watcher.watch_count() == newcomer.watch_count() > 0


def write_through_mapping(path, contents):
    with open(path, "r+b") as file, mmap.mmap(file.fileno(), 0) as mapping:
        mapping[:] = contents


def point_season_at(target):
    os.symlink(target, "next")
    os.rename("next", "season")


def link_home(watcher):
    """Gives base's home kit a second name in base."""
    os.link(f"base/{HOME}", "base/kits/retro")
    watcher.expect("added kits/retro")


@case
def a_file_is_reported_only_once_it_is_closed():
    with watching() as watcher:
        with open(f"season/{HOME}", "w") as file:
            watcher.expect()
            file.write("stripes")
        watcher.expect()


@case
def a_write_through_a_mapping_is_reported():
    with watching() as watcher:
        write_through_mapping(f"season/{HOME}", b"chevron")
        watcher.expect(f"changed {HOME}")


@case
def a_layer_is_replaced_by_links_and_then_by_a_folder():
    with watching() as watcher:
        watches_at_start = watcher.watch_count()
        shutil.copytree("season", "builds/1")
        shutil.rmtree("season")
        os.symlink("builds/1", "season")
        watcher.expect()

        point_season_at("season")  # A link that loops can't be read, so the files are kept.
        watcher.expect()

        save("builds/2/ball", "white")
        point_season_at(os.path.abspath("builds/2"))
        watcher.expect("added ball", f"uncovered {HOME}")
        save(f"season/{HOME}", "gold")
        watcher.expect(f"changed {HOME}")

        # Folders that have left the stack are no longer watched.
        os.remove("season")
        shutil.copytree("builds/2", "season")
        watcher.expect()
        assert watcher.watch_count() == watches_at_start


@case
def a_save_counts_under_a_hard_link_whose_name_has_a_line_break_and_is_not_utf8():
    os.remove(f"season/{HOME}")
    with watching() as watcher:
        os.link(f"base/{HOME}", b"season/odd\n\xff")
        watcher.expect("added odd\n\U0010feff")
        save(f"base/{HOME}", "blue")
        watcher.expect(f"changed {HOME}", "changed odd\n\U0010feff")


@case
def a_file_that_is_open_under_a_name_that_has_gone_is_half_saved_under_the_others():
    os.remove(f"season/{HOME}")
    os.link(f"base/{HOME}", "season/twin")
    with watching() as watcher:
        link_home(watcher)
        with open("base/kits/retro", "w") as file:
            os.remove("base/kits/retro")
            watcher.expect("removed kits/retro")
            file.write("maroon")
        watcher.expect(f"changed {HOME}", "changed twin")


@case
def a_write_through_a_mapping_is_announced_only_by_a_close_under_a_name_that_has_gone():
    os.remove(f"season/{HOME}")
    os.link(f"base/{HOME}", "season/twin")
    with watching() as watcher:
        link_home(watcher)
        with watcher.stopped():
            write_through_mapping("base/kits/retro", b"tan")
            os.remove("base/kits/retro")
        watcher.expect(f"changed {HOME}", "removed kits/retro", "changed twin")


@case
def an_override_goes_during_a_save_through_a_link_that_the_watcher_has_yet_to_see():
    os.link(f"base/{HOME}", "season/twin")
    with watching() as watcher:
        with watcher.stopped():
            os.link(f"base/{HOME}", "base/kits/retro")
            file = open("base/kits/retro", "w")
            os.remove(f"season/{HOME}")
        with file:
            watcher.expect()
            file.write("red")
        watcher.expect(f"uncovered {HOME}", "added kits/retro")


@case
def edits_are_found_after_the_kernels_queue_overflows():
    save("season/ball", "white")
    with watching() as watcher:
        with watcher.stopped():
            overflow_queue(lambda: (os.utime("season/ball"), os.utime(f"base/{HOME}")))
            save(f"season/{HOME}", "black")
            os.remove("season/ball")
        watcher.expect("removed ball", f"changed {HOME}")


def uncover_during_a_save_through_an_outside_link(first_half, second_half, event):
    """Linux doesn't announce such a save."""
    os.link(f"base/{HOME}", "out")
    with Watcher() as watcher:
        with open("out", "wb", buffering=0) as file:
            file.write(first_half)
            os.remove(f"season/{HOME}")
            watcher.expect()
            file.write(second_half)
        assert watcher.next() == {"event": event, "path": HOME, "layer": "base", "was": "season"}


@case
def a_file_that_is_saved_through_an_outside_link_is_uncovered_when_it_is_closed():
    uncover_during_a_save_through_an_outside_link(b"r", b"ed", "uncovered")


@case
def a_file_that_is_given_the_overrides_bytes_through_an_outside_link_is_the_same():
    uncover_during_a_save_through_an_outside_link(b"str", b"ipes", "same")


@case
def sigterm_ends_the_watcher():
    with Watcher() as watcher:
        watcher.process.terminate()
        assert watcher.process.wait(timeout=10) == -signal.SIGTERM
