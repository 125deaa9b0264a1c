#!/usr/bin/env python3
"""Tests what the watcher relies on Linux for, with the real kernel."""
import mmap
import os
import shutil
import signal

from harness import Watcher, save

save("stack", "base\npatch\nfence\n")
save("base/kits/home", "red")
save("patch/kits/home", "gold")

with Watcher("--settle", "500ms", stack=os.path.abspath("stack")) as watcher:
    watches_at_start = watcher.watch_count()

    # A file is reported only once it's closed, and a mapping keeps it open.
    with open("patch/kits/home", "w") as file:
        watcher.expect()
        file.write("gold")
    watcher.expect()
    with open("patch/kits/home", "r+b") as file, mmap.mmap(file.fileno(), 0) as mapping:
        mapping[:] = b"pink"
    watcher.expect("changed kits/home")

    # A layer is replaced by a link to a copy, which is then pointed at itself and at a new build.
    shutil.copytree("patch", "builds/1")
    shutil.rmtree("patch")
    os.symlink("builds/1", "patch")
    watcher.expect()
    os.symlink("patch", "next")
    os.rename("next", "patch")
    watcher.expect()
    save("builds/2/ball", "white")
    os.symlink(os.path.abspath("builds/2"), "next")
    os.rename("next", "patch")
    watcher.expect("added ball", "uncovered kits/home")

    # Hard links, and a name that has a line break and isn't UTF-8.
    os.link("base/kits/home", b"patch/odd\n\xff")
    watcher.expect("added odd\n\U0010feff")
    save("base/kits/home", "blue")
    watcher.expect("changed kits/home", "changed odd\n\U0010feff")

    # A file that's open under one name is half saved under all, even after that name has gone.
    os.link("base/kits/home", "base/kits/retro")
    watcher.expect("added kits/retro")
    with open("base/kits/retro", "w") as file:
        os.remove("base/kits/retro")
        watcher.expect("removed kits/retro")
        file.write("maroon")
    watcher.expect("changed kits/home", "changed odd\n\U0010feff")

    # A write through a mapping is announced only by its close, here under a name that's gone.
    os.link("base/kits/home", "base/kits/retro")
    watcher.expect("added kits/retro")
    watcher.process.send_signal(signal.SIGSTOP)
    with open("base/kits/retro", "r+b") as file, mmap.mmap(file.fileno(), 0) as mapping:
        mapping[:] = b"orange"
    os.remove("base/kits/retro")
    watcher.process.send_signal(signal.SIGCONT)
    watcher.expect("changed kits/home", "removed kits/retro", "changed odd\n\U0010feff")

    # A save begins through a link that the watcher has yet to see, and an override goes meanwhile.
    save("patch/kits/home", "gold")
    watcher.expect("changed kits/home")
    watcher.process.send_signal(signal.SIGSTOP)
    os.link("base/kits/home", "base/kits/retro")
    with open("base/kits/retro", "w") as file:
        os.remove("patch/kits/home")
        watcher.process.send_signal(signal.SIGCONT)
        watcher.expect()
        file.write("orange")
    watcher.expect("uncovered kits/home", "added kits/retro")

    # The kernel's queue overflows while the watcher is stopped, so the last edits have no events.
    watcher.process.send_signal(signal.SIGSTOP)
    for _ in range(int(open("/proc/sys/fs/inotify/max_queued_events").read())):
        os.utime("patch/ball")
        os.utime("base/kits/home")
    save("patch/kits/home", "black")
    os.remove("patch/ball")
    watcher.process.send_signal(signal.SIGCONT)
    watcher.expect("removed ball", "changed kits/home")

    # Folders that have left the stack are no longer watched.
    os.remove("patch")
    shutil.copytree("builds/2", "patch")
    watcher.expect()
    assert watcher.watch_count() == watches_at_start > 0

    watcher.process.terminate()
    assert watcher.process.wait(timeout=10) == -signal.SIGTERM

# Linux doesn't announce a save through a link outside the layers.
save("stack", "lower\nupper\nfence\n")
save("lower/kits/home", "red")
os.link("lower/kits/home", "out")
for first_half, second_half, event in [(b"r", b"ed", "uncovered"), (b"str", b"ipes", "same")]:
    save("upper/kits/home", "stripes")
    with Watcher() as watcher:
        with open("out", "wb", buffering=0) as file:
            file.write(first_half)
            os.remove("upper/kits/home")
            watcher.expect()
            file.write(second_half)
        expected = {"event": event, "path": "kits/home", "layer": "lower", "was": "upper"}
        assert watcher.next() == expected
