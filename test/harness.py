"""Runs the built watcher, $PROGRAM, on the stack in the current folder."""
import itertools
import json
import os
import queue
import signal
import subprocess
import tempfile
import threading
import time
from concurrent.futures import ThreadPoolExecutor
from contextlib import contextmanager

PATIENCE_SECONDS = 60
TOP = os.getcwd()
serials = itertools.count()


def save(path, contents):
    os.makedirs(os.path.dirname(path) or ".", exist_ok=True)
    with open(path, "w") as file:
        file.write(contents)


def save_sparse(path, size):
    save(path, "")
    os.truncate(path, size)


def save_stack(layers, patterns=()):
    """Replaces the stack file in one step, and puts the fence above `layers`."""
    spare = f"stack.{next(serials)}"
    save(spare, "\n".join([*layers, "fence", *patterns]))
    os.rename(spare, "stack")


def start_afresh(*patterns):
    """Moves to a new folder, whose game has kits/home.png in base and in season."""
    os.chdir(tempfile.mkdtemp(dir=TOP))
    save_stack(["base", "season"], patterns)
    save("base/kits/home.png", "red")
    save("season/kits/home.png", "stripes")


def append_line(path):
    with open(path, "a") as log:
        log.write("busy\n")


@contextmanager
def repeating(*chores, pause=0):
    """Keeps calling each chore with a rising number, from half a second before the block."""
    done = threading.Event()

    def repeat(chore):
        for step in itertools.takewhile(lambda _: not done.wait(pause), itertools.count()):
            chore(step)

    with ThreadPoolExecutor(len(chores)) as workers:
        outcomes = workers.map(repeat, chores)
        try:
            time.sleep(0.5)
            yield
        finally:
            done.set()
        list(outcomes)


def overflow_queue(change):
    """Repeats a change until a stopped watcher loses notices. Linux merges a notice with an equal
    one just before it, so each change has to give two different ones."""
    for _ in range(int(open("/proc/sys/fs/inotify/max_queued_events").read())):
        change()


class Watcher:
    """A running watcher. Its stack needs a highest layer called fence, which tests leave alone."""

    def __init__(self, *options, stack="stack"):
        os.makedirs("fence", exist_ok=True)
        # No rescan comes in time to cover for a change that the watches missed.
        command = [os.environ["PROGRAM"], "watch", stack, "--json", "--rescan", "1h", *options]
        self.process = subprocess.Popen(command, stdout=subprocess.PIPE)
        self.lines = queue.Queue()
        threading.Thread(target=self._read, daemon=True).start()
        self.ready = self.next()

    def __enter__(self):
        return self

    def __exit__(self, *_):
        self.process.kill()
        self.process.wait()

    def _read(self):
        for line in self.process.stdout:
            self.lines.put(json.loads(line))

    @contextmanager
    def stopped(self):
        """The watcher learns of the block's changes only when they're all done."""
        self.process.send_signal(signal.SIGSTOP)
        try:
            yield
        finally:
            self.process.send_signal(signal.SIGCONT)

    def next(self):
        return self.lines.get(timeout=PATIENCE_SECONDS)

    def news(self):
        """Returns all that's reported up to a change made now, without the reload lines."""
        save("fence/fence", str(next(serials)))
        events, is_last_batch = [], False
        while True:
            event = self.next()
            if event.get("path") == "fence":
                is_last_batch = True
            elif event["event"] != "reload":
                events.append(event)
            elif is_last_batch:
                return events

    def expect(self, *expected):
        found = [f"{event['event']} {event.get('path', '')}".strip() for event in self.news()]
        assert found == list(expected), f"expected {expected[:9]}, but got {found[:9]}"

    def watch_count(self):
        folder = f"/proc/{self.process.pid}/fdinfo"
        return sum(open(f"{folder}/{fd}").read().count("inotify wd") for fd in os.listdir(folder))
